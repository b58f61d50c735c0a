// A town's hazard: a curve for each alternative of each source. The alternatives of a source are
// rivals, so they're averaged or chosen among. Sources are independent, so they're added.
part proofs/hazard

import ./curve { Curve }
import ./exceedance { rate_above }
import ./level { Level, is_no_higher, level_at, unbounded }
import ./scattered { Batches }
import ./source { Alternative, Source, Weight, terms_in, with_rivals, with_rivals_among }
import ./ties { Excess, mean_once_in, once_in }
import ./units { Height, Rate, ReturnPeriod, max_height, one }

// How far rounding has lifted the sources' weights above 1, in all.
spec fn excess_weight(sources: [Source]) -> Int {
  sources.sum(source => max(source.alternatives.sum(each => each.weight) - one, 0))
}

// One alternative, at the town.
data WeightedCurve { weight: Weight, curve: Curve }

// One source, at the town. It keeps its Source's `has_rivals` and `total_weight`.
pub type SourceHazard {
  alternatives: List<WeightedCurve>,
  batches: Batches,
  has_rivals: Bool,
  total_weight: Int,
} where alternatives.size > 0
  claim @has_rivals == (@alternatives.size > 1)
  claim @total_weight == sum_of_weights(@alternatives)
  claim every each in @alternatives { each.curve.is_among(@batches) }

// Whether each curve has its own alternative's weight, and the rates of just its scenarios, with
// its scatter.
pub spec fn SourceHazard.is_for(self, source: Source, levels: [Level]) -> Bool {
  @alternatives.size == source.alternatives.size and every at in 0..@alternatives.size {
    each = source.alternatives[at]
    @alternatives[at].weight == each.weight and every height in 0..=max_height {
      @alternatives[at].curve.rate(height)
        == rate_above(terms_in(source.branch_terms, each.branches), levels, each.scatter, height)
    }
  }
}

pub fn SourceHazard.new(source: Source, levels: [Level]) -> SourceHazard {
  claim result.is_for(source, levels)

  batches = Batches(source, levels)
  alternatives = source.alternatives.map(each => WeightedCurve {
    weight: each.weight,
    curve: Curve(source, each, levels, batches),
  })

  proof weights_match(source.alternatives, alternatives)
  SourceHazard {
    alternatives,
    batches,
    has_rivals: source.has_rivals(),
    total_weight: source.total_weight(),
  }
}

// Returns each alternative's rate of exceeding `height`.
fn SourceHazard.rates_above(self, height: Height) -> List<Rate> {
  claim result.size == @alternatives.size
  claim every at, each in @alternatives { result[at] == each.curve.rate(height) }

  sums = @batches.all_sums(height)
  @alternatives.map(each => each.curve.rate_from_sums(sums, height))
}

spec fn sum_of_weights(alternatives: [WeightedCurve]) -> Int {
  alternatives.sum(each => each.weight)
}

spec fn weighted_rates(alternatives: [WeightedCurve], height: Height) -> Int {
  alternatives.sum(each => each.weight * each.curve.rate(height))
}

pub spec fn SourceHazard.mean(self, height: Height) -> Int {
  weighted_rates(@alternatives, height).ceil_div(sum_of_weights(@alternatives))
}

// Returns the weighted mean of the alternatives' rates of exceeding `height`, rounded up.
pub fn SourceHazard.mean_above(self, height: Height) -> Rate {
  claim result == @mean(height)

  // Rivals are never added: together they count for no more than one of them does alone.
  claim any each in @alternatives { result <= each.curve.rate(height) }
  claim any each in @alternatives { result >= each.curve.rate(height) }

  proof mean_is_between(@alternatives, height)
  sums = @batches.all_sums(height)
  var weighted: i128 = 0
  for at, each in @alternatives {
    invariant weighted == weighted_rates(@alternatives[..at], height)

    weighted += i128(each.weight) * each.curve.rate_from_sums(sums, height)
  }

  Int((weighted + @total_weight - 1) / @total_weight)
}

// `with_rivals` has the position of the source that each of a combination's picks is for. The other
// sources are the same in every combination, so they're added up once for each height.
pub type Hazard {
  pub readonly sources: List<SourceHazard>,
  with_rivals: List<Size>,
  excess_weight: Excess,
}
  claim @with_rivals == picked_sources(@sources, @sources.size)

spec fn rate_without_rivals(sources: [SourceHazard], height: Height) -> Int {
  sources.sum(source => if source.has_rivals {
    0
  } else {
    source.alternatives[0].curve.rate(height)
  })
}

// The positions of those that take a pick, among the first `count` sources.
spec fn picked_sources(sources: [SourceHazard], count: Int) -> [Size] {
  if count <= 0 or count > sources.size { return [] }
  earlier = picked_sources(sources, count - 1)
  if sources[count - 1].has_rivals { earlier + [Size(count - 1)] } else { earlier }
}

pub spec fn Hazard.is_for(self, sources: [Source], levels: [Level]) -> Bool {
  @sources.size == sources.size
    and @excess_weight == excess_weight(sources)
    and every at in 0..sources.size { @sources[at].is_for(sources[at], levels) }
}

// `levels` has the level that each scenario reaches at the town.
pub fn Hazard.new(sources: [Source], levels: [Level]) -> Hazard {
  claim result.is_for(sources, levels)

  hazards = sources.map(source => SourceHazard(source, levels))
  proof picks_are_in_order(sources, hazards, sources.size)
  lifted = sources.sum(source => ties.excess(source.total_weight()))
  Hazard { sources: hazards, with_rivals: with_rivals(sources), excess_weight: lifted }
}

pub spec fn Hazard.mean(self, height: Height) -> Int { @sources.sum(source => source.mean(height)) }

// Returns the mean yearly rate of exceeding `height`.
pub fn Hazard.mean_above(self, height: Height) -> Rate {
  claim result == @mean(height)

  var rate: Rate = 0
  for source in @sources { rate += source.mean_above(height) }

  rate
}

// Whether the mean curve reaches `level` once in `years`, and exceeds it less often.
pub spec fn Hazard.is_mean_level(self, years: ReturnPeriod, level: Level) -> Bool {
  rate = (once_in(years) * one).ceil_div(one + @excess_weight)
  (level == 0 or @mean(level - 1) >= rate) and (level == unbounded or @mean(level) < rate)
}

// Returns the greatest level that the mean curve reaches at least once in `years`.
pub fn Hazard.mean_level(self, years: ReturnPeriod) -> Level {
  claim @is_mean_level(years, result)

  level_at(mean_once_in(years, @excess_weight), height => @mean_above(height))
}

// The rate of a source's only alternative, or else of the one that it has at `pick`, if any.
pub spec fn SourceHazard.picked(self, pick: Int, height: Height) -> Int {
  at = if @has_rivals { pick } else { 0 }
  if @alternatives.get(at) is some(each) { each.curve.rate(height) } else { 0 }
}

// The sum, over the first `count` sources, of the rate of one alternative from each. Those that
// have rivals take `picks` in turn.
spec fn picked_rate(sources: [SourceHazard], picks: [Size], height: Height, count: Int) -> Int {
  if count <= 0 or count > sources.size { return 0 }
  pick = picks.get(picked_sources(sources, count - 1).size) else 0
  picked_rate(sources, picks, height, count - 1) + sources[count - 1].picked(pick, height)
}

pub spec fn Hazard.picked(self, picks: [Size], height: Height) -> Int {
  picked_rate(@sources, picks, height, @sources.size)
}

// Returns the yearly rate of exceeding `height` for each of `choices`, which has the position of an
// alternative for each source with rivals. Every alternative's rate is worked out just once.
pub fn Hazard.picked_above(self, choices: [[Size]], height: Height) -> List<Rate> {
  require choices.all(picks => picks.size == @with_rivals.size)
  claim result.size == choices.size
  claim every at, picks in choices { result[at] == @picked(picks, height) }

  without_rivals = @without_rivals_above(height)
  rates = @with_rivals.map(at => @sources[at].rates_above(height))

  // Every search starts far above the water, where there's no need to read the picks.
  is_calm = rates.all(source => source.all(rate => rate == 0))
  choices.map(picks => {
    proof picked_is_split(@sources, picks, height, @sources.size)
    if is_calm {
      proof calm_adds_nothing(@sources, picks, height, @with_rivals)
      return without_rivals
    }

    var rate = without_rivals
    for done, pick in picks {
      invariant rate == without_rivals + picked_among(@sources, picks, height, @with_rivals[..done])

      rate += rates[done][pick]
    }

    rate
  })
}

fn Hazard.without_rivals_above(self, height: Height) -> Rate {
  claim result == rate_without_rivals(@sources, height)

  @sources.sum(source => if source.has_rivals {
    0
  } else {
    source.alternatives[0].curve.rate_directly(height)
  })
}

pub spec fn Hazard.is_picked_level(self, picks: [Size], years: ReturnPeriod, level: Level) -> Bool {
  (level == 0 or @picked(picks, level - 1) >= once_in(years))
    and (level == unbounded or @picked(picks, level) < once_in(years))
}

// Whether no rate at `height` is above the same rate of `other` at `other_height`.
pub spec fn Hazard.is_below(self, height: Height, other: Hazard, other_height: Height) -> Bool {
  @mean(height) <= other.mean(other_height)
    and every picks: List<Size> { @picked(picks, height) <= other.picked(picks, other_height) }
}

// No rate rises with the height, and none falls when a scenario's water is higher.
pub proof fn rates_are_ordered(
  sources: [Source],
  a: Hazard,
  less: [Level],
  high: Height,
  b: Hazard,
  more: [Level],
  low: Height,
) {
  require a.is_for(sources, less), b.is_for(sources, more), is_no_higher(less, more), low <= high
  claim a.is_below(high, b, low)
  claim every at in 0..sources.size { 0 <= a.sources[at].mean(high) <= b.sources[at].mean(low) }

  prove every at in 0..sources.size {
    a.sources[at].mean(high) <= b.sources[at].mean(low) and every pick: Int {
      a.sources[at].picked(pick, high) <= b.sources[at].picked(pick, low)
    }
  } by {
    source_is_ordered(sources[at], a.sources[at], less, high, b.sources[at], more, low)
  }

  prove every picks: List<Size> { a.picked(picks, high) <= b.picked(picks, low) } by {
    picked_is_ordered(a.sources, high, b.sources, low, picks, sources.size)
  }
}

// A source's rates don't depend on the other sources.
pub proof fn source_stands_alone(
  source: Source,
  levels: [Level],
  a: SourceHazard,
  b: SourceHazard,
  height: Height,
) {
  require a.is_for(source, levels), b.is_for(source, levels)
  claim a.mean(height) == b.mean(height)

  source_is_ordered(source, a, levels, height, b, levels, height)
  source_is_ordered(source, b, levels, height, a, levels, height)
}

// A height never falls when the period is longer, or when a scenario's water is higher.
pub proof fn mean_levels_are_ordered(
  sources: [Source],
  a: Hazard,
  less: [Level],
  short: ReturnPeriod,
  b: Hazard,
  more: [Level],
  long: ReturnPeriod,
  x: Level,
  y: Level,
) {
  require a.is_for(sources, less), b.is_for(sources, more), is_no_higher(less, more), short <= long
  require a.is_mean_level(short, x), b.is_mean_level(long, y)
  claim x <= y

  share_is_ordered(once_in(long), once_in(short), one + a.excess_weight)
  if x > y { rates_are_ordered(sources, a, less, x - 1, b, more, y) }
}

// The same holds for each combination of alternatives.
pub proof fn picked_levels_are_ordered(
  sources: [Source],
  picks: List<Size>,
  a: Hazard,
  less: [Level],
  short: ReturnPeriod,
  b: Hazard,
  more: [Level],
  long: ReturnPeriod,
  x: Level,
  y: Level,
) {
  require a.is_for(sources, less), b.is_for(sources, more), is_no_higher(less, more), short <= long
  require a.is_picked_level(picks, short, x), b.is_picked_level(picks, long, y)
  claim x <= y

  ties.longer_is_rarer(short, long)
  if x > y { rates_are_ordered(sources, a, less, x - 1, b, more, y) }
}
