// The hazard curve of one set of scenarios that can all happen, at one town.
part proofs/curve

import ./level { Level, is_no_higher, unbounded }
import ./scatter { Scatter }
import ./source { Term, gather, terms_in }
import ./units { Fraction, Height, Rate, max_height }

// The yearly rate of the scenarios whose water rises above `height`. `levels` has each scenario's.
pub spec fn exact_rate(terms: [Term], levels: [Level], height: Int) -> Int {
  terms.sum(term => if (levels.get(term.scenario) else 0) > height { term.rate } else { 0 })
}

// Returns the part of a scenario's rate that exceeds `height`, out of `scatter.whole()`. A level
// that's unbounded isn't scattered, so all of its rate does.
fn part_above(scatter: Scatter, level: Level, height: Height) -> Int {
  claim never panics
  claim 0 <= result <= scatter.whole()

  if level == unbounded { scatter.whole() } else { scatter.part(level, height) }
}

spec fn rates_in_parts(terms: [Term], levels: [Level], scatter: Scatter, height: Height) -> Int {
  terms.sum(term => term.rate * part_above(scatter, levels.get(term.scenario) else 0, height))
}

spec fn rounded_up(scatter: Scatter, in_parts: Int) -> Int { in_parts.ceil_div(scatter.whole()) }

// The yearly rate of exceeding `height`, rounded up, if real waves scatter about `levels`.
pub spec fn rate_above(terms: [Term], levels: [Level], scatter: Scatter, height: Height) -> Int {
  opaque

  rounded_up(scatter, rates_in_parts(terms, levels, scatter, height))
}

// A level and its scatter, which together settle the part of a rate that exceeds each height.
data Shape { level: Level, scatter: Scatter }

// The shapes of some curves' waves, once each. Rivals have many in common.
type Shapes { list: List<Shape> = [], positions: Map<Shape, Size> = Map() }
  claim every shape, at in @positions { at < @list.size and @list[at] == shape }

fn Shapes.add(edit self, terms: [Term], levels: [Level], scatter: Scatter) {
  for term in terms {
    shape = Shape { level: levels[term.scenario], scatter }
    if @positions.has(shape) { continue }
    @positions[shape] = @list.size
    @list.push(shape)
  }
}

// Returns the part of each shape that exceeds `height`.
fn Shapes.parts_above(self, height: Height) -> List<Int> {
  claim result.size == @list.size
  claim every at, shape in @list { result[at] == part_above(shape.scatter, shape.level, height) }

  List.filled_by(@list.size, at => part_above(@list[at].scatter, @list[at].level, height))
}

// `shape` is a position among the Shapes that it was made with.
data Wave { level: Level, rate: Fraction, shape: Size }

fn Shapes.waves(self, terms: [Term], levels: [Level], scatter: Scatter) -> List<Wave> {
  claim @are_of(result, scatter)
  claim every height in 0..=max_height {
    waves_in_parts(result, scatter, height) == rates_in_parts(terms, levels, scatter, height)
  }

  waves = terms.map(term => {
    level = levels[term.scenario]
    Wave { level, rate: term.rate, shape: @positions[Shape { level, scatter }] }
  })

  prove every height in 0..=max_height {
    waves_in_parts(waves, scatter, height) == rates_in_parts(terms, levels, scatter, height)
  } by {
    waves_match_terms(waves, terms, levels, scatter, height)
  }

  waves
}

spec fn Shapes.are_of(self, waves: [Wave], scatter: Scatter) -> Bool {
  every wave in waves {
    wave.shape < @list.size and @list[wave.shape] == Shape { level: wave.level, scatter }
  }
}

spec fn waves_in_parts(waves: [Wave], scatter: Scatter, height: Height) -> Int {
  claim result >= 0

  waves.sum(wave => wave.rate * part_above(scatter, wave.level, height))
}

// A group of terms, by its position, and a scatter that some alternative gives it.
pub data Usage { group: Size, scatter: Scatter }

// The waves of one usage. `at` is its position among the Batches.
data Batch { at: Size, scatter: Scatter, waves: Frozen<List<Wave>> }

spec fn Batch.in_parts(self, height: Height) -> Int {
  claim result >= 0

  waves_in_parts(@waves.value, @scatter, height)
}

// The scattered waves of one source. Rivals share the rows above them, so those are kept, and added
// up, just once for each scatter.
pub type Batches { usages: Set<Usage>, list: List<Batch>, shapes: Shapes }
  claim every at, batch in @list {
    batch.at == at and @shapes.are_of(batch.waves.value, batch.scatter)
  }

pub spec fn Batches.are_for(self, groups: [List<Term>], levels: [Level]) -> Bool {
  @list.size == @usages.size and every at, usage in @usages.keys() {
    @list[at].is_for(groups.get(usage.group) else [], levels, usage.scatter)
  }
}

spec fn Batch.is_for(self, terms: [Term], levels: [Level], scatter: Scatter) -> Bool {
  @scatter == scatter and every height in 0..=max_height {
    @in_parts(height) == rates_in_parts(terms, levels, scatter, height)
  }
}

pub fn Batches.new(groups: [List<Term>], levels: [Level], take usages: Set<Usage>) -> Batches {
  claim result.are_for(groups, levels)

  var shapes = Shapes {}
  in_order = usages.keys()
  for usage in in_order { shapes.add(groups[usage.group], levels, usage.scatter) }
  list = List.filled_by(in_order.size, at => {
    usage = in_order[at]
    waves = shapes.waves(groups[usage.group], levels, usage.scatter)
    Batch { at, scatter: usage.scatter, waves: Frozen.of(waves) }
  })

  Batches { usages, list, shapes }
}

pub spec fn Batches.are_sums(self, sums: [i128], height: Height) -> Bool {
  sums.size == @list.size and every at, batch in @list { sums[at] == batch.in_parts(height) }
}

// Returns each batch's rate of exceeding `height`, times its scatter's whole, so that it's exact.
pub fn Batches.sums_above(self, height: Height) -> List<i128> {
  claim @are_sums(result, height)

  parts = @shapes.parts_above(height)
  List.filled_by(@list.size, at => @list[at].sum_from(parts, height))
}

fn Batch.sum_from(self, parts: [Int], height: Height) -> i128 {
  proved require every wave in @waves.value {
    wave.shape < parts.size and parts[wave.shape] == part_above(@scatter, wave.level, height)
  }

  claim result == @in_parts(height)

  @waves.value.sum(wave => i128(wave.rate) * parts[wave.shape])
}

// A scattered curve may change at every centimeter up to 600 m, and few of those are ever asked
// about. So it keeps its waves, and works out each rate when it's needed.
pub type Curve = exact(Steps) | scattered(Scatter, List<Batch>)

// Returns the curve of the groups at the positions `own`.
pub fn Curve.new(
  groups: [List<Term>],
  own: [Size],
  levels: [Level],
  scatter: Scatter,
  batches: Batches,
) -> Curve {
  proved require batches.are_for(groups, levels)
  claim result.is_among(batches)
  claim every height in 0..=max_height {
    result.rate(height) == rate_above(terms_in(groups, own), levels, scatter, height)
  }

  if scatter.is_exact() {
    terms = gather(groups, own)
    prove every height in 0..=max_height {
      rate_above(terms, levels, scatter, height) == exact_rate(terms, levels, height)
    } by {
      error_only_moves_rates(terms, levels, scatter, height)
    }

    return :exact(Steps(terms, levels))
  }

  found = own.map(group => {
    at = batches.usages.position(Usage { group, scatter }) else panic("each usage has a batch")
    batches.list[at]
  })

  prove every at, group in own { found[at].is_for(groups.get(group) else [], levels, scatter) }
  prove every height in 0..=max_height {
    found.sum(batch => batch.in_parts(height))
      == rates_in_parts(terms_in(groups, own), levels, scatter, height)
  } by {
    batches_match_terms(found, groups, own, levels, scatter, height)
  }

  :scattered(scatter, found)
}

pub spec fn Curve.rate(self, height: Height) -> Int {
  opaque

  claim result >= 0

  match self {
    :exact(steps) => steps.above(height)
    :scattered(scatter, own) => rounded_up(scatter, own.sum(batch => batch.in_parts(height)))
  }
}

pub spec fn Curve.is_among(self, batches: Batches) -> Bool {
  :scattered(_, own) = self else return true
  every batch in own {
    batch.at < batches.list.size and batches.list[batch.at] == batch
  }
}

pub spec fn Curve.has_sums(self, sums: [i128], height: Height) -> Bool {
  :scattered(_, own) = self else return true
  every batch in own {
    batch.at < sums.size and sums[batch.at] == batch.in_parts(height)
  }
}

// Returns the yearly rate of exceeding `height`.
pub fn Curve.above(self, height: Height) -> Rate {
  claim result == @rate(height)

  match self {
    :exact(steps) => steps.above(height)
    :scattered(scatter, own) => to_rate(scatter, own.sum(batch => batch.sum_above(height)))
  }
}

fn Batch.sum_above(self, height: Height) -> i128 {
  claim result == @in_parts(height)

  var in_parts: i128 = 0
  for at, wave in @waves.value {
    invariant in_parts == waves_in_parts(@waves.value[..at], @scatter, height)

    in_parts += i128(wave.rate) * part_above(@scatter, wave.level, height)
  }

  in_parts
}

// Returns the same rate as `above`, much more quickly, from its batches' `sums` at that height.
pub fn Curve.above_from(self, sums: [i128], height: Height) -> Rate {
  proved require @has_sums(sums, height)
  claim result == @rate(height)

  match self {
    :exact(steps) => steps.above(height)
    :scattered(scatter, own) => to_rate(scatter, own.sum(batch => sums[batch.at]))
  }
}

fn to_rate(scatter: Scatter, in_parts: i128) -> Rate {
  claim if in_parts >= 0 { result == rounded_up(scatter, in_parts) }

  Int((in_parts + (scatter.whole() - 1)) / scatter.whole())
}

// The curve of heights that are exact.
// `rates` has the rate of exceeding each centimeter. The last one holds for all greater heights.
type Steps { rates: List<Rate> } where rates.size > 0

fn Steps.new(terms: [Term], levels: [Level]) -> Steps {
  claim every height in 0..=max_height { result.above(height) == exact_rate(terms, levels, height) }

  top = highest_bounded(terms, levels)

  // Put each rate at the greatest height that its scenario exceeds, and add them up from the top.
  var rates: List<Rate> = List.filled(top + 1, 0)
  for at, term in terms {
    invariant rates[top] == exact_rate(terms[..at], levels, top)
    invariant every h in 0..top {
      rates[h] == exact_rate(terms[..at], levels, h) - exact_rate(terms[..at], levels, h + 1)
    }

    level = levels[term.scenario]
    if level > 0 { rates[min(level - 1, top)] += term.rate }
  }

  for height in reverse 0..top {
    invariant every h in height..=top { rates[h] == exact_rate(terms, levels, h) }
    invariant every h in 0..height {
      rates[h] == exact_rate(terms, levels, h) - exact_rate(terms, levels, h + 1)
    }

    rates[height] += rates[height + 1]
  }

  Steps { rates }
}

fn highest_bounded(terms: [Term], levels: [Level]) -> Height {
  claim every term in terms {
    term.scenario < levels.size and not (result < levels[term.scenario] < unbounded)
  }

  var top: Height = 0
  for term in terms {
    level = levels[term.scenario]
    if top < level < unbounded { top = level }
  }

  top
}

// Returns the yearly rate of exceeding `height`.
fn Steps.above(self, height: Height) -> Rate { @rates[min(height, @rates.size - 1)] }

// More water, or a lower height, never gives a lower rate.
pub proof fn rate_is_ordered(
  terms: [Term],
  scatter: Scatter,
  less: [Level],
  high: Height,
  more: [Level],
  low: Height,
) {
  require is_no_higher(less, more), low <= high
  claim 0 <= rate_above(terms, less, scatter, high) <= rate_above(terms, more, scatter, low)

  parts_are_ordered(terms, scatter, less, high, more, low)
}

// The error only moves a scenario's rate among heights, and with a kappa of 1 it moves none.
pub proof fn error_only_moves_rates(
  terms: [Term],
  levels: [Level],
  scatter: Scatter,
  height: Height,
) {
  claim rate_above(terms, levels, scatter, height) <= terms.sum(term => term.rate)
  claim if height == 0 or scatter.kappa == 1 {
    rate_above(terms, levels, scatter, height) == exact_rate(terms, levels, height)
  }

  parts_are_within_rates(terms, levels, scatter, height)
}
