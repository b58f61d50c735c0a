// The mean of a figure, and its spread among the combinations of alternatives.
part proofs/spread

import ./combinations { Combination }
import ./hazard { Hazard }
import ./level { Level, is_no_higher, unbounded }
import ./source { Source, Weight }
import ./ties { Percent, once_in, weight_below }
import ./units { Height, ReturnPeriod, one }

pub const percents: [Percent; 5] = [5, 16, 50, 84, 95]

// `percentiles` has a value for each of `percents`.
pub data Spread { mean: Int, percentiles: List<Int> }

// Returns the mean, and then the percentiles.
pub fn Spread.values(self) -> List<Int> { [@mean] + @percentiles }

// Returns a name for each of a Spread's values.
pub fn labels() -> List<Text> { ["mean"] + percents.map(percent => "p{percent}") }

// The yearly rate of exceeding `height`.
pub fn of_rate(hazard: Hazard, combinations: [Combination], height: Height) -> Spread {
  claim result.is_rate(hazard, combinations, height)

  rates = hazard.picked_above(combinations.map(each => each.picks[..]), height)
  outcomes = List.filled_by(combinations.size, at => Outcome {
    weight: combinations[at].weight,
    value: rates[at],
  })

  Spread { mean: hazard.mean_above(height), percentiles: percentiles(outcomes) }
}

// The greatest level that's reached at least once in `years`.
pub fn of_level(hazard: Hazard, combinations: [Combination], years: ReturnPeriod) -> Spread {
  require combinations.sum(each => each.weight) >= one
  claim result.is_level(hazard, combinations, years)

  total = combinations.sum(each => each.weight)
  limits = percents.map(percent => weight_below(total, percent))
  all = combinations.map(each => Candidate { weight: each.weight, picks: each.picks })
  spec before = all
  levels = levels_past(hazard, years, all, 0, unbounded, limits)
  proof levels_are_percentiles(hazard, combinations, years, before, levels)
  Spread { mean: hazard.mean_level(years), percentiles: levels }
}

data Candidate { weight: Weight, picks: [Size] }

// Where a bisection from `low` to `high` ends, for one combination.
spec fn bisected(
  hazard: Hazard,
  years: ReturnPeriod,
  picks: [Size],
  low: Level,
  high: Level,
) -> Int {
  decreases high - low
  claim if low <= high { low <= result <= high }
  claim result <= low or hazard.picked(picks, result - 1) >= once_in(years)
  claim result >= high or hazard.picked(picks, result) < once_in(years)

  if low >= high { return low }
  middle = (low + high) / 2
  if hazard.picked(picks, middle) < once_in(years) {
    bisected(hazard, years, picks, low, middle)
  } else {
    bisected(hazard, years, picks, middle + 1, high)
  }
}

// The weight of the candidates whose bisections end at `level` or below.
spec fn weight_ending_by(
  hazard: Hazard,
  years: ReturnPeriod,
  candidates: [Candidate],
  low: Level,
  high: Level,
  level: Int,
) -> Int {
  candidates.sum(each => if bisected(hazard, years, each.picks, low, high) <= level {
    each.weight
  } else {
    0
  })
}

// Returns, for each of `limits`, the first level at which the candidates' weights add up to more
// than that. Their levels are all from `low` to `high`.
//
// Scattered rates are costly, so the candidates are bisected together, and a half is dropped if it
// holds no limit. That asks about a few dozen heights, however many candidates there are.
fn levels_past(
  hazard: Hazard,
  years: ReturnPeriod,
  take candidates: List<Candidate>,
  low: Level,
  high: Level,
  limits: [Int],
) -> List<Int> {
  proved require low <= high and limits.is_sorted()
  proved require every limit in limits { 0 <= limit < candidates.sum(each => each.weight) }
  claim result.size == limits.size
  claim every at, level in result {
    low <= level <= high
      and weight_ending_by(hazard, years, old candidates, low, high, level - 1)
        <= limits[at]
        < weight_ending_by(hazard, years, old candidates, low, high, level)
  }

  if limits.is_empty() or low >= high { return List.filled(limits.size, low) }
  middle = (low + high) / 2
  (lower, higher) = split_at(hazard, years, candidates, middle)
  proof weight_is_split(hazard, years, old candidates, low, high, lower, higher)
  weight = lower.sum(each => each.weight)
  count = limits.find_where(limit => limit >= weight) else limits.size
  rest = limits[count..].map(limit => limit - weight)
  levels_past(hazard, years, lower, low, middle, limits[..count])
    + levels_past(hazard, years, higher, middle + 1, high, rest)
}

// Returns the candidates that exceed `height` less than once in `years`, and then the others. It
// takes the list, so that a million of them aren't kept at every depth of the search.
fn split_at(
  hazard: Hazard,
  years: ReturnPeriod,
  take candidates: List<Candidate>,
  height: Height,
) -> (List<Candidate>, List<Candidate>) {
  from candidates
  claim result.0
    == (old candidates).filter(each => hazard.picked(each.picks, height) < once_in(years))
  claim result.1
    == (old candidates).filter(each => hazard.picked(each.picks, height) >= once_in(years))

  rates = hazard.picked_above(candidates.map(each => each.picks), height)
  threshold = once_in(years)
  count = rates.count(rate => rate < threshold)
  if count == rates.size { return (candidates, []) }
  if count == 0 { return ([], candidates) }

  var lower = List<Candidate>(), higher = List<Candidate>()
  lower.reserve(count)
  higher.reserve(rates.size - count)
  for at, each in candidates {
    invariant lower
      == candidates[..at].filter(done => hazard.picked(done.picks, height) < once_in(years))
    invariant higher
      == candidates[..at].filter(done => hazard.picked(done.picks, height) >= once_in(years))

    if rates[at] < threshold { lower.push(each) } else { higher.push(each) }
  }

  (lower, higher)
}

data Outcome { weight: Weight, value: Int }

// Whether this has the mean rate, and the percentiles of the combinations' rates by their weights.
pub spec fn Spread.is_rate(
  self,
  hazard: Hazard,
  combinations: [Combination],
  height: Height,
) -> Bool {
  @mean == hazard.mean(height) and any outcomes: List<Outcome> {
    are_rates(outcomes, hazard, combinations, height) and are_percentiles(outcomes, @percentiles)
  }
}

spec fn are_rates(
  outcomes: [Outcome],
  hazard: Hazard,
  combinations: [Combination],
  height: Height,
) -> Bool {
  outcomes.size == combinations.size and every at, each in combinations {
    outcomes[at].weight == each.weight and outcomes[at].value == hazard.picked(each.picks, height)
  }
}

// Whether this has the mean curve's level, and the percentiles of the combinations' levels.
pub spec fn Spread.is_level(
  self,
  hazard: Hazard,
  combinations: [Combination],
  years: ReturnPeriod,
) -> Bool {
  0 <= @mean <= unbounded and hazard.is_mean_level(years, @mean) and any outcomes: List<Outcome> {
    are_levels(outcomes, hazard, combinations, years) and are_percentiles(outcomes, @percentiles)
  }
}

spec fn are_levels(
  outcomes: [Outcome],
  hazard: Hazard,
  combinations: [Combination],
  years: ReturnPeriod,
) -> Bool {
  outcomes.size == combinations.size and every at, each in combinations {
    outcomes[at].weight == each.weight
      and 0 <= outcomes[at].value <= unbounded
      and hazard.is_picked_level(each.picks, years, outcomes[at].value)
  }
}

spec fn weight_up_to(outcomes: [Outcome], value: Int) -> Int {
  outcomes.sum(outcome => if outcome.value <= value { outcome.weight } else { 0 })
}

// Whether `value` is the greatest that has all but `percent` of a weight of 1 at it or above it, to
// within a billionth.
spec fn is_percentile(outcomes: [Outcome], percent: Percent, value: Int) -> Bool {
  total = outcomes.sum(outcome => outcome.weight)
  total - weight_up_to(outcomes, value)
    < one / 100 * (100 - percent) - one / 1_000_000_000
    <= total - weight_up_to(outcomes, value - 1)
}

spec fn are_percentiles(outcomes: [Outcome], values: [Int]) -> Bool {
  values.size == percents.size
    and every at in 0..percents.size { is_percentile(outcomes, percents[at], values[at]) }
}

fn percentiles(take outcomes: List<Outcome>) -> List<Int> {
  claim are_percentiles(old outcomes, result)

  total = outcomes.sum(outcome => outcome.weight)
  outcomes.sort_by_int(outcome => outcome.value)
  percents.map(percent => first_past(outcomes, weight_below(total, percent)))
}

// Returns the first value at which the weights so far add up to more than `limit`.
fn first_past(sorted: [Outcome], limit: Int) -> Int {
  proved require limit >= 0
  proved require every i in 0..sorted.size {
    every j in i..sorted.size { sorted[i].value <= sorted[j].value }
  }

  claim weight_up_to(sorted, result - 1) <= limit < weight_up_to(sorted, result)

  var so_far = 0
  for at, outcome in sorted {
    invariant so_far == sorted[..at].sum(each => each.weight) and so_far <= limit

    so_far += outcome.weight
    if so_far > limit { return outcome.value }
  }

  panic("a percentile leaves some of the weight above it")
}

pub spec fn Spread.is_below(self, other: Spread) -> Bool {
  @mean <= other.mean
    and @percentiles.size == other.percentiles.size
    and every at in 0..@percentiles.size { @percentiles[at] <= other.percentiles[at] }
}

// No mean or percentile of a rate rises with the height, or falls when some water is higher.
pub proof fn rates_are_ordered(
  sources: [Source],
  combinations: [Combination],
  a: Hazard,
  less: [Level],
  high: Height,
  b: Hazard,
  more: [Level],
  low: Height,
  x: Spread,
  y: Spread,
) {
  require a.is_for(sources, less), b.is_for(sources, more), is_no_higher(less, more), low <= high
  require x.is_rate(a, combinations, high), y.is_rate(b, combinations, low)
  claim x.is_below(y)

  hazard.rates_are_ordered(sources, a, less, high, b, more, low)
  prove every lower: List<Outcome> {
    every higher: List<Outcome> {
      if are_rates(lower, a, combinations, high) and are_rates(higher, b, combinations, low) {
        are_below(lower, higher)
      }
    }
  }
}

// No mean or percentile of a height falls with a longer period, or when some water is higher.
pub proof fn levels_are_ordered(
  sources: [Source],
  combinations: [Combination],
  a: Hazard,
  less: [Level],
  short: ReturnPeriod,
  b: Hazard,
  more: [Level],
  long: ReturnPeriod,
  x: Spread,
  y: Spread,
) {
  require a.is_for(sources, less), b.is_for(sources, more), is_no_higher(less, more), short <= long
  require x.is_level(a, combinations, short), y.is_level(b, combinations, long)
  claim x.is_below(y)

  hazard.mean_levels_are_ordered(sources, a, less, short, b, more, long, x.mean, y.mean)
  prove every lower: List<Outcome> {
    every higher: List<Outcome> {
      if are_levels(lower, a, combinations, short) and are_levels(higher, b, combinations, long) {
        are_below(lower, higher)
      }
    }
  } by {
    prove every at, each in combinations { lower[at].value <= higher[at].value } by {
      hazard.picked_levels_are_ordered(
        sources,
        each.picks,
        a,
        less,
        short,
        b,
        more,
        long,
        lower[at].value,
        higher[at].value,
      )
    }
  }
}
