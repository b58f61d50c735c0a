// The mean of a figure, and its spread among the combinations of alternatives.
import ./combinations { Combination }
import ./hazard { Hazard, Weight }
import ./units { Height, ReturnPeriod }

pub type Percent = Int where 0 < it < 100

pub const percents: [Percent; 5] = [5, 16, 50, 84, 95]

// `percentiles` has a value for each of `percents`.
pub data Spread { mean: Int, percentiles: List<Int> }

// Returns the mean, and then the percentiles.
pub fn Spread.values(self) -> List<Int> { [@mean] + @percentiles }

// Returns a name for each of a Spread's values.
pub fn labels() -> List<Text> { ["mean"] + percents.map(percent => "p{percent}") }

// The yearly rate of exceeding `height`.
pub fn of_rate(hazard: Hazard, combinations: [Combination], height: Height) -> Spread {
  outcomes = combinations.map(each => Outcome {
    weight: each.weight,
    value: hazard.picked_above(each.picks, height),
  })

  Spread { mean: hazard.mean_above(height), percentiles: percentiles(outcomes) }
}

// The greatest level that's reached at least once in `years`.
pub fn of_level(hazard: Hazard, combinations: [Combination], years: ReturnPeriod) -> Spread {
  outcomes = combinations.map(each => Outcome {
    weight: each.weight,
    value: hazard.picked_level(each.picks, years),
  })

  Spread { mean: hazard.mean_level(years), percentiles: percentiles(outcomes) }
}

data Outcome { weight: Weight, value: Int }

fn percentiles(take outcomes: List<Outcome>) -> List<Int> {
  total = outcomes.sum(outcome => outcome.weight)
  outcomes.sort_by_int(outcome => outcome.value)
  percents.map(percent => first_past(outcomes, weight_below(total, percent)))
}

// Returns the most weight that may lie below a percentile. The extra billionth outweighs the
// rounding of weights, so that a percentile exactly between two values is always the higher one.
fn weight_below(total: Int, percent: Percent) -> Int {
  Int(i128(total) * percent / 100) + total / 1_000_000_000
}

// Returns the first value at which the weights so far add up to more than `limit`.
fn first_past(sorted: [Outcome], limit: Int) -> Int {
  var so_far = 0
  for outcome in sorted {
    so_far += outcome.weight
    if so_far > limit { return outcome.value }
  }

  panic("a percentile leaves some of the weight above it")
}
