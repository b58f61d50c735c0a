// Lemmas for the claims in spread.stet.
part of spread

spec fn are_below(a: [Outcome], b: [Outcome]) -> Bool {
  a.size == b.size
    and every at in 0..a.size { a[at].weight == b[at].weight and a[at].value <= b[at].value }
}

// Raising the values leaves no more of the weight at or below any value.
proof fn weights_are_ordered(a: [Outcome], x: Int, b: [Outcome], y: Int) {
  require are_below(a, b)
  claim a.sum(outcome => outcome.weight) == b.sum(outcome => outcome.weight)
  claim if y <= x { weight_up_to(b, y) <= weight_up_to(a, x) }

  if a.size > 0 { weights_are_ordered(a[..a.size - 1], x, b[..b.size - 1], y) }
}

proof fn percentiles_are_ordered(a: [Outcome], b: [Outcome], percent: Percent, x: Int, y: Int) {
  about is_percentile(a, percent, x), is_percentile(b, percent, y)

  require are_below(a, b), is_percentile(a, percent, x), is_percentile(b, percent, y)

  claim x <= y

  // If y were below x, then b would have too little of its weight at or below y.
  weights_are_ordered(a, x - 1, b, y)
}

proof fn weight_ends_between(
  hazard: Hazard,
  years: ReturnPeriod,
  candidates: [Candidate],
  low: Level,
  high: Level,
  level: Int,
) {
  about weight_ending_by(hazard, years, candidates, low, high, level)

  claim if level < low <= high {
    weight_ending_by(hazard, years, candidates, low, high, level) == 0
  }

  claim if low <= high <= level {
    weight_ending_by(hazard, years, candidates, low, high, level)
      == candidates.sum(each => each.weight)
  }

  if candidates.size > 0 {
    weight_ends_between(hazard, years, candidates[..candidates.size - 1], low, high, level)
  }
}

proof fn weight_is_split_at(
  hazard: Hazard,
  years: ReturnPeriod,
  candidates: [Candidate],
  low: Level,
  high: Level,
  level: Int,
) {
  require low < high

  spec middle = (low + high) / 2
  spec lower = candidates.filter(each => hazard.picked(each.picks, middle) < once_in(years))
  spec higher = candidates.filter(each => hazard.picked(each.picks, middle) >= once_in(years))
  claim weight_ending_by(hazard, years, candidates, low, high, level)
    == weight_ending_by(hazard, years, lower, low, middle, level)
      + weight_ending_by(hazard, years, higher, middle + 1, high, level)

  if candidates.size > 0 {
    weight_is_split_at(hazard, years, candidates[..candidates.size - 1], low, high, level)
  }
}

// Each candidate's bisection goes on in just one of the two halves.
proof fn weight_is_split(
  hazard: Hazard,
  years: ReturnPeriod,
  candidates: [Candidate],
  low: Level,
  high: Level,
  lower: [Candidate],
  higher: [Candidate],
) {
  spec middle = (low + high) / 2

  require low < high
  require lower == candidates.filter(each => hazard.picked(each.picks, middle) < once_in(years))
  require higher == candidates.filter(each => hazard.picked(each.picks, middle) >= once_in(years))

  claim every level: Int {
    weight_ending_by(hazard, years, candidates, low, high, level)
      == weight_ending_by(hazard, years, lower, low, middle, level)
        + weight_ending_by(hazard, years, higher, middle + 1, high, level)
  } by {
    weight_is_split_at(hazard, years, candidates, low, high, level)
  }

  claim candidates.sum(each => each.weight)
    == lower.sum(each => each.weight) + higher.sum(each => each.weight)

  weight_is_split_at(hazard, years, candidates, low, high, high)
}

spec fn are_bisected(
  outcomes: [Outcome],
  hazard: Hazard,
  years: ReturnPeriod,
  candidates: [Candidate],
) -> Bool {
  outcomes.size == candidates.size and every at, each in candidates {
    outcomes[at].weight == each.weight
      and outcomes[at].value == bisected(hazard, years, each.picks, 0, unbounded)
  }
}

proof fn levels_are_percentiles(
  hazard: Hazard,
  combinations: [Combination],
  years: ReturnPeriod,
  candidates: [Candidate],
  levels: [Int],
) {
  spec total = combinations.sum(each => each.weight)

  require candidates.size == combinations.size, levels.size == percents.size
  require every at, each in combinations {
    candidates[at].weight == each.weight and candidates[at].picks == each.picks
  }

  require every at, level in levels {
    0 <= level <= unbounded
      and weight_ending_by(hazard, years, candidates, 0, unbounded, level - 1)
        <= one / 100 * percents[at] + (total - one) + one / 1_000_000_000
        < weight_ending_by(hazard, years, candidates, 0, unbounded, level)
  }

  claim any outcomes: List<Outcome> {
    are_levels(outcomes, hazard, combinations, years) and are_percentiles(outcomes, levels)
  }

  spec found = combinations.map(each => Outcome {
    weight: each.weight,
    value: bisected(hazard, years, each.picks, 0, unbounded),
  })

  prove are_bisected(found, hazard, years, candidates)
  prove found.sum(outcome => outcome.weight) == total
  prove every at, level in levels { is_percentile(found, percents[at], level) }
}
