// Lemmas for the claims in hazard.stet.
part of hazard

proof fn weights_match(alternatives: [Alternative], curves: [WeightedCurve]) {
  require alternatives.size == curves.size
  require every at, each in alternatives { curves[at].weight == each.weight }
  claim sum_of_weights(curves) == alternatives.sum(each => each.weight)

  if curves.size > 0 {
    weights_match(alternatives[..alternatives.size - 1], curves[..curves.size - 1])
  }
}

proof fn weighted_is_between(alternatives: [WeightedCurve], height: Height) {
  require alternatives.size > 0
  claim sum_of_weights(alternatives) > 0
  claim any each in alternatives {
    weighted_rates(alternatives, height) <= each.curve.rate(height) * sum_of_weights(alternatives)
  }

  claim any each in alternatives {
    weighted_rates(alternatives, height) >= each.curve.rate(height) * sum_of_weights(alternatives)
  }

  if alternatives.size > 1 {
    weighted_is_between(alternatives[..alternatives.size - 1], height)
  }
}

proof fn mean_is_between(alternatives: [WeightedCurve], height: Height) {
  require alternatives.size > 0
  claim sum_of_weights(alternatives) > 0
  claim any each in alternatives {
    weighted_rates(alternatives, height).ceil_div(sum_of_weights(alternatives))
      <= each.curve.rate(height)
  }

  claim any each in alternatives {
    weighted_rates(alternatives, height).ceil_div(sum_of_weights(alternatives))
      >= each.curve.rate(height)
  }

  weighted_is_between(alternatives, height)
}

spec fn are_below(a: [WeightedCurve], high: Height, b: [WeightedCurve], low: Height) -> Bool {
  a.size == b.size and every at in 0..a.size {
    a[at].weight == b[at].weight and a[at].curve.rate(high) <= b[at].curve.rate(low)
  }
}

proof fn weighted_is_ordered(a: [WeightedCurve], high: Height, b: [WeightedCurve], low: Height) {
  require are_below(a, high, b, low)
  claim sum_of_weights(a) == sum_of_weights(b)
  claim weighted_rates(a, high) <= weighted_rates(b, low)

  if a.size > 0 {
    weighted_is_ordered(a[..a.size - 1], high, b[..b.size - 1], low)
  }
}

proof fn source_is_ordered(
  source: Source,
  a: SourceHazard,
  less: [Level],
  high: Height,
  b: SourceHazard,
  more: [Level],
  low: Height,
) {
  require a.is_for(source, less), b.is_for(source, more), is_no_higher(less, more), low <= high
  claim a.mean(high) <= b.mean(low)
  claim every pick: Int { a.picked(pick, high) <= b.picked(pick, low) }

  prove every at in 0..a.alternatives.size {
    a.alternatives[at].curve.rate(high) <= b.alternatives[at].curve.rate(low)
  } by {
    each = source.alternatives[at]
    exceedance.rate_is_ordered(
      terms_in(source.branch_terms, each.branches),
      each.scatter,
      less,
      high,
      more,
      low,
    )
  }

  weighted_is_ordered(a.alternatives, high, b.alternatives, low)
}

// A hazard takes the picks in the order in which combinations are given them.
proof fn picks_are_in_order(sources: [Source], hazards: [SourceHazard], count: Size) {
  require count <= sources.size == hazards.size
  require every at, source in sources { hazards[at].alternatives.size == source.alternatives.size }
  claim picked_sources(hazards, count) == with_rivals_among(sources, count)

  if count > 0 { picks_are_in_order(sources, hazards, count - 1) }
}

proof fn picked_is_ordered(
  a: [SourceHazard],
  high: Height,
  b: [SourceHazard],
  low: Height,
  picks: [Size],
  count: Size,
) {
  require count <= a.size == b.size
  require every at in 0..a.size {
    a[at].has_rivals == b[at].has_rivals
      and every pick: Int { a[at].picked(pick, high) <= b[at].picked(pick, low) }
  }

  claim picked_sources(a, count).size == picked_sources(b, count).size
  claim picked_rate(a, picks, high, count) <= picked_rate(b, picks, low, count)

  if count > 0 { picked_is_ordered(a, high, b, low, picks, count - 1) }
}

// The sum of the rates of the sources at `positions`, which take `picks` in turn.
spec fn picked_among(
  sources: [SourceHazard],
  picks: [Size],
  height: Height,
  positions: [Size],
) -> Int {
  at = positions.last() else return 0
  done = positions.size - 1
  picked_among(sources, picks, height, positions[..done])
    + if at < sources.size { sources[at].picked(picks.get(done) else 0, height) } else { 0 }
}

// Each of the first `count` sources either has rivals or has none, and so is added just once.
proof fn picked_is_split(sources: [SourceHazard], picks: [Size], height: Height, count: Size) {
  require count <= sources.size
  claim picked_rate(sources, picks, height, count)
    == rate_without_rivals(sources[..count], height)
      + picked_among(sources, picks, height, picked_sources(sources, count))

  if count > 0 { picked_is_split(sources, picks, height, count - 1) }
}

proof fn calm_adds_nothing(
  sources: [SourceHazard],
  picks: [Size],
  height: Height,
  positions: [Size],
) {
  require every at in positions {
    at < sources.size and every each in sources[at].alternatives { each.curve.rate(height) == 0 }
  }

  claim picked_among(sources, picks, height, positions) == 0

  if positions.size > 0 {
    calm_adds_nothing(sources, picks, height, positions[..positions.size - 1])
  }
}

proof fn share_is_ordered(less: Int, more: Int, whole: Int) {
  require 0 <= less <= more, whole > 0
  claim (less * one).ceil_div(whole) <= (more * one).ceil_div(whole)
}
