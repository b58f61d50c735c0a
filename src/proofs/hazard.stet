// Lemmas for the claims in hazard.stet.
part of hazard

proof fn weighted_is_between(rivals: [Rival], height: Height) {
  require rivals.size > 0
  claim total_weight(rivals) > 0
  claim any rival in rivals {
    weighted_rates(rivals, height) <= rival.curve.rate(height) * total_weight(rivals)
  }

  claim any rival in rivals {
    weighted_rates(rivals, height) >= rival.curve.rate(height) * total_weight(rivals)
  }

  if rivals.size > 1 { weighted_is_between(rivals[..rivals.size - 1], height) }
}

proof fn mean_is_between(rivals: [Rival], height: Height) {
  require rivals.size > 0
  claim total_weight(rivals) > 0
  claim any rival in rivals {
    weighted_rates(rivals, height).ceil_div(total_weight(rivals)) <= rival.curve.rate(height)
  }

  claim any rival in rivals {
    weighted_rates(rivals, height).ceil_div(total_weight(rivals)) >= rival.curve.rate(height)
  }

  weighted_is_between(rivals, height)
}

spec fn are_below(a: [Rival], high: Height, b: [Rival], low: Height) -> Bool {
  a.size == b.size and every at in 0..a.size {
    a[at].weight == b[at].weight and a[at].curve.rate(high) <= b[at].curve.rate(low)
  }
}

proof fn weighted_is_ordered(a: [Rival], high: Height, b: [Rival], low: Height) {
  require are_below(a, high, b, low)
  claim total_weight(a) == total_weight(b)
  claim weighted_rates(a, high) <= weighted_rates(b, low)

  if a.size > 0 {
    weighted_is_ordered(a[..a.size - 1], high, b[..b.size - 1], low)
  }
}

proof fn source_is_ordered(
  source: Source,
  a: SourceHazard,
  less: [Level],
  high: Height,
  b: SourceHazard,
  more: [Level],
  low: Height,
) {
  require a.is_for(source, less), b.is_for(source, more), is_no_higher(less, more), low <= high
  claim a.mean(high) <= b.mean(low)
  claim every pick: Int { a.picked(pick, high) <= b.picked(pick, low) }

  prove every at in 0..a.rivals.size {
    a.rivals[at].curve.rate(high) <= b.rivals[at].curve.rate(low)
  } by {
    each = source.alternatives[at]
    exceedance.rate_is_ordered(
      terms_in(source.branch_terms, each.branches),
      each.scatter,
      less,
      high,
      more,
      low,
    )
  }

  weighted_is_ordered(a.rivals, high, b.rivals, low)
}

proof fn picked_is_ordered(
  a: [SourceHazard],
  high: Height,
  b: [SourceHazard],
  low: Height,
  picks: [Size],
  count: Size,
) {
  require count <= a.size == b.size
  require every at in 0..a.size {
    a[at].rivals.size == b[at].rivals.size
      and every pick: Int { a[at].picked(pick, high) <= b[at].picked(pick, low) }
  }

  claim disputed_among(a, count).size == disputed_among(b, count).size
  claim picked_rate(a, picks, high, count) <= picked_rate(b, picks, low, count)

  if count > 0 { picked_is_ordered(a, high, b, low, picks, count - 1) }
}

// The sum of the rates of the sources at `positions`, which take `picks` in turn.
spec fn picked_among(
  sources: [SourceHazard],
  picks: [Size],
  height: Height,
  positions: [Size],
) -> Int {
  at = positions.last() else return 0
  done = positions.size - 1
  picked_among(sources, picks, height, positions[..done])
    + if at < sources.size { sources[at].picked(picks.get(done) else 0, height) } else { 0 }
}

// Each of the first `count` sources is either settled or disputed, and so is added just once.
proof fn picked_is_split(sources: [SourceHazard], picks: [Size], height: Height, count: Size) {
  require count <= sources.size
  claim picked_rate(sources, picks, height, count)
    == settled_rate(sources[..count], height)
      + picked_among(sources, picks, height, disputed_among(sources, count))

  if count > 0 { picked_is_split(sources, picks, height, count - 1) }
}

proof fn calm_adds_nothing(
  sources: [SourceHazard],
  picks: [Size],
  height: Height,
  positions: [Size],
) {
  require every at in positions {
    at < sources.size and every rival in sources[at].rivals { rival.curve.rate(height) == 0 }
  }

  claim picked_among(sources, picks, height, positions) == 0

  if positions.size > 0 {
    calm_adds_nothing(sources, picks, height, positions[..positions.size - 1])
  }
}

proof fn share_is_ordered(less: Int, more: Int, whole: Int) {
  require 0 <= less <= more, whole > 0
  claim (less * one).ceil_div(whole) <= (more * one).ceil_div(whole)
}
