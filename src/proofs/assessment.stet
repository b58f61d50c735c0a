// Lemmas for the claims in assessment.stet.
part of assessment

proof fn rates_are_ordered(
  sources: [Source],
  combinations: [Combination],
  x: Spread,
  less: [Level],
  high: Height,
  y: Spread,
  more: [Level],
  low: Height,
) {
  about is_rate(x, sources, less, combinations, high), is_rate(y, sources, more, combinations, low)

  require is_rate(x, sources, less, combinations, high),
    is_rate(y, sources, more, combinations, low)
  require is_no_higher(less, more), low <= high

  claim x.is_below(y)

  prove every a: Hazard {
    every b: Hazard {
      if a.is_for(sources, less)
          and x.is_rate(a, combinations, high)
          and b.is_for(sources, more)
          and y.is_rate(b, combinations, low) {
        x.is_below(y)
      }
    }
  } by {
    spread.rates_are_ordered(sources, combinations, a, less, high, b, more, low, x, y)
  }
}

proof fn levels_are_ordered(
  sources: [Source],
  combinations: [Combination],
  x: Spread,
  less: [Level],
  short: ReturnPeriod,
  y: Spread,
  more: [Level],
  long: ReturnPeriod,
) {
  about is_level(x, sources, less, combinations, short),
    is_level(y, sources, more, combinations, long)

  require is_level(x, sources, less, combinations, short),
    is_level(y, sources, more, combinations, long)
  require is_no_higher(less, more), short <= long

  claim x.is_below(y)

  prove every a: Hazard {
    every b: Hazard {
      if a.is_for(sources, less)
          and x.is_level(a, combinations, short)
          and b.is_for(sources, more)
          and y.is_level(b, combinations, long) {
        x.is_below(y)
      }
    }
  } by {
    spread.levels_are_ordered(sources, combinations, a, less, short, b, more, long, x, y)
  }
}

proof fn source_is_ranked(
  rarity: Rarity,
  peaks: [Peak],
  sources: [Source],
  truth: [Level],
  world: Hazard,
  at: Size,
) {
  require rarity.is_ranked(peaks, sources), could_be(peaks, truth), world.is_for(sources, truth)
  require at < sources.size
  claim rarity.ranks(sources[at].name, world, at)

  spec height = rarity.ranked_at - 1
  prove every bounds: Bounds<Hazard> {
    if bounds.at_least.is_for(sources, lowest(peaks))
        and bounds.at_most.is_for(sources, highest(peaks))
        and ranking.is_ranking(rarity.ranking, sources, bounds, height) {
      rarity.ranks(sources[at].name, world, at)
    }
  } by {
    hazard.rates_are_ordered(sources, bounds.at_least, lowest(peaks), height, world, truth, height)
    hazard.rates_are_ordered(sources, world, truth, height, bounds.at_most, highest(peaks), height)
    ranking.truth_is_ranked(rarity.ranking, sources, bounds, height, world, at)
  }
}
