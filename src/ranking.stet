// Ranks the sources by how often they bring the water to a height.
part proofs/ranking

import ./hazard { Hazard, SourceHazard }
import ./runs { Bounds }
import ./source { Source }
import ./units { Fraction, Height, Rate, as_printed, one, share }

// `rate` is the source's mean yearly rate of reaching the height, and `share` is its part of all
// the sources' rates.
pub data Contribution { source: Text, rate: Bounds<Rate>, share: Bounds<Fraction> }

// Whether this has the figures of the source at `at`. Shares are rounded up.
spec fn Contribution.is_for(
  self,
  sources: [Source],
  at: Int,
  hazard: Bounds<Hazard>,
  height: Height,
) -> Bool {
  (low, high) = (@rate.at_least, @rate.at_most)
  others_at_least = hazard.at_least.mean(height) - low
  others_at_most = hazard.at_most.mean(height) - high
  0 <= at < sources.size
    and @source == sources[at].name
    and hazard.at_least.sources.get(at) is some(least)
    and low == least.mean(height)
    and hazard.at_most.sources.get(at) is some(most)
    and high == most.mean(height)
    and high > 0
    and (@share.at_least == 0 or (@share.at_least - 1) * (low + others_at_most) < low * one)
    and @share.at_least * (low + others_at_most) >= low * one
    and @share.at_most * (high + others_at_least) >= high * one
    and (@share.at_most - 1) * (high + others_at_least) < high * one
}

spec fn Contribution.printed(self) -> (Rate, Rate) {
  (as_printed(@rate.at_most), as_printed(@rate.at_least))
}

spec fn Contribution.is_listed_before(self, other: Contribution, sources: [Source]) -> Bool {
  any later in 0..sources.size {
    sources[later].name == other.source and any at in 0..later { sources[at].name == @source }
  }
}

// Whether this is printed with a higher most, or else a higher least, or else is listed first.
spec fn Contribution.outranks(self, other: Contribution, sources: [Source]) -> Bool {
  @printed() > other.printed()
    or (@printed() == other.printed() and @is_listed_before(other, sources))
}

// Whether `ranking` has just the sources that may exceed `height`, by the most that each could add.
pub spec fn is_ranking(
  ranking: [Contribution],
  sources: [Source],
  hazard: Bounds<Hazard>,
  height: Height,
) -> Bool {
  (every each in ranking {
    any at in 0..sources.size { each.is_for(sources, at, hazard, height) }
  })
    and (every at in 0..sources.size {
      if hazard.at_most.sources.get(at) is some(most) and most.mean(height) > 0 {
        any each in ranking { each.is_for(sources, at, hazard, height) }
      }
    })
    and every at in 1..ranking.size { ranking[at - 1].outranks(ranking[at], sources) }
}

// Ranks the sources that may exceed `height`. The order is by the most that each could contribute,
// so a source can't sink in it for lack of runs.
pub fn rank(sources: [Source], hazard: Bounds<Hazard>, height: Height) -> List<Contribution> {
  claim is_ranking(result, sources, hazard, height)

  least = hazard.at_least.mean_above(height)
  most = hazard.at_most.mean_above(height)
  var ranking = List<Contribution>()
  for at, source in sources {
    invariant every each in ranking {
      any k in 0..at { each.is_for(sources, k, hazard, height) }
    }

    invariant every k in 0..at {
      if hazard.at_most.sources.get(k) is some(done) and done.mean(height) > 0 {
        any each in ranking { each.is_for(sources, k, hazard, height) }
      }
    }

    invariant every later in 0..ranking.size {
      every k in 0..later { ranking[k].is_listed_before(ranking[later], sources) }
    }

    low = hazard.at_least.sources[at].mean_above(height)
    high = hazard.at_most.sources[at].mean_above(height)
    if high == 0 { continue }

    // A source's share is smallest when it's at its least and all the others are at their most.
    at_least = if low == 0 { 0 } else { share(low, low + (most - high)) }
    at_most = share(high, high + (least - low))
    ranking.push(Contribution {
      source: source.name,
      rate: Bounds { at_least: low, at_most: high },
      share: Bounds { at_least, at_most },
    })
  }

  // Rates are rounded up, so comparing digits that aren't printed would break ties.
  ranking.sort_by(each => (-as_printed(each.rate.at_most), -as_printed(each.rate.at_least)))
  ranking
}

// Whether `rate` is within this one's bounds, and so is its share of `total`, but for the rounding.
pub spec fn Contribution.allows(self, rate: Int, total: Int) -> Bool {
  @rate.at_least <= rate <= @rate.at_most
    and (@share.at_least - 1) * total <= rate * one <= @share.at_most * total
}

// Whether each source's mean rate in `a` is at most its rate in `b`.
pub spec fn is_each_below(a: Hazard, b: Hazard, height: Height) -> Bool {
  a.sources.size == b.sources.size and every at in 0..a.sources.size {
    0 <= a.sources[at].mean(height) <= b.sources[at].mean(height)
  }
}

// Whatever the missing heights were, a source that exceeds `height` is in the ranking, and its rate
// and its share are between their bounds.
pub proof fn truth_is_ranked(
  ranking: [Contribution],
  sources: [Source],
  hazard: Bounds<Hazard>,
  height: Height,
  truth: Hazard,
  at: Size,
) {
  require is_ranking(ranking, sources, hazard, height), at < sources.size == truth.sources.size
  require is_each_below(hazard.at_least, truth, height),
    is_each_below(truth, hazard.at_most, height)

  spec rate = truth.sources[at].mean(height)
  claim rate == 0 or any each in ranking {
    each.source == sources[at].name and each.allows(rate, truth.mean(height))
  }

  others_are_below(hazard.at_least.sources, truth.sources, height, at)
  others_are_below(truth.sources, hazard.at_most.sources, height, at)
  prove every each in ranking {
    if each.is_for(sources, at, hazard, height) { each.allows(rate, truth.mean(height)) }
  } by {
    spec others = truth.mean(height) - rate
    share_is_ordered(
      each.share.at_most,
      rate,
      others,
      each.rate.at_most,
      hazard.at_least.mean(height) - each.rate.at_least,
    )
    share_is_ordered(
      each.share.at_least - 1,
      each.rate.at_least,
      hazard.at_most.mean(height) - each.rate.at_most,
      rate,
      others,
    )
  }
}
