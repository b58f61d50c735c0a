// Ranks the sources by how often they bring the water to a height.
import ./hazard { Hazard, Source }
import ./runs { Bounds }
import ./units { Fraction, Height, Rate, share }

// `rate` is the source's mean yearly rate of reaching the height, and `share` is its part of all
// the sources' rates.
pub data Contribution { source: Text, rate: Bounds<Rate>, share: Bounds<Fraction> }

// Ranks the sources that may exceed `height`. The order is by the most that each could contribute,
// so a source can't sink in it for lack of runs.
pub fn rank(sources: [Source], hazard: Bounds<Hazard>, height: Height) -> List<Contribution> {
  least = hazard.at_least.mean_above(height)
  most = hazard.at_most.mean_above(height)
  var ranking = List<Contribution>()
  for at, source in sources {
    low = hazard.at_least.sources[at].mean_above(height)
    high = hazard.at_most.sources[at].mean_above(height)
    if high == 0 { continue }

    // A source's share is smallest when it's at its least and all the others are at their most.
    at_least = if low == 0 { 0 } else { share(low, low + (most - high)) }
    at_most = share(high, high + (least - low))
    ranking.push(Contribution {
      source: source.name,
      rate: Bounds { at_least: low, at_most: high },
      share: Bounds { at_least, at_most },
    })
  }

  ranking.sort_by(each => (-each.rate.at_most, -each.rate.at_least))
  ranking
}
