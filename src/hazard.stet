// A town's hazard: a curve for each alternative of each source. The alternatives of a source are
// rivals, so they're averaged or chosen among. Sources are independent, so they're added.
import ./curve { Curve, Level, Term, level_at }
import ./units { Fraction, Height, Rate, ReturnPeriod, once_in }

pub type Weight = Fraction where it > 0

// One complete set of assumptions about a source, and the scenarios that can happen if it's true.
pub data Alternative { weight: Weight, terms: List<Term> }

// A fault, or any other cause of tsunamis. Just one of its alternatives is true.
pub data Source { name: Text, alternatives: List<Alternative> } where alternatives.size > 0

// Weights are divided by this, and not by 1, so that three thirds make a whole once rounded.
pub fn Source.total_weight(self) -> Int { @alternatives.sum(alternative => alternative.weight) }

data Rival { weight: Weight, curve: Curve }

// The curves of one source's alternatives.
pub type SourceHazard { rivals: List<Rival> } where rivals.size > 0

pub fn SourceHazard.new(source: Source, levels: [Level]) -> SourceHazard {
  rivals =
    source.alternatives.map(each => Rival { weight: each.weight, curve: Curve(each.terms, levels) })
  SourceHazard { rivals }
}

// Returns the weighted mean of the alternatives' rates of exceeding `height`, rounded up.
pub fn SourceHazard.mean_above(self, height: Height) -> Rate {
  var weighted: i128 = 0, total: i128 = 0
  for rival in @rivals {
    weighted += i128(rival.weight) * rival.curve.above(height)
    total += rival.weight
  }

  Int((weighted + total - 1) / total)
}

pub type Hazard { pub readonly sources: List<SourceHazard> }

// `levels` has the level that each scenario reaches at the town.
pub fn Hazard.new(sources: [Source], levels: [Level]) -> Hazard {
  Hazard { sources: sources.map(source => SourceHazard(source, levels)) }
}

// Returns the mean yearly rate of exceeding `height`.
pub fn Hazard.mean_above(self, height: Height) -> Rate {
  @sources.sum(source => source.mean_above(height))
}

// Returns the greatest level that the mean curve reaches at least once in `years`.
pub fn Hazard.mean_level(self, years: ReturnPeriod) -> Level {
  level_at(once_in(years), height => @mean_above(height))
}

// Returns the yearly rate of exceeding `height` if each source's alternative is the one in `picks`.
pub fn Hazard.picked_above(self, picks: [Size], height: Height) -> Rate {
  require picks.size == @sources.size

  var rate: Rate = 0
  for at, source in @sources { rate += source.rivals[picks[at]].curve.above(height) }
  rate
}

// Returns the greatest level that those alternatives reach at least once in `years`.
pub fn Hazard.picked_level(self, picks: [Size], years: ReturnPeriod) -> Level {
  level_at(once_in(years), height => @picked_above(picks, height))
}
