// Works out everything that's reported about each town.
part proofs/assessment

import parallel
import ./catalog { Catalog }
import ./combinations { Combination }
import ./hazard { Hazard }
import ./level { Level, is_no_higher, lower_bound, unbounded }
import ./ranking { Contribution }
import ./runs { Bounds, Peak, Run }
import ./source { Source }
import ./spread { Spread }
import ./towns { Towns }
import ./units { Height, ReturnPeriod, max_height }

// `runs` has one for each of the catalog's scenarios.
pub data Study { catalog: Catalog, towns: Towns, runs: List<Run> }
  where runs.size == catalog.scenarios.size

// The heights and the return periods to report, each in rising order.
pub data Questions { heights: List<Height>, periods: List<ReturnPeriod> }

pub data CurvePoint { height: Height, rate: Bounds<Spread> }

// `ranking` has the sources that reach `ranked_at`, which is the lower bound of the mean's height.
pub data Rarity {
  years: ReturnPeriod,
  level: Bounds<Spread>,
  ranked_at: Height,
  ranking: List<Contribution>,
}

// `missing` counts the scenarios whose height at this town isn't known.
pub data TownResult { name: Text, missing: Size, curve: List<CurvePoint>, rarities: List<Rarity> }

spec fn Study.peaks_at(self, town: Int) -> [Peak] {
  @runs.map(run => run.peaks.get(town) else Peak { known: 0, is_complete: false })
}

// The scenarios' levels if the water went no higher than is known.
spec fn lowest(peaks: [Peak]) -> [Level] { peaks.map(peak => Level(peak.known)) }

// The scenarios' levels if each height that's missing was above every height.
spec fn highest(peaks: [Peak]) -> [Level] {
  peaks.map(peak => if peak.is_complete { Level(peak.known) } else { Level(unbounded) })
}

// Whether `figure` is the rate of exceeding `height`, if the scenarios reach `levels`.
spec fn is_rate(
  figure: Spread,
  sources: [Source],
  levels: [Level],
  combinations: [Combination],
  height: Height,
) -> Bool {
  any hazard: Hazard {
    hazard.is_for(sources, levels) and figure.is_rate(hazard, combinations, height)
  }
}

// Whether `figure` is the level that comes once in `years`, if the scenarios reach `levels`.
spec fn is_level(
  figure: Spread,
  sources: [Source],
  levels: [Level],
  combinations: [Combination],
  years: ReturnPeriod,
) -> Bool {
  any hazard: Hazard {
    hazard.is_for(sources, levels) and figure.is_level(hazard, combinations, years)
  }
}

// Whether the sources are ranked at the lower bound of the mean's height, kept from 1 cm to 600 m.
spec fn Rarity.is_ranked(self, peaks: [Peak], sources: [Source]) -> Bool {
  @ranked_at == min(max(@level.at_least.mean, 1), max_height) and any hazard: Bounds<Hazard> {
    hazard.at_least.is_for(sources, lowest(peaks))
      and hazard.at_most.is_for(sources, highest(peaks))
      and ranking.is_ranking(@ranking, sources, hazard, @ranked_at - 1)
  }
}

// Whether each question is answered, with one bound from the lowest levels and one from the
// highest.
spec fn TownResult.is_for(
  self,
  peaks: [Peak],
  sources: [Source],
  combinations: [Combination],
  questions: Questions,
) -> Bool {
  @missing == peaks.count(peak => not peak.is_complete)
    and @curve.map(point => point.height) == questions.heights
    and @rarities.map(rarity => rarity.years) == questions.periods
    and (every point in @curve {
      is_rate(point.rate.at_least, sources, lowest(peaks), combinations, point.height)
        and is_rate(point.rate.at_most, sources, highest(peaks), combinations, point.height)
    })
    and every rarity in @rarities {
      is_level(rarity.level.at_least, sources, lowest(peaks), combinations, rarity.years)
        and is_level(rarity.level.at_most, sources, highest(peaks), combinations, rarity.years)
        and rarity.is_ranked(peaks, sources)
    }
}

pub fn assess(study: Study, combinations: [Combination], questions: Questions) -> List<TownResult> {
  spec sources = study.catalog.sources
  claim result.size == study.towns.list.size
  claim every town, told in result {
    told.name == study.towns.list[town].name
      and told.is_for(study.peaks_at(town), sources, combinations, questions)
  }

  parallel.filled_by(study.towns.list.size, town => {
    peaks = study.runs.map(run => run.peaks[town])
    assess_town(study.towns.list[town].name, peaks, study.catalog.sources, combinations, questions)
  })
}

fn assess_town(
  name: Str,
  peaks: [Peak],
  sources: [Source],
  combinations: [Combination],
  questions: Questions,
) -> TownResult {
  claim result.name == name and result.is_for(peaks, sources, combinations, questions)

  missing = peaks.count(peak => not peak.is_complete)
  is_complete = missing == 0
  hazard = Bounds {
    at_least: Hazard(sources, peaks.map(peak => peak.level(:at_least))),
    at_most: Hazard(sources, peaks.map(peak => peak.level(:at_most))),
  }

  prove hazard.at_least.is_for(sources, lowest(peaks))
  prove hazard.at_most.is_for(sources, highest(peaks))
  prove if is_complete { lowest(peaks) == highest(peaks) }
  curve = questions.heights.map(height => {
    rate = both(hazard, is_complete, each => spread.of_rate(each, combinations, height))
    prove is_rate(rate.at_least, sources, lowest(peaks), combinations, height)
    prove is_rate(rate.at_most, sources, highest(peaks), combinations, height)
    CurvePoint { height, rate }
  })

  prove curve.map(point => point.height) == questions.heights
  rarities = rarities_of(questions.periods, hazard, is_complete, peaks, sources, combinations)
  TownResult { name, missing, curve, rarities }
}

// This is just a `map`, but it has a function and claims of its own to keep the proof of
// `assess_town` quick. Here and in `rarity_of`, only the claims use `peaks`.
fn rarities_of(
  periods: [ReturnPeriod],
  hazard: Bounds<Hazard>,
  is_complete: Bool,
  peaks: [Peak],
  sources: [Source],
  combinations: [Combination],
) -> List<Rarity> {
  proved require hazard.at_least.is_for(sources, lowest(peaks))
  proved require hazard.at_most.is_for(sources, highest(peaks))
  proved require if is_complete { lowest(peaks) == highest(peaks) }
  claim result.map(rarity => rarity.years) == periods
  claim every rarity in result {
    is_level(rarity.level.at_least, sources, lowest(peaks), combinations, rarity.years)
      and is_level(rarity.level.at_most, sources, highest(peaks), combinations, rarity.years)
      and rarity.is_ranked(peaks, sources)
  }

  periods.map(years => rarity_of(years, hazard, is_complete, peaks, sources, combinations))
}

fn rarity_of(
  years: ReturnPeriod,
  hazard: Bounds<Hazard>,
  is_complete: Bool,
  peaks: [Peak],
  sources: [Source],
  combinations: [Combination],
) -> Rarity {
  proved require hazard.at_least.is_for(sources, lowest(peaks))
  proved require hazard.at_most.is_for(sources, highest(peaks))
  proved require if is_complete { lowest(peaks) == highest(peaks) }
  claim result.years == years and result.is_ranked(peaks, sources)
  claim is_level(result.level.at_least, sources, lowest(peaks), combinations, years)
  claim is_level(result.level.at_most, sources, highest(peaks), combinations, years)

  level = both(hazard, is_complete, each => spread.of_level(each, combinations, years))

  // Every source reaches 0 m, so there the ranking is of those that raise the water at all.
  ranked_at: Height = max(lower_bound(level.at_least.mean), 1)
  Rarity { years, level, ranked_at, ranking: ranking.rank(sources, hazard, ranked_at - 1) }
}

// Works out a figure at each bound, or just once if nothing is missing.
fn both(hazard: Bounds<Hazard>, is_complete: Bool, figure: fn(Hazard) -> Spread) -> Bounds<Spread> {
  at_least = figure(hazard.at_least)
  Bounds { at_least, at_most: if is_complete { at_least } else { figure(hazard.at_most) } }
}

// Whether the scenarios could really have reached `truth`, given what their runs say.
spec fn could_be(peaks: [Peak], truth: [Level]) -> Bool {
  truth.size == peaks.size and every at, peak in peaks {
    if peak.is_complete { truth[at] == peak.known } else { truth[at] >= peak.known }
  }
}

spec fn is_between(truth: Spread, bounds: Bounds<Spread>) -> Bool {
  bounds.at_least.is_below(truth) and truth.is_below(bounds.at_most)
}

// A missing run never counts as calm water. Whatever the missing heights really were, the mean and
// each percentile that they'd have given lie between the bounds that the town is told.
pub proof fn truth_is_between_bounds(
  study: Study,
  combinations: [Combination],
  questions: Questions,
  town: Size,
  truth: [Level],
  figure: Spread,
) {
  require town < study.towns.list.size, could_be(study.peaks_at(town), truth)

  spec sources = study.catalog.sources
  claim if assess(study, combinations, questions) returns towns {
    every point in towns[town].curve {
      if is_rate(figure, sources, truth, combinations, point.height) {
        is_between(figure, point.rate)
      }
    }
  }

  claim if assess(study, combinations, questions) returns towns {
    every rarity in towns[town].rarities {
      if is_level(figure, sources, truth, combinations, rarity.years) {
        is_between(figure, rarity.level)
      }
    }
  }

  // The truth is between the two sets of levels, and higher water never lowers a figure.
  spec peaks = study.peaks_at(town)
  prove is_no_higher(lowest(peaks), truth) and is_no_higher(truth, highest(peaks))
}

// Nor can a missing run hide a source. If it really reaches the ranked height, then it's in the
// ranking, and its true rate and share lie between their bounds.
pub proof fn true_sources_are_ranked(
  study: Study,
  combinations: [Combination],
  questions: Questions,
  town: Size,
  truth: [Level],
  world: Hazard,
  at: Size,
) {
  require town < study.towns.list.size, could_be(study.peaks_at(town), truth)
  require world.is_for(study.catalog.sources, truth), at < study.catalog.sources.size

  spec sources = study.catalog.sources
  claim if assess(study, combinations, questions) returns towns {
    every rarity in towns[town].rarities { rarity.ranks(sources[at].name, world, at) }
  }

  prove every rarity: Rarity {
    if rarity.is_ranked(study.peaks_at(town), sources) { rarity.ranks(sources[at].name, world, at) }
  } by {
    source_is_ranked(rarity, study.peaks_at(town), sources, truth, world, at)
  }
}

spec fn Rarity.ranks(self, name: Text, world: Hazard, at: Size) -> Bool {
  @ranked_at > 0 and world.sources.get(at) is some(source) and {
    rate = source.mean(@ranked_at - 1)
    rate == 0 or any each in @ranking {
      each.source == name and each.allows(rate, world.mean(@ranked_at - 1))
    }
  }
}

spec fn are_below(a: Bounds<Spread>, b: Bounds<Spread>) -> Bool {
  a.at_least.is_below(b.at_least) and a.at_most.is_below(b.at_most)
}

// In what a town is told, no bound of a rate rises with the height, and no bound of a height falls
// with a longer period.
pub proof fn figures_are_in_order(
  study: Study,
  combinations: [Combination],
  questions: Questions,
  town: Size,
) {
  require town < study.towns.list.size
  claim if assess(study, combinations, questions) returns towns {
    every low in towns[town].curve {
      every high in towns[town].curve {
        if low.height <= high.height { are_below(high.rate, low.rate) }
      }
    }
  }

  claim if assess(study, combinations, questions) returns towns {
    every common in towns[town].rarities {
      every rare in towns[town].rarities {
        if common.years <= rare.years { are_below(common.level, rare.level) }
      }
    }
  }

  // Each bound is compared with itself, so the water is the same on both sides.
  spec peaks = study.peaks_at(town)
  prove is_no_higher(lowest(peaks), lowest(peaks)) and is_no_higher(highest(peaks), highest(peaks))
}
