// Works out everything that's reported about each town.
import parallel
import ./catalog { Catalog }
import ./combinations { Combination }
import ./hazard { Hazard, Source }
import ./ranking { Contribution }
import ./runs { Bounds, Peak, Run }
import ./spread { Spread }
import ./towns { Towns }
import ./units { Height, ReturnPeriod }

// `runs` has one for each of the catalog's scenarios.
pub data Study { catalog: Catalog, towns: Towns, runs: List<Run> }
  where runs.size == catalog.scenarios.size

// The heights and the return periods to report, each in rising order.
pub data Questions { heights: List<Height>, periods: List<ReturnPeriod> }

pub data CurvePoint { height: Height, rate: Bounds<Spread> }

// `ranking` has the sources that reach `ranked_at`, which is the lower bound of the mean's height.
pub data Rarity {
  years: ReturnPeriod,
  level: Bounds<Spread>,
  ranked_at: Height,
  ranking: List<Contribution>,
}

// `missing` counts the scenarios whose height at this town isn't known.
pub data TownResult { name: Text, missing: Size, curve: List<CurvePoint>, rarities: List<Rarity> }

pub fn assess(study: Study, combinations: [Combination], questions: Questions) -> List<TownResult> {
  parallel.filled_by(study.towns.list.size, town => {
    peaks = study.runs.map(run => run.peaks[town])
    assess_town(study.towns.list[town].name, peaks, study.catalog.sources, combinations, questions)
  })
}

fn assess_town(
  name: Str,
  peaks: [Peak],
  sources: [Source],
  combinations: [Combination],
  questions: Questions,
) -> TownResult {
  missing = peaks.count(peak => not peak.is_complete)
  hazard = Bounds {
    at_least: Hazard(sources, peaks.map(peak => peak.level(:at_least))),
    at_most: Hazard(sources, peaks.map(peak => peak.level(:at_most))),
  }

  curve = questions.heights.map(height => {
    rate = both(hazard, missing == 0, each => spread.of_rate(each, combinations, height))
    CurvePoint { height, rate }
  })

  rarities = questions.periods.map(years => {
    level = both(hazard, missing == 0, each => spread.of_level(each, combinations, years))

    // Every source reaches 0 m, so there the ranking is of those that raise the water at all.
    ranked_at: Height = max(level.at_least.mean, 1)
    Rarity { years, level, ranked_at, ranking: ranking.rank(sources, hazard, ranked_at - 1) }
  })

  TownResult { name, missing, curve, rarities }
}

// Works out a figure at each bound, or just once if nothing is missing.
fn both(hazard: Bounds<Hazard>, is_complete: Bool, figure: fn(Hazard) -> Spread) -> Bounds<Spread> {
  at_least = figure(hazard.at_least)
  Bounds { at_least, at_most: if is_complete { at_least } else { figure(hazard.at_most) } }
}
