// Compares the percentiles of a sample with the exact ones, in studies with too many combinations
// to list. Rates here are a few whole units, so a total's exact odds can be worked out one source
// at a time, with none of the program's code.
import random
import ./combinations { choose }
import ./flat { FlatAlternative }
import ./hazard { Hazard }
import ./level { Level }
import ./source { Source, Term }
import ./spread
import ./units { one }

// A rate of one unit is once in this many years.
const unit_years = 100_000
const unit = one / unit_years

// An alternative with one scenario, which rises to `meters`. Weights are relative to its rivals'.
data UnitAlternative { weight: Int, units: Size, meters: Size }

// Returns the chance that the rates of the waves that reach `meters` add up to each number of
// units.
fn odds_of_totals(faults: [List<UnitAlternative>], meters: Int) -> List<F64> {
  var odds: List<F64> = [1.0]
  for rivals in faults {
    whole = F64(rivals.sum(each => each.weight))
    most = rivals.map(each => each.units).max() else panic("a fault has an alternative")
    var next = List.filled(odds.size + most, 0.0)
    for each in rivals {
      added = if each.meters >= meters { each.units } else { 0 }
      for total, chance in odds { next[total + added] += chance * F64(each.weight) / whole }
    }

    odds = next
  }

  odds
}

// Returns the chance that the waves that reach `meters` add up to `units` or more.
fn chance_of_at_least(faults: [List<UnitAlternative>], meters: Int, units: Int) -> F64 {
  odds = odds_of_totals(faults, meters)
  odds[min(units, odds.size)..].sum()
}

fn sources_of(faults: [List<UnitAlternative>]) -> List<Source> {
  faults.map(rivals => {
    whole = rivals.sum(each => each.weight)
    alternatives = rivals.map(each => FlatAlternative {
      weight: one / whole * each.weight,
      terms: [Term { scenario: each.meters, rate: each.units * unit }],
    })

    flat.source("fault", alternatives)
  })
}

// Scenario n rises to n meters.
const levels: List<Level> = List.filled_by(10, meters => meters * 100)

// Expects each sampled percentile to be an exact one, for a percent that's within `points` of its
// own. The points allowed are three standard errors of a median that's drawn purely at random.
fn expect_near_exact(faults: [List<UnitAlternative>], size: Int) {
  points = 150.0 / F64(size).sqrt()
  sources = sources_of(faults)
  chosen = choose(sources, size)
  expect chosen.is_sample
  town = Hazard(sources, levels)

  for meters in [1, 5] {
    rates = spread.of_rate(town, chosen.list, meters * 100 - 1).percentiles
    for at, percent in [5.0, 16.0, 50.0, 84.0, 95.0] {
      units = rates[at] / unit
      expect 100.0 * (1.0 - chance_of_at_least(faults, meters, units)) <= percent + points
      expect 100.0 * (1.0 - chance_of_at_least(faults, meters, units + 1)) >= percent - points
    }
  }

  for units in [1, 5, 50] {
    heights = spread.of_level(town, chosen.list, unit_years / units).percentiles
    for at, percent in [5.0, 16.0, 50.0, 84.0, 95.0] {
      meters = heights[at] / 100
      if meters > 0 {
        expect 100.0 * (1.0 - chance_of_at_least(faults, meters, units)) <= percent + points
      }

      expect 100.0 * (1.0 - chance_of_at_least(faults, meters + 1, units)) >= percent - points
    }
  }
}

test "a national study's sampled percentiles are near the exact ones" {
  var rng = random.new(each(1, 2, 3))
  faults = List.filled_by(25, _ => List.filled_by(36, _ => UnitAlternative {
    weight: 1 + rng.below(20),
    units: rng.below(10),
    meters: rng.below(10),
  }))

  expect_near_exact(faults, each(1000, 10_000))
}

// If the sample stepped evenly through these, it would land on the same branch of every subtree.
test "a sample doesn't fall into step with a tree that repeats its branches" {
  (subtrees, size) = each((1000, 1000), (2000, 2000), (900, 1000), (10_000, 10_000))
  rivals = List.filled_by(subtrees * 3, at => {
    branch = at % 3
    UnitAlternative { weight: 1, units: 1 + branch * 4, meters: 1 + branch * 4 }
  })

  expect_near_exact([rivals], size)
}

test "alternatives too unlikely for a place each in the sample still count together" {
  calm = UnitAlternative { weight: 9996, units: 0, meters: 0 }
  active = UnitAlternative { weight: 4, units: 5, meters: 7 }
  expect_near_exact(List.filled(400, [calm, active]), 1000)
}
