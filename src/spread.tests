import ./combinations { choose }
import ./catalog
import ./flat { FlatAlternative }
import ./level { level_at }
import ./sketch { Sketch }
import ./source { Term }
import ./tree

// Each value's weight is its share of the pairs' weights.
fn percentiles_of(pairs: [(Weight, Int)]) -> List<Int> {
  total = pairs.sum(pair => pair.0)
  percentiles(pairs.map(((weight, value)) => Outcome { weight: units.share(weight, total), value }))
}

test "percentiles follow the weights, in any order" {
  expect percentiles_of([(1, 7)]) == [7, 7, 7, 7, 7]
  expect percentiles_of([(10, 3), (80, 2), (10, 1)]) == [1, 2, 2, 2, 3]
  expect percentiles_of([(96, 1), (4, 9)]) == [1, 1, 1, 1, 1]
}

test "a percentile between two values is the higher one" {
  expect percentiles_of([(1, 1), (1, 2)]) == [1, 1, 2, 2, 2]
  expect percentiles_of([(95, 1), (5, 9)]) == [1, 1, 1, 1, 9]
  expect percentiles_of([(one / 2 + 3, 1), (one / 2, 2)]) == [1, 1, 2, 2, 2]
}

test "a tie is the higher value, however far the weights were rounded up" (errors: [u32; 6]) {
  outcomes = List.filled_by(6, value => Outcome {
    weight: one / 100 * [5, 11, 34, 34, 11, 5][value] + errors[value],
    value,
  })

  expect percentiles(outcomes) == [1, 2, 3, 4, 5]
}

fn alternative(percent: Int, scenario: Size, years: Int) -> FlatAlternative {
  FlatAlternative { weight: one / 100 * percent, terms: [Term { scenario, rate: one / years }] }
}

test "each combination adds one alternative of each source" {
  sources = [
    flat.source("near", [alternative(70, 0, 1000), alternative(30, 1, 500)]),
    flat.source("far", [alternative(90, 2, 100), alternative(10, 2, 50)]),
  ]

  hazard = Hazard(sources, [400, 900, 100])
  combinations = choose(sources, 100).list
  per_mille = one / 1000
  expect of_rate(hazard, combinations, 50) == Spread {
    mean: per_mille * 123 / 10,
    percentiles: [11, 11, 11, 12, 21].map(rate => rate * per_mille),
  }

  expect of_level(hazard, combinations, 1000)
    == Spread { mean: 400, percentiles: [400, 400, 400, 900, 900] }
}

test "a height's percentiles are those of each combination's own height, ties and all" (
  seed: u32,
  settings: u32?,
  levels: [Level; 4],
  sample: u8,
) {
  study = if settings is some(given) { Sketch(seed).with_scatter(given) } else { Sketch(seed) }
  read = catalog.read_catalog(study.scenarios_file(), tree.read_trees(study.tree_file()))
  hazard = Hazard(read.sources, List.filled_by(read.scenarios.size, at => levels[at % 4]))
  combinations = choose(read.sources, Int(sample) + 1).list
  for years in [1, 50, 100, 475, 10_000] {
    outcomes = combinations.map(each => Outcome {
      weight: each.weight,
      value: level_at(once_in(years), height => hazard.picked_above([each.picks], height)[0]),
    })

    expect of_level(hazard, combinations, years).percentiles == percentiles(outcomes)
  }
}
