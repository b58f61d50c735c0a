import ./flat { FlatAlternative }
import ./scatter { Scatter }
import ./source { Term }
import ./units { Fraction, one, read_fraction }

fn fraction(text: Str) -> Fraction { read_fraction(text) else panic("that's a fraction") }

// Each alternative has a weight, and one scenario with a rate.
fn source_of(alternatives: [(Str, Size, Str)]) -> Source {
  given = alternatives.map(((weight, scenario, rate)) => FlatAlternative {
    weight: fraction(weight),
    terms: [Term { scenario, rate: fraction(rate) }],
  })

  flat.source("fault", given)
}

test "rivals are averaged by their weights" {
  hazard = Hazard([source_of([("0.75", 0, "0.004"), ("0.25", 1, "0.002")])], [100, 500])
  expect hazard.mean_above(0) == fraction("0.0035")
  expect hazard.mean_above(100) == fraction("0.0005")
  expect hazard.mean_above(500) == 0
}

test "sources are added" {
  hazard = Hazard([source_of([("1", 0, "0.004")]), source_of([("1", 1, "0.002")])], [100, 500])
  expect hazard.mean_above(0) == fraction("0.006")
  expect hazard.mean_above(100) == fraction("0.002")
}

test "rivals that agree give the rate that they agree on" (weights: [Weight], first: Weight) {
  terms: List<Term> = [Term { scenario: 0, rate: one / 700 }]
  alternatives = ([first] + weights).map(weight => FlatAlternative { weight, terms })
  expect Hazard([flat.source("fault", alternatives)], [100]).mean_above(0) == one / 700
}

test "a wave that comes exactly once in a period is that period's height" {
  source = each(
    source_of([("1", 0, "1/300")]),
    source_of([("1/3", 0, "1/100"), ("2/3", 1, "1/100")]),
    source_of([("2/3", 0, "1/200"), ("1/3", 1, "1/100")]),
  )

  hazard = Hazard([source], [500, 0])
  expect hazard.mean_level(299) == 0
  expect hazard.mean_level(300) == 500
}

test "a period's level is unbounded if unbounded waves come that often" {
  sources = [source_of([("1", 0, "1/100")]), source_of([("1", 1, "1/1000")])]
  hazard = Hazard(sources, [100, unbounded])
  expect hazard.mean_level(999) == 100
  expect hazard.mean_level(1000) == unbounded
}

test "each alternative scatters its own heights, whether or not its source has rivals" {
  terms: List<Term> = [Term { scenario: 0, rate: 1000 }]
  sharp = FlatAlternative { weight: one / 2, terms }
  blurred = FlatAlternative { ..sharp, scatter: Scatter { kappa: 1.5, truncation: 3 } }
  sources = [flat.source("with rivals", [sharp, blurred]), flat.source("with none", [blurred])]

  hazard = Hazard(sources, [400])
  expect hazard.mean_above(400) == 750
  expect hazard.picked_above([[0], [1]], 400) == [500, 1000]
}

test "rivals that share their waves' shapes each get their own rate" (
  settings: [Scatter; 2],
  levels: [Level; 3],
  choices: [(Bool, [Fraction; 3]); 4],
  height: Height,
) {
  alternatives = choices.map(((is_first, rates)) => FlatAlternative {
    weight: 1,
    terms: List
      .filled_by(3, scenario => Term { scenario, rate: rates[scenario] })
      .filter(term => term.rate % 3 > 0),
    scatter: settings[Int(is_first)],
  })

  source = SourceHazard(flat.source("fault", alternatives), levels)
  expect source.rates_above(height)
    == source.alternatives.map(each => each.curve.rate_directly(height))
}

test "rivals that share rows get just the rates that they would with copies of their own" (
  settings: [Scatter; 2],
  levels: [Level; 6],
  rates: [Fraction; 6],
  choices: [(Bool, [Bool; 3]); 4],
  height: Height,
) {
  terms = List.filled_by(6, scenario => Term { scenario, rate: rates[scenario] })
  branch_terms = [copy terms[..1], copy terms[1..3], copy terms[3..]]
  alternatives = choices.map(((is_first, has_branch)) => Alternative {
    weight: 1,
    branches: [Size(0), 1, 2].filter(at => has_branch[at]),
    scatter: settings[Int(is_first)],
  })

  copies = alternatives.map(each => FlatAlternative {
    weight: 1,
    terms: each.branches.flat_map(at => branch_terms[at]),
    scatter: each.scatter,
  })

  source = SourceHazard(Source { name: "fault", branch_terms, alternatives }, levels)
  expected = SourceHazard(flat.source("fault", copies), levels).rates_above(height)
  expect source.rates_above(height) == expected
  expect source.alternatives.map(each => each.curve.rate_directly(height)) == expected
}
