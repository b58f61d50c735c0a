import ./flat { FlatAlternative }
import ./level { level_at, unbounded }
import ./scatter { Scatter }
import ./source { Term }
import ./units { Fraction, one }

fn curve_of(runs: [(Level, Fraction)], settings: Scatter = scatter.exact) -> Curve {
  terms = List.filled_by(runs.size, scenario => Term { scenario, rate: runs[scenario].1 })
  levels = runs.map(run => run.0)
  fault = flat.source("fault", [FlatAlternative { weight: one, terms, scatter: settings }])
  Curve(fault, fault.alternatives[0], levels, Batches(fault, levels))
}

test "a scenario counts at the heights below its own" {
  curve = curve_of([(300, 1), (100, 10), (300, 100), (0, 1000)])
  expect [0, 99, 100, 299, 300, max_height].map(height => curve.rate_directly(height))
    == [111, 111, 101, 101, 0, 0]
}

test "an unbounded scenario counts at every height" {
  curve = curve_of([(unbounded, 1), (max_height, 10)])
  expect [0, max_height - 1, max_height].map(height => curve.rate_directly(height)) == [11, 11, 1]
  expect curve_of([(unbounded, 7)]).rate_directly(each(0, max_height)) == 7
}

test "with no scenarios, nothing is exceeded" { expect curve_of([]).rate_directly(0) == 0 }

test "a curve has the sum of the rates above each height" (
  runs: [(Level, Fraction)],
  height: Height,
) {
  expect curve_of(runs).rate_directly(height)
    == runs.filter(run => run.0 > height).sum(run => run.1)
}

test "the level at a rate is the greatest that's reached that often" {
  curve = curve_of([(100, 10), (300, 5), (unbounded, 1)])
  expect [17, 16, 7, 6, 2, 1].map(rate => level_at(rate, height => curve.rate_directly(height)))
    == [0, 100, 100, 300, 300, unbounded]
}

test "a scattered scenario counts in part, but an unbounded one counts whole at every height" {
  curve = curve_of([(400, 1000), (unbounded, 7), (0, one)], Scatter { kappa: 1.5, truncation: 3 })
  expect [0, 100, 400, 800, 1400, max_height].map(height => curve.rate_directly(height))
    == [1007, 1007, 507, 50, 7, 7]
}

test "the error only moves a scenario's rate among heights" (
  runs: [(Level, Fraction)],
  settings: Scatter,
  height: Height,
) {
  curve = curve_of(runs, settings)
  expect curve.rate_directly(0) == curve_of(runs).rate_directly(0)
  expect curve.rate_directly(height)
    <= curve.rate_directly(max(height - 1, 0))
    <= runs.sum(run => run.1)
}
