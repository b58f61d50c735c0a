fn curve_of(runs: [(Level, Fraction)]) -> Curve {
  terms = List.filled_by(runs.size, scenario => Term { scenario, rate: runs[scenario].1 })
  Curve(terms, runs.map(run => run.0))
}

test "a scenario counts at the heights below its own" {
  curve = curve_of([(300, 1), (100, 10), (300, 100), (0, 1000)])
  expect [0, 99, 100, 299, 300, max_height].map(height => curve.above(height))
    == [111, 111, 101, 101, 0, 0]
}

test "an unbounded scenario counts at every height" {
  curve = curve_of([(unbounded, 1), (max_height, 10)])
  expect [0, max_height - 1, max_height].map(height => curve.above(height)) == [11, 11, 1]
  expect curve_of([(unbounded, 7)]).above(each(0, max_height)) == 7
}

test "with no scenarios, nothing is exceeded" { expect curve_of([]).above(0) == 0 }

test "a curve has the sum of the rates above each height" (
  runs: [(Level, Fraction)],
  height: Height,
) {
  expect curve_of(runs).above(height) == runs.filter(run => run.0 > height).sum(run => run.1)
}

test "the level at a rate is the greatest that's reached that often" {
  curve = curve_of([(100, 10), (300, 5), (unbounded, 1)])
  expect [17, 16, 7, 6, 2, 1].map(rate => level_at(rate, height => curve.above(height)))
    == [0, 100, 100, 300, 300, unbounded]
}
