import ./flat { FlatAlternative }
import ./level { Level, unbounded }
import ./source { Term }
import ./units { one }

// Ranks the sources A, B and C at 1 m. Each has one scenario, at rates in the ratio 1 : 3 : 6.
// Returns each one's name with the bounds of its percentage.
fn ranking_of(at_least: [Level], at_most: [Level]) -> List<(Text, Int, Int)> {
  sources = [("A", 0, 1), ("B", 1, 3), ("C", 2, 6)].map(
    ((name, scenario, rate)) => flat.source(name, [
      FlatAlternative { weight: one, terms: [Term { scenario, rate }] },
    ])
  )

  hazard = Bounds { at_least: Hazard(sources, at_least), at_most: Hazard(sources, at_most) }
  rank(sources, hazard, 100)
    .map(each => (each.source, each.share.at_least * 100 / one, each.share.at_most * 100 / one))
}

test "sources are ranked by their rates, and not by their heights" {
  levels: List<Level> = [900, 500, 101]
  expect ranking_of(levels, levels) == [("C", 60, 60), ("B", 30, 30), ("A", 10, 10)]
}

test "a source that doesn't exceed the height is left out" {
  expect ranking_of([900, 500, 100], [900, 500, 100]) == [("B", 75, 75), ("A", 25, 25)]
  expect ranking_of([0, 0, 0], [0, 0, 0]).is_empty()
}

test "a source whose run is missing keeps its place, and makes every share uncertain" {
  expect ranking_of([900, 500, 0], [900, 500, unbounded])
    == [("C", 0, 60), ("B", 30, 75), ("A", 10, 25)]
  expect ranking_of([0, 0, 0], [0, 0, unbounded]) == [("C", 0, 100)]
}

test "a tie goes to the source that surely contributes more, and then to the first" {
  sources = [("A", 0), ("B", 1), ("C", 2), ("D", 3)].map(((name, scenario)) => flat.source(name, [
    FlatAlternative { weight: one, terms: [Term { scenario, rate: 5 }] },
  ]))

  hazard = Bounds {
    at_least: Hazard(sources, [0, 200, 0, 900]),
    at_most: Hazard(sources, [unbounded, 200, unbounded, 900]),
  }

  expect rank(sources, hazard, 100).map(each => each.source).join("") == "BDAC"
}
