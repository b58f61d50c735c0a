import ./level { unbounded }
import ./source { Term }
import ./tables
import ./tree
import ./flat { FlatAlternative }
import ./scatter { Scatter }
import ./units { one }

// Assesses the towns A and B, where the rare scenario has no height at B.
fn results(questions: Questions) -> List<TownResult> {
  trees = tree.read_trees("source,branch,weight\nfar,only,1\nnear,only,1")
  scenarios = "source,branch,scenario,rate\nfar,,common,1/100\nnear,,rare,1/1000"
  places = towns.read_towns("town,point\nA,1\nB,2")
  files = ["point,height\n1,2\n2,1\n", "point,height\n1,9\n"]
  study = Study {
    catalog: catalog.read_catalog(scenarios, trees),
    towns: places,
    runs: files.map(file => runs.read_run(file, places, [])),
  }

  assess(study, combinations.choose(study.catalog.sources, 10).list, questions)
}

test "only the town that lacks a height gets bounds that differ" {
  [a, b] = results(Questions { heights: [500], periods: [10, 100, 1000] })
    else panic("there are two towns")
  expect a.missing == 0 and b.missing == 1
  expect [a, b].map(town => (town.curve[0].rate.at_least.mean, town.curve[0].rate.at_most.mean))
    == [(one / 1000, one / 1000), (0, one / 1000)]
  expect a.rarities.map(each => (each.level.at_least.mean, each.level.at_most.mean))
    == [(0, 0), (200, 200), (900, 900)]
  expect b.rarities.map(each => (each.level.at_least.mean, each.level.at_most.mean))
    == [(0, 0), (100, 100), (100, unbounded)]
}

test "a period's ranking includes the source that sets its height" {
  town = results(Questions { heights: [], periods: [10, 100, 1000] })[0]
  expect town.rarities.map(each => (each.ranked_at, each.ranking.map(it => it.source).join(" ")))
    == [(1, "far near"), (200, "far near"), (900, "near")]
}

test "if even 600 m is exceeded once in a period, the lower bound and the ranking stop there" {
  slide = FlatAlternative {
    weight: one,
    terms: [Term { scenario: 0, rate: one / 100 }],
    scatter: Scatter { kappa: 2, truncation: 3 },
  }

  sources = [flat.source("slide", [slide])]
  peaks = [Peak { known: 40_000, is_complete: true }]
  questions = Questions { heights: [], periods: [1000] }
  town = assess_town("A", peaks, sources, combinations.choose(sources, 1).list, questions)
  expect tables.heights_csv([town]).lines()[1..].all(row => row.ends_with(",600.00,inf"))
  expect tables.ranking_csv([town]).lines()[1].starts_with("A,1000,600.00,1,slide,2.78")
}
