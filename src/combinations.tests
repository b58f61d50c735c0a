import ./hazard { Alternative }

fn source_of(percents: [Int]) -> Source {
  alternatives = percents.map(percent => Alternative { weight: one / 100 * percent, groups: [] })
  Source { name: "fault", groups: [], alternatives }
}

test "a few combinations are all listed, with the products of their weights" {
  chosen = choose([source_of([60, 40]), source_of([100]), source_of([10, 90])], 4)
  expect not chosen.is_sample
  expect chosen.list.map(each => (each.picks, each.weight / (one / 100)))
    == [([0, 0, 0], 6), ([0, 0, 1], 54), ([1, 0, 0], 4), ([1, 0, 1], 36)]
}

test "one combination too many makes it a sample" {
  expect choose([source_of([60, 40]), source_of([10, 90])], 3).is_sample
}

test "a sample follows each source's weights, and doesn't tie sources together" {
  chosen = choose(List.filled(70, source_of([60, 30, 10])), 1000)
  expect chosen.is_sample and chosen.list.size == 1000
  for source in 0..70 {
    expect [0, 1, 2].map(pick => chosen.list.count(each => each.picks[source] == pick))
      == [600, 300, 100]
  }

  expect 320 < chosen.list.count(each => each.picks[0] == 0 and each.picks[1] == 0) < 400
}

test "a combination has just one alternative of each source" (sources: [Source], limit: u8) {
  for combination in choose(sources, Int(limit) + 1).list {
    expect combination.picks.size == sources.size
    for at, pick in combination.picks { expect pick < sources[at].alternatives.size }
  }
}
