import ./source { Alternative }

fn source_of(percents: [Int]) -> Source {
  alternatives = percents.map(percent => Alternative { weight: one / 100 * percent, branches: [] })
  Source { name: "fault", branch_terms: [], alternatives }
}

test "a few combinations are all listed, with the products of their weights" {
  chosen = choose([source_of([60, 40]), source_of([100]), source_of([10, 90])], 4)
  expect not chosen.is_sample
  expect chosen.list.map(each => (each.picks, each.weight / (one / 100)))
    == [([0, 0], 6), ([0, 1], 54), ([1, 0], 4), ([1, 1], 36)]
}

test "one combination too many makes it a sample" {
  expect choose([source_of([60, 40]), source_of([10, 90])], 3).is_sample
}

test "a sample follows each source's weights, and doesn't tie sources together" {
  chosen = choose(List.filled(70, source_of([60, 30, 10])), 1000)
  expect chosen.is_sample and chosen.list.size == 1000
  for source in 0..70 {
    expect [0, 1, 2].map(pick => chosen.list.count(each => each.picks[source] == pick))
      == [600, 300, 100]
  }

  expect 320 < chosen.list.count(each => each.picks[0] == 0 and each.picks[1] == 0) < 400
}

test "a combination has just one alternative of each source with rivals" (
  sources: [Source],
  limit: u8,
) {
  picked_for = sources.filter(source => source.alternatives.size > 1)
  for combination in choose(sources, Int(limit) + 1).list {
    expect combination.picks.size == picked_for.size
    for at, pick in combination.picks { expect pick < picked_for[at].alternatives.size }
  }
}

type Count = Int where 1 <= it <= 3

test "a sample is the one that picking for every source would give" (counts: [Count], extra: u16) {
  // A draw is made again about once in 25,000 times, and a large sample has some of those.
  size = 1 + Int(extra)
  sources = (counts.first_items(6) + [2]).map(count => source_of(List.filled(count, 100 / count)))
  var rng = random.new(seed), expected = List.filled(size, List<Size>())
  for source in sources {
    var picks = picks_by_weight(source, size, edit rng)
    rng.shuffle(edit picks)
    if source.alternatives.size == 1 { continue }
    for at, pick in picks { expected[at].push(pick) }
  }

  expect sample(sources, size).map(each => each.picks) == expected
}
