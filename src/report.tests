import ./units { one }

test "bounds that differ are shown as a range" {
  expect level_range(250, 250) == "2.50"
  expect level_range(250, 300) == "2.50 to 3.00"
  expect level_range(0, unbounded) == "0.00 or more"
  expect level_range(unbounded, unbounded) == "600.00 or more"
  expect chance_range(0, one / 100) == "0 to 9.95e-03"
}

test "only the leading sources are named, and a small share isn't shown as none" {
  ranking = [("A", 600), ("B", 398), ("C", 1), ("D", 1)].map(((source, per_mille)) => {
    share: Bounds<Fraction> = Bounds {
      at_least: one / 1000 * per_mille,
      at_most: one / 1000 * per_mille,
    }

    Contribution { source, rate: Bounds { at_least: per_mille, at_most: per_mille }, share }
  })

  expect leading_sources(ranking) == "A 60%, B 40%, C <1%, and 1 more"
  expect leading_sources([]) == "none"
}

test "a long list of missing runs is cut short, and says so" {
  gaps = List.filled_by(23, n => RunRow {
    scenario: "run{n}",
    source: "A",
    status: :missing,
    reason: "lost",
  })

  expect gap_table(gaps).ends_with("run19  missing  lost\nand 3 more, which runs.csv lists\n")
}
