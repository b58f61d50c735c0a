import ./sketch { Sketch }
import ./sketch_model { forgotten_branches }
import ./units { to_float }
import ./hazard

const trees_file = """
  source,branch,weight
  A,whole,0.6
  A,whole/often,0.5
  A,whole/rare,0.5
  A,parts,0.4
  B,active,1
  B,ruled out,0
  """

// Returns each alternative's weight and scenarios, or else the problem.
fn alternatives_of(rows: Str) -> Text {
  catalog = read_catalog(
    "source,branch,scenario,rate\n{rows}",
    tree.read_trees(trees_file),
  ) catch problem {
    return "{problem}"
  }

  var lines = List<Text>()
  for source in catalog.sources {
    for alternative in source.alternatives {
      terms = gather(source.branch_terms, alternative.branches)
        .sorted_by(term => term.scenario)
        .map(term => "{catalog.scenarios[term.scenario].name}={to_float(term.rate)}")
      lines.push("{source.name} {to_float(alternative.weight)}: {terms.join(" ")}")
    }
  }

  lines.join("; ")
}

test "an alternative has the scenarios on its own path, and none of its rivals'" {
  rows = """
    A,,small,0.01
    A,whole,big,1/1000
    A,whole/often,huge,0.002
    A,whole/rare,huge,0.0005
    A,parts,east,0.003
    B,active,far/1,0.1
    """
  expect alternatives_of(rows)
    == [
      "A 0.3: small=0.01 big=0.001 huge=0.002",
      "A 0.3: small=0.01 big=0.001 huge=0.0005",
      "A 0.4: small=0.01 east=0.003",
      "B 1: far/1=0.1",
    ].join("; ")
}

test "an alternative with no earthquakes has to say so" {
  expect alternatives_of("A,,a,0.1").starts_with("active in B has no scenarios.")
  expect alternatives_of("A,,,0\nB,active,,0") == "A 0.3: ; A 0.3: ; A 0.4: ; B 1: "
}

test "rival rates for one scenario can't be written so that they add up" {
  expect alternatives_of("A,,a,0.1\nB,,a,0.2") == "line 3: a already belongs to the source A"
  expect alternatives_of("A,{each("", "whole", "whole/often")},a,0.1\nA,whole/often,a,0.2")
    == "line 3: a would count twice in whole/often, since it's also on line 2"
}

test "a row that makes no sense is refused" {
  expect alternatives_of("a,,x,0.1") == "line 2: the tree has no source \"a\""
  expect alternatives_of("A,often,x,0.1") == "line 2: A has no branch called often"
  expect alternatives_of("A,,,0.1") == "line 2: the scenario has no name"
  rate = each("", "500", "-0.1")
  expect alternatives_of("A,,x,{rate}")
    == "line 2: the rate \"{rate}\" isn't a number from 0 to 1, such as 1/500"
}

test "a scenario's name stays inside runs/" {
  name = each("../x", "/x", "x/", "./x", "x\0")
  expect alternatives_of("A,,{name},0.1")
    == "line 2: \"{name}\" can't be the name of a file inside runs/"
}

test "rates too large to add up are refused" {
  rows = List.filled_by(9001, n => "B,,s{n},1").join("\n")
  expect alternatives_of("A,,,0\n{rows}") == "the rates add up to more than 9,000 a year"
}

test "a wave that comes exactly once in a period still does after many weights are rounded" {
  leaves = List.filled_by(2999, n => "A,quiet/{n},1/2999").join("\n")
  trees = tree.read_trees("source,branch,weight\nA,active,0.5\nA,quiet,0.5\n{leaves}")
  catalog = read_catalog("source,branch,scenario,rate\nA,active,a,1/50\nA,quiet,,0", trees)
  expect hazard.Hazard(catalog.sources, [500]).mean_level(100) == 500
}

// An alternative's weight and its rows, in an order that doesn't depend on the files'. The nudge
// keeps a weight such as 1/1024 off the edge between two roundings.
fn describe(weight: F64, rows: [(Text, F64)]) -> Text {
  terms = rows.map(((name, rate)) => "{name}={rate.round_to(9)}").sorted()
  "{(weight + 1e-13).round_to(9)}: {terms.join(" ")}"
}

test "in a tree of any shape, a leaf has its path's rows and the product of its weights" (
  seed: u32,
) {
  study = Sketch(seed)
  catalog = read_catalog(study.scenarios_file(), tree.read_trees(study.tree_file()))
  expect catalog.scenarios
    == study.waves.map(wave => Scenario { name: wave.scenario, source: wave.fault })
  expect catalog.sources.map(source => source.name) == study.faults.map(fault => fault.name)
  for at, source in catalog.sources {
    found = source.alternatives.map(
      each => describe(
        to_float(each.weight),
        gather(source.branch_terms, each.branches)
          .map(term => (catalog.scenarios[term.scenario].name, to_float(term.rate))),
      )
    )

    expected = study.faults[at].beliefs
      .filter(each => each.weight > 0.0)
      .map(each => describe(each.weight, each.quakes.map(quake => (quake.scenario, quake.rate()))))
    expect found.sorted() == expected.sorted()
  }
}

test "whichever rows are lost, a study is refused just if a branch or a source is left bare" (
  seed: u32,
  losses: u32,
) {
  study = Sketch(seed).with_rows_lost(losses)
  branches = forgotten_branches(study)
  sources =
    study.faults.filter(fault => not study.scenario_rows.any(row => row.source == fault.name))
  _ = read_catalog(study.scenarios_file(), tree.read_trees(study.tree_file())) catch problem {
    said = "{problem}"
    expect branches.any(row => said.starts_with("{row.branch} in {row.source} has no rows,"))
      or sources.any(source => said.contains(" in {source.name} has no scenarios."))
    return
  }

  expect branches.is_empty() and sources.is_empty()
}
