// Reads scenarios.csv, which says what can happen on each branch of the trees, and how often.
import ./sheet { Problem, Row }
import ./source { Alternative, Source, Term, gather, terms_come_from_branches, terms_in }
import ./tree { Leaf, Tree, are_rivals, is_on_path, parent_of }
import ./units { Fraction, one, read_fraction }

pub data Scenario { name: Text, source: Text }

// `scenarios` has each scenario once, and the sources' terms refer to them by position.
pub data Catalog { sources: List<Source>, scenarios: List<Scenario> }

// Rates are summed in Ints, and this keeps every sum well inside one.
const max_events_per_year = 9000

// A row of the file. One whose scenario is empty says that its branch adds no earthquakes.
pub data ScenarioRow { line: Size, source: Text, path: Text, scenario: Text, rate: Fraction }

pub fn read_catalog(bytes: [u8], trees: Map<Text, Tree>) -> Catalog {
  Catalog(read_rows(bytes, trees), trees)
}

pub fn read_rows(bytes: [u8], trees: Map<Text, Tree>) -> List<ScenarioRow> {
  var rows = List<ScenarioRow>()
  sheet.each_row(
    bytes,
    ["source", "branch", "scenario", "rate"],
    row => rows.push(read_row(row, trees)),
  )
  rows
}

fn read_row(row: Row, trees: Map<Text, Tree>) -> ScenarioRow {
  [source, branch, name, rate_cell] = row.cells else panic("a row has a cell for each column")
  path = tree.path_of(branch)
  source_tree = trees.get(source) else fail row.problem("the tree has no source \"{source}\"")
  if not source_tree.has(path) { fail row.problem("{source} has no branch called {path}") }
  rate = read_fraction(rate_cell)
    else fail row.problem("the rate \"{rate_cell}\" isn't a number from 0 to 1, such as 1/500")
  if name.is_empty() {
    if rate > 0 { fail row.problem("the scenario has no name") }
  } else if name.has('\0') or name.split('/').any(part => part is "" | "." | "..") {
    fail row.problem("\"{name}\" can't be the name of a file inside runs/")
  }

  ScenarioRow { line: row.line, source, path, scenario: name, rate }
}

// Whether these are just the scenarios that the rows name, once each, with their rows' source.
pub spec fn are_listed(scenarios: [Scenario], rows: [ScenarioRow]) -> Bool {
  (every row in rows {
    row.scenario.is_empty()
      or (scenarios.count(each => each.name == row.scenario) == 1
        and any each in scenarios { each.name == row.scenario and each.source == row.source })
  })
    and every each in scenarios {
      not each.name.is_empty() and any row in rows { row.scenario == each.name }
    }
}

// Whether the row has a scenario, and is on the way to that source's leaf.
spec fn ScenarioRow.holds_at(self, source: Text, leaf: Text) -> Bool {
  not @scenario.is_empty() and @source == source and is_on_path(@path, leaf)
}

spec fn ScenarioRow.gives(self, term: Term, scenarios: [Scenario]) -> Bool {
  term.rate == @rate and scenarios.get(term.scenario) is some(it) and it.name == @scenario
}

// Whether `terms` has the rows on the way to the leaf, and none of its rivals', and no scenario
// twice.
spec fn are_terms_of(
  terms: [Term],
  source: Text,
  leaf: Text,
  rows: [ScenarioRow],
  scenarios: [Scenario],
) -> Bool {
  (every term in terms {
    any row in rows { row.holds_at(source, leaf) and row.gives(term, scenarios) }
  })
    and (every row in rows {
      if row.holds_at(source, leaf) {
        any term in terms { row.gives(term, scenarios) }
      }
    })
    and every term in terms { terms.count(other => other.scenario == term.scenario) == 1 }
}

// Whether the source has a row on `branch` or below it.
spec fn has_rows(source: Text, branch: Text, rows: [ScenarioRow]) -> Bool {
  any row in rows { row.source == source and is_on_path(branch, row.path) }
}

// Whether each branch on the way to the leaf has rows, if one of its rivals has.
spec fn is_remembered(source: Text, leaf: Leaf, rows: [ScenarioRow]) -> Bool {
  every branch in leaf.lineage {
    every rival: Text {
      if are_rivals(branch, rival) and has_rows(source, rival, rows) {
        has_rows(source, branch, rows)
      }
    }
  }
}

// Whether the source has an alternative for each leaf that has any weight, with that leaf's weight,
// settings and rows, and no forgotten branch on the way to it.
spec fn is_source_of(
  source: Source,
  leaves: [Leaf],
  rows: [ScenarioRow],
  scenarios: [Scenario],
) -> Bool {
  weighted = leaves.filter(leaf => leaf.weight > 0)
  source.alternatives.size == weighted.size and every at, each in source.alternatives {
    each.weight == weighted[at].weight
      and each.scatter == weighted[at].scatter
      and are_terms_of(
        terms_in(source.branch_terms, each.branches),
        source.name,
        weighted[at].path,
        rows,
        scenarios,
      )
      and is_remembered(source.name, weighted[at], rows)
  }
}

pub fn Catalog.new(rows: [ScenarioRow], trees: Map<Text, Tree>) -> Catalog {
  claim if succeeds { are_listed(result.scenarios, rows) }

  // Rivals are never added: an alternative has just its own path's rows, and its own path's weight.
  // And a branch that was forgotten never passes for one that adds no earthquakes.
  claim if succeeds {
    result.sources.size == trees.size and every at, each in trees.entry_list() {
      result.sources[at].name == each.key and any leaves: List<Leaf> {
        each.value.has_leaves(leaves)
          and is_source_of(result.sources[at], leaves, rows, result.scenarios)
      }
    }
  }

  // Each source is worked out from its own tree, and no other.
  claim if succeeds {
    Index(rows) returns index
      and result.scenarios == index.scenarios
      and every at, each in trees.entry_list() {
        index.source(each.key, each.value) returns source and result.sources[at] == source
      }
  }

  index = Index(rows)
  var sources = List<Source>()
  for name, source_tree in trees { sources.push(index.source(name, source_tree)) }
  if highest_rate(sources) > i128(max_events_per_year) * one {
    message = "the rates add up to more than {max_events_per_year.with_commas()} a year"
    fail Problem { line: none, message }
  }

  Catalog { sources, scenarios: index.scenarios }
}

type Index {
  scenarios: List<Scenario> = [],
  positions: Map<Text, Size> = Map(),
  by_branch: Map<(Text, Text), List<ScenarioRow>> = Map(),  // by source and path
  above_rows: Set<(Text, Text)> = Set(),  // the branches that have a row below them
  rows: ProofOnly<List<ScenarioRow>> = proof_only([]),
}
  claim every name, at in @positions { at < @scenarios.size and @scenarios[at].name == name }
  claim every name: Text {
    @scenarios.count(each => each.name == name) == Int(@positions.has(name))
  }
  claim every source: Text {
    every path: Text {
      (@by_branch.get((source, path)) else [])
        == @rows.filter(row => row.source == source and row.path == path)
    }
  }
  claim every source: Text {
    every path: Text {
      @above_rows.has((source, path)) == any row in @rows {
        row.source == source and row.path != path and is_on_path(path, row.path)
      }
    }
  }

fn Index.new(rows: [ScenarioRow]) -> Index {
  claim if succeeds { result.rows == rows and are_listed(result.scenarios, rows) }

  var index = Index {}
  for at, row in rows {
    invariant index.rows == rows[..at] and are_listed(index.scenarios, rows[..at])

    if not row.scenario.is_empty() { index.add_scenario(row) }
    index.add_row(row)
  }

  index
}

fn Index.add_row(edit self, row: ScenarioRow) {
  @by_branch.get_or_insert((row.source, row.path), []).push(row)
  @above_rows.extend(tree.branches_above(row.path).map(path => (row.source, path)))
  @rows = proof_only(@rows + [row])
}

// Adds the row's scenario, if it's new.
fn Index.add_scenario(edit self, row: ScenarioRow) {
  name = row.scenario
  if @positions.get(name) is some(at) {
    // Sources are added, so this would count one fault's rival rates as though both were true.
    owner = @scenarios[at].source
    if owner != row.source {
      fail Problem { line: row.line, message: "{name} already belongs to the source {owner}" }
    }

    return
  }

  @positions[name] = @scenarios.size
  @scenarios.push(Scenario { name, source: row.source })
}

fn Index.source(self, name: Str, source_tree: Tree) -> Source {
  claim if succeeds {
    result.name == name and any leaves: List<Leaf> {
      source_tree.has_leaves(leaves) and is_source_of(result, leaves, @rows, @scenarios)
    }
  }

  weighted = source_tree.leaves().filter(leaf => leaf.weight > 0)
  paths = @paths_with_rows(name, weighted)
  branch_terms = paths.keys().map(path => @terms_on(name, path))
  alternatives = weighted.map(leaf => @checked_alternative(name, leaf, paths, branch_terms))
  Source { name, branch_terms, alternatives }
}

// Returns the branches that have rows of their own, on the way to any of the leaves.
fn Index.paths_with_rows(self, source: Str, leaves: [Leaf]) -> Set<Text> {
  claim every leaf in leaves { @are_listed_along(result, source, leaf) }

  var paths = Set<Text>()
  for leaf in leaves {
    paths.extend(leaf.lineage.filter(path => @by_branch.has((source, path))))
  }

  paths
}

spec fn Index.are_listed_along(self, paths: Set<Text>, source: Text, leaf: Leaf) -> Bool {
  every path in leaf.lineage { paths.has(path) or not @by_branch.has((source, path)) }
}

// Whether `terms` has just the rows that are on that branch itself.
spec fn Index.are_terms_on(self, terms: [Term], source: Text, path: Text) -> Bool {
  (every term in terms {
    any row in @rows { row.is_on(source, path) and row.gives(term, @scenarios) }
  })
    and every row in @rows {
      if row.is_on(source, path) {
        any term in terms { row.gives(term, @scenarios) }
      }
    }
}

spec fn ScenarioRow.is_on(self, source: Text, path: Text) -> Bool {
  not @scenario.is_empty() and @source == source and @path == path
}

fn Index.terms_on(self, source: Str, path: Str) -> List<Term> {
  claim @are_terms_on(result, source, path)

  @by_branch[(source, path)]
    .filter(row => not row.scenario.is_empty())
    .map(row => Term { scenario: @positions[row.scenario], rate: row.rate })
}

fn Index.has_rows(self, source: Str, branch: Str) -> Bool {
  claim if result { has_rows(source, branch, @rows) }

  not (@by_branch.get((source, branch)) else []).is_empty() or @above_rows.has((source, branch))
}

// A branch with no rows, beside a rival that has some, would pass for one that adds no earthquakes.
fn Index.refuse_forgotten(self, source: Str, leaf: Leaf) {
  claim if succeeds { is_remembered(source, leaf, @rows) }

  // A rival's rows are below the parent that the two share.
  prove every rival: Text {
    every row in @rows {
      if not rival.is_empty() and row.source == source and is_on_path(rival, row.path) {
        @above_rows.has((source, parent_of(rival)))
      }
    }
  }

  for branch in leaf.lineage {
    if @above_rows.has((source, parent_of(branch))) and not @has_rows(source, branch) {
      advice = "If it adds no earthquakes, give it a row with no scenario and a rate of 0"
      message = "{branch} in {source} has no rows, though a rival has. {advice}"
      fail Problem { line: none, message }
    }
  }
}

// A forgotten row mustn't pass for calm water. `branches` has those on the leaf's path that have
// rows.
fn refuse_bare(source: Str, leaf: Leaf, branches: [Size]) {
  if branches.is_empty() {
    advice = "If it has no earthquakes, give it a row with no scenario and a rate of 0"
    fail Problem { line: none, message: "{leaf.path} in {source} has no scenarios. {advice}" }
  }
}

// `terms` has those on the leaf's path.
fn Index.refuse_repeats(self, source: Str, leaf: Leaf, terms: [Term]) {
  claim if succeeds {
    every term in terms { terms.count(other => other.scenario == term.scenario) == 1 }
  }

  if has_repeat(terms) { fail @first_repeat(source, leaf) }
}

// Returns a leaf's alternative, or refuses the study if the rows on its path are at fault.
// `branch_terms` has the terms on each of `paths`.
fn Index.checked_alternative(
  self,
  source: Str,
  leaf: Leaf,
  paths: Set<Text>,
  branch_terms: [List<Term>],
) -> Alternative {
  proved require leaf.has_own_lineage() and @are_listed_along(paths, source, leaf)
  proved require branch_terms.size == paths.size
    and every at, path in paths.keys() { @are_terms_on(branch_terms[at], source, path) }
  claim if succeeds {
    result.weight == leaf.weight
      and result.scatter == leaf.scatter
      and are_terms_of(
        terms_in(branch_terms, result.branches),
        source,
        leaf.path,
        @rows,
        @scenarios,
      )
      and is_remembered(source, leaf, @rows)
  }

  branches = positions_among(paths, leaf.lineage)
  @refuse_forgotten(source, leaf)
  refuse_bare(source, leaf, branches)
  @refuse_repeats(source, leaf, gather(branch_terms, branches))

  // Each branch that was found is on the leaf's path, and each row on that path is on one of them.
  proof terms_come_from_branches(branch_terms, branches)
  prove every path: Text { leaf.lineage.has(path) == is_on_path(path, leaf.path) }
  prove every at in branches {
    at < branch_terms.size and is_on_path(paths.keys()[at], leaf.path)
  }

  prove every row in @rows {
    if row.holds_at(source, leaf.path) { @by_branch.has((source, row.path)) }
  }

  prove every row in @rows {
    if row.holds_at(source, leaf.path) {
      any at in branches { paths.keys()[at] == row.path }
    }
  }

  Alternative { weight: leaf.weight, branches, scatter: leaf.scatter }
}

// Returns the position among `all` of each of `wanted` that it has.
fn positions_among(all: Set<Text>, wanted: [Text]) -> List<Size> {
  claim every at in result { at < all.size and wanted.has(all.keys()[at]) }
  claim every path in wanted {
    not all.has(path) or any at in result { all.keys()[at] == path }
  }

  var found = List<Size>()
  for path in wanted {
    if all.position(path) is some(at) { found.push(at) }
  }

  found
}

fn has_repeat(terms: [Term]) -> Bool {
  claim result or every term in terms { terms.count(other => other.scenario == term.scenario) == 1 }

  var seen = Set<Size>()
  for at, term in terms {
    invariant every scenario: Size {
      terms[..at].count(other => other.scenario == scenario) == Int(seen.has(scenario))
    }

    if not seen.add(term.scenario) { return true }
  }

  false
}

// Describes the first row of the file that repeats a scenario on the way to the leaf.
fn Index.first_repeat(self, source: Str, leaf: Leaf) -> Problem {
  on_path = leaf.lineage.flat_map(path => @by_branch.get((source, path)) else [])
  var lines = Map<Text, Size>()
  for row in on_path.sorted_by(each => each.line) {
    if row.scenario.is_empty() { continue }
    if lines.get(row.scenario) is some(earlier) {
      message = "{row.scenario} would count twice in {leaf.path}, since it's also on line {earlier}"
      return Problem { line: row.line, message }
    }

    lines[row.scenario] = row.line
  }

  panic("a repeated term comes from a repeated row")
}

// Returns the total rate of the busiest combination of alternatives.
fn highest_rate(sources: [Source]) -> i128 {
  sources.sum(source => {
    totals = source.alternatives.map(
      each => gather(source.branch_terms, each.branches).sum(term => i128(term.rate))
    )
    totals.max() else panic("a source has an alternative")
  })
}
