// Reads scenarios.csv, which says what can happen on each branch of the trees, and how often.
import ./sheet { Problem, Row }
import ./source { Alternative, Source, Term, gather, terms_come_from_branches, terms_in }
import ./tree { Leaf, Tree, are_rivals, is_on_path, parent_of }
import ./units { Fraction, one, read_fraction }

pub data Scenario { name: Text, source: Text }

// `scenarios` has each scenario once, and the sources' terms refer to them by position.
pub data Catalog { sources: List<Source>, scenarios: List<Scenario> }

// Rates are summed in Ints, and this keeps every sum well inside one.
const max_events_per_year = 9000

// A row of the file. One whose scenario is empty says that its branch adds no earthquakes.
pub data Entry { line: Size, source: Text, path: Text, scenario: Text, rate: Fraction }

pub fn read_catalog(bytes: [u8], trees: Map<Text, Tree>) -> Catalog {
  Catalog(read_entries(bytes, trees), trees)
}

pub fn read_entries(bytes: [u8], trees: Map<Text, Tree>) -> List<Entry> {
  var entries = List<Entry>()
  sheet.each_row(
    bytes,
    ["source", "branch", "scenario", "rate"],
    row => entries.push(read_entry(row, trees)),
  )
  entries
}

fn read_entry(row: Row, trees: Map<Text, Tree>) -> Entry {
  [source, branch, name, rate_cell] = row.cells else panic("a row has a cell for each column")
  path = tree.path_of(branch)
  source_tree = trees.get(source) else fail row.problem("the tree has no source \"{source}\"")
  if not source_tree.has(path) { fail row.problem("{source} has no branch called {path}") }
  rate = read_fraction(rate_cell)
    else fail row.problem("the rate \"{rate_cell}\" isn't a number from 0 to 1, such as 1/500")
  if name.is_empty() {
    if rate > 0 { fail row.problem("the scenario has no name") }
  } else if name.has('\0') or name.split('/').any(part => part is "" | "." | "..") {
    fail row.problem("\"{name}\" can't be the name of a file inside runs/")
  }

  Entry { line: row.line, source, path, scenario: name, rate }
}

// Whether these are just the scenarios that the rows name, once each, with their rows' source.
pub spec fn are_listed(scenarios: [Scenario], entries: [Entry]) -> Bool {
  (every entry in entries {
    entry.scenario.is_empty()
      or (scenarios.count(each => each.name == entry.scenario) == 1
        and any each in scenarios { each.name == entry.scenario and each.source == entry.source })
  })
    and every each in scenarios {
      not each.name.is_empty() and any entry in entries { entry.scenario == each.name }
    }
}

// Whether the row has a scenario, and is on the way to that source's leaf.
spec fn Entry.holds_at(self, source: Text, leaf: Text) -> Bool {
  not @scenario.is_empty() and @source == source and is_on_path(@path, leaf)
}

spec fn Entry.gives(self, term: Term, scenarios: [Scenario]) -> Bool {
  term.rate == @rate and scenarios.get(term.scenario) is some(it) and it.name == @scenario
}

// Whether `terms` has the rows on the way to the leaf, and none of its rivals', and no scenario
// twice.
spec fn are_terms_of(
  terms: [Term],
  source: Text,
  leaf: Text,
  entries: [Entry],
  scenarios: [Scenario],
) -> Bool {
  (every term in terms {
    any entry in entries {
      entry.holds_at(source, leaf) and entry.gives(term, scenarios)
    }
  })
    and (every entry in entries {
      if entry.holds_at(source, leaf) {
        any term in terms { entry.gives(term, scenarios) }
      }
    })
    and every term in terms { terms.count(other => other.scenario == term.scenario) == 1 }
}

// Whether the source has a row on `branch` or below it.
spec fn has_rows(source: Text, branch: Text, entries: [Entry]) -> Bool {
  any entry in entries { entry.source == source and is_on_path(branch, entry.path) }
}

// Whether each branch on the way to the leaf has rows, if one of its rivals has.
spec fn is_remembered(source: Text, leaf: Leaf, entries: [Entry]) -> Bool {
  every branch in leaf.lineage {
    every rival: Text {
      if are_rivals(branch, rival) and has_rows(source, rival, entries) {
        has_rows(source, branch, entries)
      }
    }
  }
}

// Whether the source has an alternative for each leaf that has any weight, with that leaf's weight,
// settings and rows, and no forgotten branch on the way to it.
spec fn is_source_of(
  source: Source,
  leaves: [Leaf],
  entries: [Entry],
  scenarios: [Scenario],
) -> Bool {
  weighted = leaves.filter(leaf => leaf.weight > 0)
  source.alternatives.size == weighted.size and every at, each in source.alternatives {
    each.weight == weighted[at].weight
      and each.scatter == weighted[at].scatter
      and are_terms_of(
        terms_in(source.branch_terms, each.branches),
        source.name,
        weighted[at].path,
        entries,
        scenarios,
      )
      and is_remembered(source.name, weighted[at], entries)
  }
}

pub fn Catalog.new(entries: [Entry], trees: Map<Text, Tree>) -> Catalog {
  claim if succeeds { are_listed(result.scenarios, entries) }

  // Rivals are never added: an alternative has just its own path's rows, and its own path's weight.
  // And a branch that was forgotten never passes for one that adds no earthquakes.
  claim if succeeds {
    result.sources.size == trees.size and every at, each in trees.entry_list() {
      result.sources[at].name == each.key and any leaves: List<Leaf> {
        each.value.has_leaves(leaves)
          and is_source_of(result.sources[at], leaves, entries, result.scenarios)
      }
    }
  }

  // Each source is worked out from its own tree, and no other.
  claim if succeeds {
    Index(entries) returns index
      and result.scenarios == index.scenarios
      and every at, each in trees.entry_list() {
        index.source(each.key, each.value) returns source and result.sources[at] == source
      }
  }

  index = Index(entries)
  var sources = List<Source>()
  for name, source_tree in trees { sources.push(index.source(name, source_tree)) }
  if highest_rate(sources) > i128(max_events_per_year) * one {
    message = "the rates add up to more than {max_events_per_year.with_commas()} a year"
    fail Problem { line: none, message }
  }

  Catalog { sources, scenarios: index.scenarios }
}

type Index {
  scenarios: List<Scenario> = [],
  positions: Map<Text, Size> = Map(),
  by_branch: Map<(Text, Text), List<Entry>> = Map(),  // by source and path
  above_rows: Set<(Text, Text)> = Set(),              // the branches that have a row below them
  entries: ProofOnly<List<Entry>> = proof_only([]),
}
  claim every name, at in @positions { at < @scenarios.size and @scenarios[at].name == name }
  claim every name: Text {
    @scenarios.count(each => each.name == name) == Int(@positions.has(name))
  }
  claim every source: Text {
    every path: Text {
      (@by_branch.get((source, path)) else [])
        == @entries.filter(entry => entry.source == source and entry.path == path)
    }
  }
  claim every source: Text {
    every path: Text {
      @above_rows.has((source, path)) == any entry in @entries {
        entry.source == source and entry.path != path and is_on_path(path, entry.path)
      }
    }
  }

fn Index.new(entries: [Entry]) -> Index {
  claim if succeeds {
    result.entries == entries and are_listed(result.scenarios, entries)
  }

  var index = Index {}
  for at, entry in entries {
    invariant index.entries == entries[..at] and are_listed(index.scenarios, entries[..at])

    if not entry.scenario.is_empty() { index.add_scenario(entry) }
    index.add_row(entry)
  }

  index
}

fn Index.add_row(edit self, entry: Entry) {
  @by_branch.get_or_insert((entry.source, entry.path), []).push(entry)
  @above_rows.extend(tree.branches_above(entry.path).map(path => (entry.source, path)))
  @entries = proof_only(@entries + [entry])
}

// Adds the row's scenario, if it's new.
fn Index.add_scenario(edit self, entry: Entry) {
  name = entry.scenario
  if @positions.get(name) is some(at) {
    // Sources are added, so this would count one fault's rival rates as though both were true.
    owner = @scenarios[at].source
    if owner != entry.source {
      fail Problem { line: entry.line, message: "{name} already belongs to the source {owner}" }
    }

    return
  }

  @positions[name] = @scenarios.size
  @scenarios.push(Scenario { name, source: entry.source })
}

fn Index.source(self, name: Str, source_tree: Tree) -> Source {
  claim if succeeds {
    result.name == name and any leaves: List<Leaf> {
      source_tree.has_leaves(leaves) and is_source_of(result, leaves, @entries, @scenarios)
    }
  }

  weighted = source_tree.leaves().filter(leaf => leaf.weight > 0)
  paths = @paths_with_rows(name, weighted)
  branch_terms = paths.keys().map(path => @terms_on(name, path))
  alternatives = weighted.map(leaf => @checked_alternative(name, leaf, paths, branch_terms))
  Source { name, branch_terms, alternatives }
}

// Returns the branches that have rows of their own, on the way to any of the leaves.
fn Index.paths_with_rows(self, source: Str, leaves: [Leaf]) -> Set<Text> {
  claim every leaf in leaves { @are_listed_along(result, source, leaf) }

  var paths = Set<Text>()
  for leaf in leaves {
    paths.extend(leaf.lineage.filter(path => @by_branch.has((source, path))))
  }

  paths
}

spec fn Index.are_listed_along(self, paths: Set<Text>, source: Text, leaf: Leaf) -> Bool {
  every path in leaf.lineage { paths.has(path) or not @by_branch.has((source, path)) }
}

// Whether `terms` has just the rows that are on that branch itself.
spec fn Index.are_terms_on(self, terms: [Term], source: Text, path: Text) -> Bool {
  (every term in terms {
    any entry in @entries { entry.is_on(source, path) and entry.gives(term, @scenarios) }
  })
    and every entry in @entries {
      if entry.is_on(source, path) {
        any term in terms { entry.gives(term, @scenarios) }
      }
    }
}

spec fn Entry.is_on(self, source: Text, path: Text) -> Bool {
  not @scenario.is_empty() and @source == source and @path == path
}

fn Index.terms_on(self, source: Str, path: Str) -> List<Term> {
  claim @are_terms_on(result, source, path)

  @by_branch[(source, path)]
    .filter(entry => not entry.scenario.is_empty())
    .map(entry => Term { scenario: @positions[entry.scenario], rate: entry.rate })
}

fn Index.has_rows(self, source: Str, branch: Str) -> Bool {
  claim if result { has_rows(source, branch, @entries) }

  not (@by_branch.get((source, branch)) else []).is_empty() or @above_rows.has((source, branch))
}

// A branch with no rows, beside a rival that has some, would pass for one that adds no earthquakes.
fn Index.refuse_forgotten(self, source: Str, leaf: Leaf) {
  claim if succeeds { is_remembered(source, leaf, @entries) }

  // A rival's rows are below the parent that the two share.
  prove every rival: Text {
    every entry in @entries {
      if not rival.is_empty() and entry.source == source and is_on_path(rival, entry.path) {
        @above_rows.has((source, parent_of(rival)))
      }
    }
  }

  for branch in leaf.lineage {
    if @above_rows.has((source, parent_of(branch))) and not @has_rows(source, branch) {
      advice = "If it adds no earthquakes, give it a row with no scenario and a rate of 0"
      message = "{branch} in {source} has no rows, though a rival has. {advice}"
      fail Problem { line: none, message }
    }
  }
}

// A forgotten row mustn't pass for calm water. `branches` has those on the leaf's path that have
// rows.
fn refuse_bare(source: Str, leaf: Leaf, branches: [Size]) {
  if branches.is_empty() {
    advice = "If it has no earthquakes, give it a row with no scenario and a rate of 0"
    fail Problem { line: none, message: "{leaf.path} in {source} has no scenarios. {advice}" }
  }
}

// `terms` has those on the leaf's path.
fn Index.refuse_repeats(self, source: Str, leaf: Leaf, terms: [Term]) {
  claim if succeeds {
    every term in terms { terms.count(other => other.scenario == term.scenario) == 1 }
  }

  if has_repeat(terms) { fail @first_repeat(source, leaf) }
}

// Returns a leaf's alternative, or refuses the study if the rows on its path are at fault.
// `branch_terms` has the terms on each of `paths`.
fn Index.checked_alternative(
  self,
  source: Str,
  leaf: Leaf,
  paths: Set<Text>,
  branch_terms: [List<Term>],
) -> Alternative {
  proved require leaf.has_own_lineage() and @are_listed_along(paths, source, leaf)
  proved require branch_terms.size == paths.size
    and every at, path in paths.keys() { @are_terms_on(branch_terms[at], source, path) }
  claim if succeeds {
    result.weight == leaf.weight
      and result.scatter == leaf.scatter
      and are_terms_of(
        terms_in(branch_terms, result.branches),
        source,
        leaf.path,
        @entries,
        @scenarios,
      )
      and is_remembered(source, leaf, @entries)
  }

  branches = positions_among(paths, leaf.lineage)
  @refuse_forgotten(source, leaf)
  refuse_bare(source, leaf, branches)
  @refuse_repeats(source, leaf, gather(branch_terms, branches))

  // Each branch that was found is on the leaf's path, and each row on that path is on one of them.
  proof terms_come_from_branches(branch_terms, branches)
  prove every path: Text { leaf.lineage.has(path) == is_on_path(path, leaf.path) }
  prove every at in branches {
    at < branch_terms.size and is_on_path(paths.keys()[at], leaf.path)
  }

  prove every entry in @entries {
    if entry.holds_at(source, leaf.path) { @by_branch.has((source, entry.path)) }
  }

  prove every entry in @entries {
    if entry.holds_at(source, leaf.path) {
      any at in branches { paths.keys()[at] == entry.path }
    }
  }

  Alternative { weight: leaf.weight, branches, scatter: leaf.scatter }
}

// Returns the position among `all` of each of `wanted` that it has.
fn positions_among(all: Set<Text>, wanted: [Text]) -> List<Size> {
  claim every at in result { at < all.size and wanted.has(all.keys()[at]) }
  claim every path in wanted {
    not all.has(path) or any at in result { all.keys()[at] == path }
  }

  var found = List<Size>()
  for path in wanted {
    if all.position(path) is some(at) { found.push(at) }
  }

  found
}

fn has_repeat(terms: [Term]) -> Bool {
  claim result or every term in terms { terms.count(other => other.scenario == term.scenario) == 1 }

  var seen = Set<Size>()
  for at, term in terms {
    invariant every scenario: Size {
      terms[..at].count(other => other.scenario == scenario) == Int(seen.has(scenario))
    }

    if not seen.add(term.scenario) { return true }
  }

  false
}

// Describes the first row of the file that repeats a scenario on the way to the leaf.
fn Index.first_repeat(self, source: Str, leaf: Leaf) -> Problem {
  rows = leaf.lineage.flat_map(path => @by_branch.get((source, path)) else [])
  var lines = Map<Text, Size>()
  for entry in rows.sorted_by(row => row.line) {
    if entry.scenario.is_empty() { continue }
    if lines.get(entry.scenario) is some(earlier) {
      message =
        "{entry.scenario} would count twice in {leaf.path}, since it's also on line {earlier}"
      return Problem { line: entry.line, message }
    }

    lines[entry.scenario] = entry.line
  }

  panic("a repeated term comes from a repeated row")
}

// Returns the total rate of the busiest combination of alternatives.
fn highest_rate(sources: [Source]) -> i128 {
  sources.sum(source => {
    totals = source.alternatives.map(
      each => gather(source.branch_terms, each.branches).sum(term => i128(term.rate))
    )
    totals.max() else panic("a source has an alternative")
  })
}
