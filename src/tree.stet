// Reads tree.csv, which has each source's weighted tree of assumptions.
//
// A branch is named by its path, as in whole/frequent. The root's path is empty. The branches under
// one parent are rivals, and each leaf is one of the source's alternatives.
part proofs/tree

import unicode
import ./scatter { Hundredths, Kappa, Scatter, Truncation }
import ./sheet { Problem, Row }
import ./units { Fraction, multiply, one, read_fraction, to_float }

// A setting is none if its cell is blank.
data Branch { line: Size, weight: Fraction, kappa: Kappa?, truncation: Truncation? }

// A tree as far as it has been read.
type Draft {
  branches: Map<Text, Branch> = Map(),
  totals: Map<Text, Int> = Map(),  // the sum of the weights under each parent
}
  claim not @branches.has("")
  claim every parent: Text {
    (@totals.get(parent) else 0) == weight_under(@branches, parent)
  }
  claim every parent: Text { @totals.has(parent) == has_children(@branches, parent) }

spec fn weight_under(branches: Map<Text, Branch>, parent: Text) -> Int {
  branches.entry_list()
    .sum(each => if parent_of(each.key) == parent { each.value.weight } else { 0 })
}

spec fn has_children(branches: Map<Text, Branch>, parent: Text) -> Bool {
  any path, _ in branches { parent_of(path) == parent }
}

// A draft in which every branch leads back to the root. `usual` has the command line's settings.
pub type Tree { draft: Draft, usual: Scatter }
  claim every path, _ in @draft.branches { @draft.has(parent_of(path)) }

// `lineage` has the paths from the leaf up to the root, and `weight` is the product along them.
pub data Leaf { path: Text, lineage: List<Text>, weight: Fraction, scatter: Scatter }

// Returns each source's tree, in the order of the file.
pub fn read_trees(bytes: [u8], usual: Scatter = scatter.exact) -> Map<Text, Tree> {
  var drafts = Map<Text, Draft>()
  columns = ["source", "branch", "weight", "kappa", "truncation"]
  sheet.each_row(bytes, columns, optional: ["kappa", "truncation"], handle: row => {
    [source, branch, weight, kappa, truncation] =
      row.cells else panic("a row has a cell for each column")
    if source.is_empty() { fail row.problem("the source has no name") }
    drafts.get_or_insert(source, Draft {}).add(row, path_of(branch), weight, kappa, truncation)
  })

  if drafts.is_empty() { fail Problem { line: none, message: "it has no sources" } }
  var trees = Map<Text, Tree>()
  for source, draft in drafts { trees[source] = draft.checked(source, usual) }
  trees
}

// Returns the path that a cell names, without the spaces around its slashes.
pub fn path_of(cell: Str) -> Text { cell.split('/').map(name => unicode.trim(name)).join("/") }

// Whether `branch` is the root, or `leaf` itself, or a branch on the way from one to the other.
pub spec fn is_on_path(branch: [u8], leaf: [u8]) -> Bool {
  branch.size == 0 or branch == leaf or (branch + ['/']).is_prefix_of(leaf)
}

// Whether both are branches under one parent.
pub spec fn are_rivals(a: Text, b: Text) -> Bool {
  not a.is_empty() and not b.is_empty() and a != b and parent_of(a) == parent_of(b)
}

pub fn parent_of(path: Str) -> Str {
  claim path.is_empty() or result.size < path.size
  claim every branch: Text {
    is_on_path(branch, path) == (branch == path or is_on_path(branch, result))
  }

  (parent, last) = path.cut_last('/')
  if last is none { "" } else { parent }
}

// Returns the branches above `path`, from its parent up to the root.
pub fn branches_above(path: Str) -> List<Text> {
  claim every branch: Text {
    result.has(branch) == (branch != path and is_on_path(branch, path))
  }

  var above = List<Text>(), at = path
  while not at.is_empty() {
    invariant every branch: Text {
      (above.has(branch) or (branch != at and is_on_path(branch, at)))
        == (branch != path and is_on_path(branch, path))
    }

    at = parent_of(at)
    above.push(at)
  }

  above
}

fn Draft.add(
  edit self,
  row: Row,
  path: Str,
  weight_cell: Str,
  kappa_cell: Str,
  truncation_cell: Str,
) {
  if path.split('/').any(name => name.is_empty()) { fail row.problem("the branch has no name") }
  if @branches.get(path) is some(earlier) {
    fail row.problem("the branch {path} is already on line {earlier.line}")
  }

  weight = read_fraction(weight_cell)
    else fail row.problem("the weight \"{weight_cell}\" isn't a number from 0 to 1")
  kappa = read_setting(row, "kappa", kappa_cell, "1 to 3", number => Kappa.of(number))
  truncation =
    read_setting(row, "truncation", truncation_cell, "1 to 10", number => Truncation.of(number))
  @insert(path, Branch { line: row.line, weight, kappa, truncation })
}

fn Draft.insert(edit self, path: Str, branch: Branch) {
  proved require not path.is_empty() and not @branches.has(path)

  @branches[path] = branch
  @totals.get_or_insert(parent_of(path), 0) += branch.weight
}

fn read_setting<T>(row: Row, column: Str, cell: Str, range: Str, of: fn(Hundredths) -> T?) -> T? {
  if cell.is_empty() { return none }
  if Hundredths.read(cell) is some(number) and of(number) is some(setting) { return setting }
  fail row.problem("the {column} \"{cell}\" isn't a number from {range}, with up to two decimals")
}

// This lets 0.3333333 stand for a third.
const weight_tolerance = one / 1_000_000

fn Draft.checked(self, source: Str, usual: Scatter) -> Tree {
  for path, branch in @branches {
    parent = parent_of(path)
    if not @has(parent) {
      fail Problem { line: branch.line, message: "{source} has no branch called {parent}" }
    }

    total = @total_under(parent)
    if (total - one).abs() > weight_tolerance {
      sum = to_float(total).round_to(9)
      message = "the weights of {path} and its rivals in {source} add up to {sum}, and not to 1"
      fail Problem { line: branch.line, message }
    }
  }

  Tree { draft: self, usual }
}

fn Draft.total_under(self, parent: Str) -> Int {
  @totals.get(parent) else panic("every parent has a total")
}

fn Draft.has(self, path: Str) -> Bool { path.is_empty() or @branches.has(path) }

pub fn Tree.has(self, path: Str) -> Bool { @draft.has(path) }

// The weight that a branch counts as having, if `assumed` is true.
spec fn weight_assuming(assumed: Text, path: Text, written: Fraction) -> Fraction {
  if is_on_path(path, assumed) { return one }
  if any rival: Text { are_rivals(path, rival) and is_on_path(rival, assumed) } { return 0 }
  written
}

// Whether this has the branches and settings of `written`, with the weights that `assumed` gives.
pub spec fn Tree.is_assuming(self, written: Tree, assumed: Text) -> Bool {
  @usual == written.usual
    and (every path, _ in @draft.branches { written.draft.branches.has(path) })
    and every path, branch in written.draft.branches {
      @draft.branches.get(path)
        == Branch { ..branch, weight: weight_assuming(assumed, path, branch.weight) }
    }
}

// Returns the tree as it would be if the branch `assumed` were true.
pub fn Tree.assuming(self, assumed: Str) -> Tree {
  require @has(assumed)
  claim result.is_assuming(self, assumed)

  above = Set.of(branches_above(assumed))
  var draft = Draft {}
  for path, branch in @draft.branches {
    invariant every other: Text {
      draft.branches.has(other) == (@draft.branches.has(other) and not _rest.has(other))
    }

    invariant every other, written in @draft.branches {
      _rest.has(other)
        or draft.branches.get(other)
          == Branch { ..written, weight: weight_assuming(assumed, other, written.weight) }
    }

    weight: Fraction = if path == assumed or above.has(path) {
      one
    } else if above.has(parent_of(path)) {
      0
    } else {
      branch.weight
    }

    proof rival_is_on_path(assumed, path)
    draft.insert(path, Branch { ..branch, weight })
  }

  Tree { draft, usual: @usual }
}

// The product of the branches' weights.
spec fn Draft.weight_product(self, paths: [Text]) -> Int {
  claim result >= 0

  last = paths.last() else return 1
  @weight_product(paths[..paths.size - 1])
    * if @branches.get(last) is some(branch) { branch.weight } else { 1 }
}

// The product, over the branches, of the weight that each has together with its rivals.
spec fn Draft.total_product(self, paths: [Text]) -> Int {
  last = paths.last() else return 1
  @total_product(paths[..paths.size - 1])
    * if @branches.has(last) { weight_under(@branches, parent_of(last)) } else { 1 }
}

// Whether `weight` is `above / below`, or is over it by no more than `error` parts.
spec fn is_rounded_up(weight: Int, above: Int, below: Int, error: Int) -> Bool {
  below > 0
    and (weight - error) * below <= above * one <= weight * below
    and (weight == 0) == (above == 0)
}

// Whether `weight` is the product of the branches' shares. Rounding may add two parts for each.
spec fn Draft.is_product(self, weight: Int, paths: [Text]) -> Bool {
  is_rounded_up(weight, @weight_product(paths), @total_product(paths), 2 * paths.size)
}

// Whether the lineage has just the branches on the leaf's path, once each.
pub spec fn Leaf.has_own_lineage(self) -> Bool {
  every branch: Text { @lineage.count_of(branch) == Int(is_on_path(branch, @path)) }
}

// The branches that have none below them.
spec fn Tree.leaf_paths(self) -> [Text] {
  @draft.branches.entry_list()
    .map(each => each.key)
    .filter(path => not has_children(@draft.branches, path))
}

// A branch's settings are its own, and where it has none, its parent's.
spec fn Tree.settings_at(self, path: Str) -> Scatter {
  decreases path.size

  branch = @draft.branches.get(path) else return @usual
  above = @settings_at(parent_of(path))
  Scatter {
    kappa: branch.kappa else above.kappa,
    truncation: branch.truncation else above.truncation,
  }
}

// Whether these are the tree's leaves, each with the weight and the settings of its own path.
pub spec fn Tree.has_leaves(self, leaves: [Leaf]) -> Bool {
  leaves.map(leaf => leaf.path) == @leaf_paths() and every leaf in leaves {
    leaf.has_own_lineage()
      and @draft.is_product(leaf.weight, leaf.lineage)
      and leaf.scatter == @settings_at(leaf.path)
  }
}

// No rival outlives an assumption: each leaf that still has any weight is on or below that branch.
pub proof fn only_assumed_leaves_count(tree: Tree, written: Tree, assumed: Text, leaves: [Leaf]) {
  require written.has(assumed), tree.is_assuming(written, assumed), tree.has_leaves(leaves)
  claim every leaf in leaves { leaf.weight == 0 or is_on_path(assumed, leaf.path) }

  prove every leaf in leaves { leaf.weight == 0 or is_on_path(assumed, leaf.path) } by {
    prove tree.leaf_paths().has(leaf.path)
    if not is_on_path(assumed, leaf.path) {
      leaf_is_above_nothing(tree, leaf.path, assumed)
      path_leaves_at_a_rival(tree, written, assumed, leaf.path)
      zero_weight_spreads(tree.draft, leaf.lineage)
    }
  }
}

pub fn Tree.leaves(self) -> List<Leaf> {
  claim @has_leaves(result)

  @draft.branches.keys().filter(path => not @draft.totals.has(path)).map(path => @leaf(path))
}

fn Tree.leaf(self, path: Str) -> Leaf {
  require @has(path)
  claim result.path == path and result.has_own_lineage()
  claim @draft.is_product(result.weight, result.lineage)
  claim result.scatter == @settings_at(path)

  var leaf = Leaf { path, lineage: [path], weight: one, scatter: @nearest_settings(path) }
  var at = path
  while @draft.branches.get(at) is some(branch) {
    spec done = leaf.lineage[..leaf.lineage.size - 1]

    invariant leaf.path == path and @draft.has(at) and leaf.lineage.last() == at
    invariant @draft.is_product(leaf.weight, done)
    invariant every other: Text {
      done.count_of(other) + Int(is_on_path(other, at)) == Int(is_on_path(other, path))
    }

    proof product_extends(@draft, leaf.weight, done, at)
    at = parent_of(at)
    leaf.lineage.push(at)
    leaf.weight = multiply(leaf.weight, units.share(branch.weight, @draft.total_under(at)))
  }

  leaf
}

// Takes each setting from the first branch that gives one, on the way from `path` up to the root.
fn Tree.nearest_settings(self, path: Str) -> Scatter {
  claim result == @settings_at(path)

  var kappa: Kappa? = none, truncation: Truncation? = none, at = path
  while @draft.branches.get(at) is some(branch) {
    invariant (kappa else @settings_at(at).kappa) == @settings_at(path).kappa
    invariant (truncation else @settings_at(at).truncation) == @settings_at(path).truncation

    kappa = kappa else branch.kappa
    truncation = truncation else branch.truncation
    at = parent_of(at)
  }

  Scatter { kappa: kappa else @usual.kappa, truncation: truncation else @usual.truncation }
}
