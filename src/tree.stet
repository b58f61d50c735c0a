// Reads tree.csv, which has each source's weighted tree of assumptions.
//
// A branch is named by its path, as in whole/frequent. The root's path is empty. The branches under
// one parent are rivals, and each leaf is one of the source's alternatives.
import unicode
import ./sheet { Problem, Row }
import ./units { Fraction, multiply, one, read_fraction, to_float }

data Branch { line: Size, weight: Fraction }

pub type Tree {
  branches: Map<Text, Branch> = Map(),
  totals: Map<Text, Int> = Map(),  // the sum of the weights under each parent
}

// `lineage` has the paths from the leaf up to the root, and `weight` is the product along them.
pub data Leaf { path: Text, lineage: List<Text>, weight: Fraction }

// Returns each source's tree, in the order of the file.
pub fn read_trees(bytes: [u8]) -> Map<Text, Tree> {
  var trees = Map<Text, Tree>()
  sheet.each_row(bytes, ["source", "branch", "weight"], row => {
    [source, branch, weight] = row.cells else panic("a row has a cell for each column")
    if source.is_empty() { fail row.problem("the source has no name") }
    trees.get_or_insert(source, Tree {}).add(row, path_of(branch), weight)
  })

  if trees.is_empty() { fail Problem { line: none, message: "it has no sources" } }
  for source, tree in trees { tree.check(source) }
  trees
}

// Returns the path that a cell names, without the spaces around its slashes.
pub fn path_of(cell: Str) -> Text { cell.split('/').map(name => unicode.trim(name)).join("/") }

fn parent_of(path: Str) -> Str {
  (parent, last) = path.cut_last('/')
  if last is none { "" } else { parent }
}

fn Tree.add(edit self, row: Row, path: Str, weight_cell: Str) {
  if path.split('/').any(name => name.is_empty()) { fail row.problem("the branch has no name") }
  if @branches.get(path) is some(earlier) {
    fail row.problem("the branch {path} is already on line {earlier.line}")
  }

  weight = read_fraction(weight_cell)
    else fail row.problem("the weight \"{weight_cell}\" isn't a number from 0 to 1")
  @branches[path] = Branch { line: row.line, weight }
  @totals.get_or_insert(parent_of(path), 0) += weight
}

// This lets 0.3333333 stand for a third.
const weight_tolerance = one / 1_000_000

fn Tree.check(self, source: Str) {
  for path, branch in @branches {
    parent = parent_of(path)
    if not @has(parent) {
      fail Problem { line: branch.line, message: "{source} has no branch called {parent}" }
    }

    total = @total_under(parent)
    if (total - one).abs() > weight_tolerance {
      sum = to_float(total).round_to(9)
      message = "the weights of {path} and its rivals in {source} add up to {sum}, and not to 1"
      fail Problem { line: branch.line, message }
    }
  }
}

fn Tree.total_under(self, parent: Str) -> Int {
  @totals.get(parent) else panic("every parent has a total")
}

pub fn Tree.has(self, path: Str) -> Bool { path.is_empty() or @branches.has(path) }

pub fn Tree.leaves(self) -> List<Leaf> {
  @branches.keys().filter(path => not @totals.has(path)).map(path => @leaf(path))
}

fn Tree.leaf(self, path: Str) -> Leaf {
  var leaf = Leaf { path, lineage: [path], weight: one }, at = path
  while @branches.get(at) is some(branch) {
    at = parent_of(at)
    leaf.lineage.push(at)
    leaf.weight = multiply(leaf.weight, units.share(branch.weight, @total_under(at)))
  }

  leaf
}
