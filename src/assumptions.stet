// The branches that --assume takes to be true.
import unicode
import ./tree { Tree, branches_above }

// `given` is the value as it was typed, for messages.
pub data Assumption { given: Text, source: Text, path: Text }

// A value of --assume can't be used.
pub data BadAssumption { given: Text, reason: Text }

// Returns each branch that's named, once, in the order first given.
pub fn read(values: [Text]) -> List<Assumption> {
  var assumed = List<Assumption>(), seen = Set<(Text, Text)>()
  for given in values {
    (source, some(branch)) = given.cut(':')
      else fail BadAssumption { given, reason: "it needs a colon between a source and a branch" }
    each = Assumption { given, source: unicode.trim(source), path: tree.path_of(branch) }
    if seen.add((each.source, each.path)) { assumed.push(each) }
  }

  assumed
}

// Returns the trees as they would be if all these branches were true.
pub fn apply(assumed: [Assumption], trees: Map<Text, Tree>) -> Map<Text, Tree> {
  var changed = copy trees
  for source, each in deepest_by_source(assumed, trees) {
    changed[source] = trees[source].assuming(each.path)
  }

  changed
}

// Branches can only be true together if they're on one path, and then the deepest implies the rest.
fn deepest_by_source(assumed: [Assumption], trees: Map<Text, Tree>) -> Map<Text, Assumption> {
  var deepest = Map<Text, Assumption>()
  for each in assumed {
    each.check_names(trees)
    if deepest.get(each.source) is some(other) and not each.implies(other) {
      if other.implies(each) { continue }
      fail each.refusal("it can't be true together with \"{other.given}\"")
    }

    deepest[each.source] = each
  }

  deepest
}

fn Assumption.check_names(self, trees: Map<Text, Tree>) {
  source_tree = trees.get(@source) else fail @refusal("the tree has no source \"{@source}\"")
  if @path.is_empty() or not source_tree.has(@path) {
    fail @refusal("{@source} has no branch called \"{@path}\"")
  }
}

// Whether `other`, of the same source, is this branch or one above it.
fn Assumption.implies(self, other: Assumption) -> Bool {
  @path == other.path or branches_above(@path).has(other.path)
}

fn Assumption.refusal(self, reason: Str) -> BadAssumption {
  BadAssumption { given: @given, reason }
}
