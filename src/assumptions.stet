// The branches that --assume takes to be true.
import unicode
import ./catalog { Catalog, ScenarioRow }
import ./tree { Tree, branches_above, is_on_path }

// `given` is the value as it was typed, for messages.
pub data Assumption { given: Text, source: Text, path: Text }

// A value of --assume can't be used.
pub data BadAssumption { given: Text, reason: Text }

spec fn Assumption.is_in(self, trees: Map<Text, Tree>) -> Bool {
  not @path.is_empty() and trees.get(@source) is some(source_tree) and source_tree.has(@path)
}

// Returns each branch that's named, once, in the order first given.
pub fn read(values: [Text]) -> List<Assumption> {
  var assumed = List<Assumption>(), seen = Set<(Text, Text)>()
  for given in values {
    (source, some(branch)) = given.cut(':')
      else fail BadAssumption { given, reason: "it needs a colon between a source and a branch" }
    each = Assumption { given, source: unicode.trim(source), path: tree.path_of(branch) }
    if seen.add((each.source, each.path)) { assumed.push(each) }
  }

  assumed
}

// Returns the trees as they would be if all these branches were true.
pub fn apply(assumed: [Assumption], trees: Map<Text, Tree>) -> Map<Text, Tree> {
  // Every use counts: it names a branch, and its source's tree assumes that one or one below it.
  claim if succeeds {
    every each in assumed {
      each.is_in(trees) and result.has(each.source) and any below in assumed {
        below.source == each.source
          and is_on_path(each.path, below.path)
          and result[each.source].is_assuming(trees[each.source], below.path)
      }
    }
  }

  // The other sources' trees are left alone.
  claim if succeeds {
    result.keys() == trees.keys() and every source, written in trees {
      assumed.any(each => each.source == source) or identical(result[source], written)
    }
  }

  var changed = copy trees
  deepest = deepest_by_source(assumed, trees)
  for source, each in deepest {
    invariant every name, written in trees {
      changed.has(name)
        and if deepest.get(name) is some(it) and not _rest.has(name) {
          changed[name].is_assuming(written, it.path)
        } else {
          identical(changed[name], written)
        }
    }

    changed[source] = trees[source].assuming(each.path)
  }

  changed
}

spec fn are_deepest(
  deepest: Map<Text, Assumption>,
  assumed: [Assumption],
  trees: Map<Text, Tree>,
) -> Bool {
  (every source, each in deepest { each.source == source and assumed.has(each) })
    and every each in assumed {
      each.is_in(trees) and deepest.get(each.source) is some(it) and is_on_path(each.path, it.path)
    }
}

// Branches can only be true together if they're on one path, and then the deepest implies the rest.
fn deepest_by_source(assumed: [Assumption], trees: Map<Text, Tree>) -> Map<Text, Assumption> {
  claim if succeeds { are_deepest(result, assumed, trees) }

  var deepest = Map<Text, Assumption>()
  for at, each in assumed {
    invariant are_deepest(deepest, assumed[..at], trees)

    each.check_names(trees)
    if deepest.get(each.source) is some(other) and not each.implies(other) {
      if other.implies(each) { continue }
      fail each.refusal("it can't be true together with \"{other.given}\"")
    }

    deepest[each.source] = each
  }

  deepest
}

fn Assumption.check_names(self, trees: Map<Text, Tree>) {
  source_tree = trees.get(@source) else fail @refusal("the tree has no source \"{@source}\"")
  if @path.is_empty() or not source_tree.has(@path) {
    fail @refusal("{@source} has no branch called \"{@path}\"")
  }
}

// Whether `other`, of the same source, is this branch or one above it.
fn Assumption.implies(self, other: Assumption) -> Bool {
  @path == other.path or branches_above(@path).has(other.path)
}

fn Assumption.refusal(self, reason: Str) -> BadAssumption {
  BadAssumption { given: @given, reason }
}

// Whatever is assumed, the same runs are expected, and a source that isn't named keeps its
// alternatives. So by `hazard.source_stands_alone`, it keeps its rate of exceeding each height.
pub proof fn other_sources_are_unchanged(
  assumed: [Assumption],
  trees: Map<Text, Tree>,
  rows: [ScenarioRow],
) {
  claim if Catalog(rows, trees) returns before
      and apply(assumed, trees) returns changed
      and Catalog(rows, changed) returns after {
    after.scenarios == before.scenarios and every at, source in before.sources {
      assumed.any(each => each.source == source.name) or after.sources.get(at) == source
    }
  }
}
