// Lemmas for the claims in tree.stet.
part of tree

proof fn product_extends(draft: Draft, weight: Fraction, done: [Text], path: Text) {
  require draft.is_product(weight, done), draft.branches.has(path)

  spec part = draft.branches[path].weight
  spec whole = weight_under(draft.branches, parent_of(path))
  claim if 0 < whole and part <= whole {
    draft.is_product((weight * (part * one).ceil_div(whole)).ceil_div(one), done + [path])
  }

  if 0 < whole and part <= whole {
    product_is_rounded_up(
      weight,
      draft.weight_product(done),
      draft.total_product(done),
      2 * done.size,
      part,
      whole,
    )
  }
}

// Each step along a path rounds up twice, by less than one part each time.
proof fn product_is_rounded_up(
  weight: Int,
  above: Int,
  below: Int,
  error: Int,
  part: Int,
  whole: Int,
) {
  require is_rounded_up(weight, above, below, error), 0 <= weight <= one, above >= 0, error >= 0
  require 0 <= part <= whole, whole > 0

  spec share = (part * one).ceil_div(whole)
  spec next = (weight * share).ceil_div(one)
  claim is_rounded_up(next, above * part, below * whole, error + 2)

  step_is_rounded_up(weight, part, whole, share, next)
}

proof fn step_is_rounded_up(weight: Int, part: Int, whole: Int, share: Int, next: Int) {
  require 0 <= weight <= one, whole > 0
  require (share - 1) * whole <= part * one <= share * whole
  require (next - 1) * one <= weight * share <= next * one
  claim (next - 2) * whole <= weight * part <= next * whole

  prove weight * (part * one) <= weight * (share * whole)
}

// A branch that's off the way to `end` has a rival on it, just if their parent is above `end`.
proof fn rival_is_on_path(end: Text, path: Text) {
  require not path.is_empty()
  claim if not is_on_path(path, end) {
    (any rival: Text { are_rivals(path, rival) and is_on_path(rival, end) })
      == (parent_of(path) != end and is_on_path(parent_of(path), end))
  }

  decreases end.size

  if not end.is_empty() { rival_is_on_path(parent_of(end), path) }
}

proof fn leaf_is_above_nothing(tree: Tree, leaf: Text, path: Text) {
  require not leaf.is_empty(), not has_children(tree.draft.branches, leaf), tree.has(path)
  claim leaf == path or not is_on_path(leaf, path)

  decreases path.size

  if not path.is_empty() { leaf_is_above_nothing(tree, leaf, parent_of(path)) }
}

// A branch that's neither above nor below the assumed one is on or below one with no weight.
proof fn path_leaves_at_a_rival(tree: Tree, written: Tree, assumed: Text, path: Text) {
  require tree.is_assuming(written, assumed), tree.has(path)
  require not is_on_path(path, assumed), not is_on_path(assumed, path)
  claim any above, branch in tree.draft.branches { is_on_path(above, path) and branch.weight == 0 }

  decreases path.size

  if is_on_path(parent_of(path), assumed) {
    rival_is_on_path(assumed, path)
  } else {
    path_leaves_at_a_rival(tree, written, assumed, parent_of(path))
  }
}

proof fn zero_weight_spreads(draft: Draft, paths: [Text]) {
  claim every path, branch in draft.branches {
    if paths.has(path) and branch.weight == 0 { draft.weight_product(paths) == 0 }
  }

  if paths.size > 0 { zero_weight_spreads(draft, paths[..paths.size - 1]) }
}
