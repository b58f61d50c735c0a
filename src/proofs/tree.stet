// Lemmas for the claims in tree.stet.
part of tree

proof fn product_extends(draft: Draft, weight: Fraction, done: [Text], path: Text) {
  require draft.is_product(weight, done), draft.branches.has(path)

  spec part = draft.branches[path].weight
  spec whole = weight_under(draft.branches, parent_of(path))
  claim if 0 < whole and part <= whole {
    draft.is_product((weight * (part * one).ceil_div(whole)).ceil_div(one), done + [path])
  }

  if 0 < whole and part <= whole {
    product_is_rounded_up(
      weight,
      draft.weight_product(done),
      draft.total_product(done),
      2 * done.size,
      part,
      whole,
    )
  }
}

// Each step along a path rounds up twice, by less than one part each time.
proof fn product_is_rounded_up(
  weight: Int,
  above: Int,
  below: Int,
  error: Int,
  part: Int,
  whole: Int,
) {
  require is_rounded_up(weight, above, below, error), 0 <= weight <= one, above >= 0, error >= 0
  require 0 <= part <= whole, whole > 0

  spec share = (part * one).ceil_div(whole)
  spec next = (weight * share).ceil_div(one)
  claim is_rounded_up(next, above * part, below * whole, error + 2)

  step_is_rounded_up(weight, part, whole, share, next)
}

proof fn step_is_rounded_up(weight: Int, part: Int, whole: Int, share: Int, next: Int) {
  require 0 <= weight <= one, whole > 0
  require (share - 1) * whole <= part * one <= share * whole
  require (next - 1) * one <= weight * share <= next * one
  claim (next - 2) * whole <= weight * part <= next * whole

  prove weight * (part * one) <= weight * (share * whole)
}
