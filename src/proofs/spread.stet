// Lemmas for the claims in spread.stet.
part of spread

spec fn are_below(a: [Outcome], b: [Outcome]) -> Bool {
  a.size == b.size
    and every at in 0..a.size { a[at].weight == b[at].weight and a[at].value <= b[at].value }
}

proof fn weights_are_ordered(a: [Outcome], x: Int, b: [Outcome], y: Int) {
  require are_below(a, b)
  claim a.sum(outcome => outcome.weight) == b.sum(outcome => outcome.weight)
  claim if y <= x { weight_up_to(b, y) <= weight_up_to(a, x) }

  if a.size > 0 { weights_are_ordered(a[..a.size - 1], x, b[..b.size - 1], y) }
}

proof fn percentiles_are_ordered(a: [Outcome], b: [Outcome], percent: Percent, x: Int, y: Int) {
  about is_percentile(a, percent, x), is_percentile(b, percent, y)

  require are_below(a, b), is_percentile(a, percent, x), is_percentile(b, percent, y)

  claim x <= y

  weights_are_ordered(a, x - 1, b, y)
}
