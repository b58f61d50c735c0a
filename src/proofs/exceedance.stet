// Lemmas for the claims in exceedance.stet.
part of exceedance

proof fn level_part_is_ordered(
  settings: Scatter,
  less: Level,
  high: Height,
  more: Level,
  low: Height,
) {
  require less <= more, low <= high
  claim part_above(settings, less, high) <= part_above(settings, more, low)

  if more < unbounded { scatter.part_is_ordered(settings, less, high, more, low) }
}

proof fn parts_are_ordered(
  terms: [Term],
  scatter: Scatter,
  less: [Level],
  high: Height,
  more: [Level],
  low: Height,
) {
  require is_no_higher(less, more), low <= high
  claim 0 <= rates_in_parts(terms, less, scatter, high) <= rates_in_parts(terms, more, scatter, low)

  if terms.last() is some(last) {
    parts_are_ordered(terms[..terms.size - 1], scatter, less, high, more, low)
    level_part_is_ordered(
      scatter,
      less.get(last.scenario) else 0,
      high,
      more.get(last.scenario) else 0,
      low,
    )
  }
}

proof fn parts_are_within_rates(terms: [Term], levels: [Level], scatter: Scatter, height: Height) {
  spec parts = rates_in_parts(terms, levels, scatter, height)
  claim parts <= terms.sum(term => term.rate) * scatter.whole()
  claim if height == 0 or scatter.is_exact() {
    parts == exact_rate(terms, levels, height) * scatter.whole()
  }

  if terms.last() is some(last) {
    parts_are_within_rates(terms[..terms.size - 1], levels, scatter, height)
    spec level = levels.get(last.scenario) else 0
    prove if height == 0 or scatter.is_exact() {
      part_above(scatter, level, height) == if level > height { scatter.whole() } else { 0 }
    }
  }
}
