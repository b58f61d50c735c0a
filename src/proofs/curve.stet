// Lemmas for the claims in curve.stet.
part of curve

proof fn level_part_is_ordered(
  settings: Scatter,
  less: Level,
  high: Height,
  more: Level,
  low: Height,
) {
  require less <= more, low <= high
  claim part_above(settings, less, high) <= part_above(settings, more, low)

  if more < unbounded { scatter.part_is_ordered(settings, less, high, more, low) }
}

proof fn parts_are_ordered(
  terms: [Term],
  scatter: Scatter,
  less: [Level],
  high: Height,
  more: [Level],
  low: Height,
) {
  require is_no_higher(less, more), low <= high
  claim 0 <= rates_in_parts(terms, less, scatter, high) <= rates_in_parts(terms, more, scatter, low)

  if terms.last() is some(last) {
    parts_are_ordered(terms[..terms.size - 1], scatter, less, high, more, low)
    level_part_is_ordered(
      scatter,
      less.get(last.scenario) else 0,
      high,
      more.get(last.scenario) else 0,
      low,
    )
  }
}

proof fn parts_are_within_rates(terms: [Term], levels: [Level], scatter: Scatter, height: Height) {
  spec parts = rates_in_parts(terms, levels, scatter, height)
  claim parts <= terms.sum(term => term.rate) * scatter.whole()
  claim if height == 0 or scatter.is_exact() {
    parts == exact_rate(terms, levels, height) * scatter.whole()
  }

  if terms.last() is some(last) {
    parts_are_within_rates(terms[..terms.size - 1], levels, scatter, height)
    spec level = levels.get(last.scenario) else 0
    prove if height == 0 or scatter.is_exact() {
      part_above(scatter, level, height) == if level > height { scatter.whole() } else { 0 }
    }
  }
}

proof fn waves_match_terms(
  waves: [Wave],
  terms: [Term],
  levels: [Level],
  scatter: Scatter,
  height: Height,
) {
  require waves.size == terms.size
  require every at, term in terms {
    waves[at].rate == term.rate and waves[at].level == (levels.get(term.scenario) else 0)
  }

  claim waves_in_parts(waves, scatter, height) == rates_in_parts(terms, levels, scatter, height)

  if terms.size > 0 {
    waves_match_terms(waves[..waves.size - 1], terms[..terms.size - 1], levels, scatter, height)
  }
}

proof fn batches_match_terms(
  batches: [Batch],
  groups: [List<Term>],
  own: [Size],
  levels: [Level],
  scatter: Scatter,
  height: Height,
) {
  require batches.size == own.size
  require every at, group in own {
    batches[at].is_for(groups.get(group) else [], levels, scatter)
  }

  claim batches.sum(batch => batch.in_parts(height))
    == rates_in_parts(terms_in(groups, own), levels, scatter, height)

  if own.last() is some(last) {
    spec rest = own[..own.size - 1]
    batches_match_terms(batches[..batches.size - 1], groups, rest, levels, scatter, height)
    prove terms_in(groups, own) == terms_in(groups, rest) + (groups.get(last) else [])
  }
}
