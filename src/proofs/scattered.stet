// Lemmas for the claims in scattered.stet.
part of scattered

proof fn waves_match_terms(
  waves: [Wave],
  terms: [Term],
  levels: [Level],
  scatter: Scatter,
  height: Height,
) {
  require waves.size == terms.size
  require every at, term in terms {
    waves[at].rate == term.rate and waves[at].level == (levels.get(term.scenario) else 0)
  }

  claim waves_in_parts(waves, scatter, height) == rates_in_parts(terms, levels, scatter, height)

  if terms.size > 0 {
    waves_match_terms(waves[..waves.size - 1], terms[..terms.size - 1], levels, scatter, height)
  }
}

proof fn batches_match_terms(
  batches: [Batch],
  branch_terms: [List<Term>],
  own: [Size],
  levels: [Level],
  scatter: Scatter,
  height: Height,
) {
  require batches.size == own.size
  require every at, branch in own {
    batches[at].is_for(branch_terms.get(branch) else [], levels, scatter)
  }

  claim batches.sum(batch => batch.in_parts(height))
    == rates_in_parts(terms_in(branch_terms, own), levels, scatter, height)

  if own.last() is some(last) {
    spec rest = own[..own.size - 1]
    batches_match_terms(batches[..batches.size - 1], branch_terms, rest, levels, scatter, height)
    prove terms_in(branch_terms, own)
      == terms_in(branch_terms, rest) + (branch_terms.get(last) else [])
  }
}
