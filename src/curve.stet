// The hazard curve of one alternative at one town: its yearly rate of exceeding each height.
//
// There are two routes to that rate, which give the same answer at different costs:
// - `rate_from_sums` is for all of a source's alternatives at once. `Batches.all_sums` first adds
//   up each branch's scattered waves, so rows that 900 rivals share are added once, not 900 times.
// - `rate_directly` is for a source with no rivals, in a combination. It has nothing to share, so
//   it skips `all_sums`. That saves a fifth of the work in a study with 3,000 such sources.
import ./exceedance { error_only_moves_rates, exact_rate, rate_above }
import ./level { Level }
import ./scattered { Batches, Scattered }
import ./source { Alternative, Source, gather, terms_in }
import ./steps { Steps }
import ./units { Height, Rate, max_height }

pub type Curve = exact(Steps) | scattered(Scattered)

// Returns the curve of one of the source's alternatives.
pub fn Curve.new(
  source: Source,
  alternative: Alternative,
  levels: [Level],
  batches: Batches,
) -> Curve {
  proved require batches.are_for(source, levels) and source.alternatives.has(alternative)
  claim result.is_among(batches)
  claim every height in 0..=max_height {
    result.rate(height) == rate_above(
      terms_in(source.branch_terms, alternative.branches),
      levels,
      alternative.scatter,
      height,
    )
  }

  if not alternative.scatter.is_exact() {
    return :scattered(Scattered(source, alternative, levels, batches))
  }

  terms = gather(source.branch_terms, alternative.branches)
  prove every height in 0..=max_height {
    rate_above(terms, levels, alternative.scatter, height) == exact_rate(terms, levels, height)
  } by {
    error_only_moves_rates(terms, levels, alternative.scatter, height)
  }

  :exact(Steps(terms, levels))
}

pub spec fn Curve.rate(self, height: Height) -> Int {
  opaque

  claim result >= 0

  match self {
    :exact(steps) => steps.rate_at(height)
    :scattered(waves) => waves.rate(height)
  }
}

pub spec fn Curve.is_among(self, batches: Batches) -> Bool {
  :scattered(waves) = self else return true
  waves.is_among(batches)
}

pub spec fn Curve.has_sums(self, sums: [i128], height: Height) -> Bool {
  :scattered(waves) = self else return true
  waves.has_sums(sums, height)
}

// `sums` is what `Batches.all_sums` gives at the same height.
pub fn Curve.rate_from_sums(self, sums: [i128], height: Height) -> Rate {
  proved require @has_sums(sums, height)
  claim result == @rate(height)

  match self {
    :exact(steps) => steps.rate_at(height)
    :scattered(waves) => waves.rate_from_sums(sums, height)
  }
}

pub fn Curve.rate_directly(self, height: Height) -> Rate {
  claim result == @rate(height)

  match self {
    :exact(steps) => steps.rate_at(height)
    :scattered(waves) => waves.rate_directly(height)
  }
}
