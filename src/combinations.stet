// The ways that the world could be, each of which takes one alternative from every source.
import random
import ./source { Source, Weight, with_rivals }
import ./units { multiply, one, share }

// `picks` has the position of the chosen alternative for each of `source.with_rivals`.
// Percentiles rely on `weight` being rounded up, so the weights aren't scaled to add up to
// exactly 1.
pub data Combination { weight: Weight, picks: List<Size> }

pub data Combinations { list: List<Combination>, is_sample: Bool }

pub type SampleSize = Int where 1 <= it <= 1_000_000

// The seed is fixed, so that a study always gives the same results.
const seed = 869

// Returns every combination if there are at most `limit`, and otherwise a sample of that many.
pub fn choose(sources: [Source], limit: SampleSize) -> Combinations {
  var count = 1
  for source in sources {
    count *= source.alternatives.size
    if count > limit {
      return Combinations { list: sample(sources, limit), is_sample: true }
    }
  }

  Combinations { list: every_combination(sources), is_sample: false }
}

fn every_combination(sources: [Source]) -> List<Combination> {
  var partial: List<Combination> = [Combination { weight: one, picks: [] }]
  for at in with_rivals(sources) {
    var longer = List<Combination>()
    for start in partial {
      for pick, alternative in sources[at].alternatives {
        weight = multiply(start.weight, alternative.weight)
        longer.push(Combination { weight, picks: start.picks + [pick] })
      }
    }

    partial = longer
  }

  partial
}

// Draws a Latin hypercube, in which each alternative appears about as often as its weight says.
fn sample(sources: [Source], size: SampleSize) -> List<Combination> {
  var rng = random.new(seed)
  var drawn = List.filled(size, Combination { weight: share(1, size), picks: [] })
  var next: Size = 0
  for at in with_rivals(sources) {
    for skipped in sources[next..at] { skip_draws(skipped, size, edit rng) }
    next = at + 1

    var picks = picks_by_weight(sources[at], size, edit rng)
    rng.shuffle(edit picks)
    for place, pick in picks { drawn[place].picks.push(pick) }
  }

  drawn
}

// Uses up the numbers that picking and shuffling would. A source with no rivals has no need of
// them, but the later sources' picks, and so the results of existing studies, depend on it.
fn skip_draws(source: Source, size: SampleSize, edit rng: random.Rng) {
  total = source.total_weight()
  for _ in 0..size { _ = rng.below(total) }
  for left in reverse 2..=size { _ = rng.below(left) }
}

// Cuts the source's weight into `size` equal slices, and picks the alternative at a random place in
// each. A fixed place would land on the same branch of every subtree, and never on a light one.
fn picks_by_weight(source: Source, size: SampleSize, edit rng: random.Rng) -> List<Size> {
  total = source.total_weight()
  var picks = List<Size>(), pick: Size = 0, end: Int = source.alternatives[0].weight
  for slice in 0..size {
    place = (i128(slice) * total + rng.below(total)) / size
    while end <= place {
      pick += 1
      end += source.alternatives[pick].weight
    }

    picks.push(pick)
  }

  picks
}
