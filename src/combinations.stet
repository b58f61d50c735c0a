// The ways that the world could be, each of which takes one alternative from every source.
import random
import ./hazard { Source, Weight }
import ./units { multiply, one, share }

// `picks` has the position of the chosen alternative for each source.
pub data Combination { weight: Weight, picks: List<Size> }

pub data Combinations { list: List<Combination>, is_sample: Bool }

pub type SampleSize = Int where 1 <= it <= 1_000_000

// The seed is fixed, so that a study always gives the same results.
const seed = 869

// Returns every combination if there are at most `limit`, and otherwise a sample of that many.
pub fn choose(sources: [Source], limit: SampleSize) -> Combinations {
  var count = 1
  for source in sources {
    count *= source.alternatives.size
    if count > limit {
      return Combinations { list: sample(sources, limit), is_sample: true }
    }
  }

  Combinations { list: every_combination(sources), is_sample: false }
}

fn every_combination(sources: [Source]) -> List<Combination> {
  var partial: List<Combination> = [Combination { weight: one, picks: [] }]
  for source in sources {
    total = source.total_weight()
    var longer = List<Combination>()
    for start in partial {
      for pick, alternative in source.alternatives {
        weight = multiply(start.weight, share(alternative.weight, total))
        longer.push(Combination { weight, picks: start.picks + [pick] })
      }
    }

    partial = longer
  }

  partial
}

// Draws a Latin hypercube, in which each alternative appears as often as its weight says.
fn sample(sources: [Source], size: SampleSize) -> List<Combination> {
  var rng = random.new(seed)
  var drawn = List.filled(size, Combination { weight: 1, picks: [] })
  for source in sources {
    var picks = picks_by_weight(source, size)
    rng.shuffle(edit picks)
    for at, pick in picks { drawn[at].picks.push(pick) }
  }

  drawn
}

// Shares out `size` picks among the source's alternatives, in order.
fn picks_by_weight(source: Source, size: SampleSize) -> List<Size> {
  total = source.total_weight()
  var picks = List<Size>(), so_far = 0
  for pick, alternative in source.alternatives {
    so_far += alternative.weight
    end = size.mul_div(so_far, total, :half_up) else panic("a share is at most the whole")
    picks.grow_to(end, pick)
  }

  picks
}
