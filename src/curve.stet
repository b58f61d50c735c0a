// The hazard curve of one set of scenarios that can all happen, at one town.
import ./units { Fraction, Height, Rate, max_height }

// The level of a wave that exceeds every height.
pub const unbounded = max_height + 1

// A height, or `unbounded`.
pub type Level = Int where 0 <= it <= unbounded

// A scenario, by its position in the study's list, and the yearly rate that it's assumed to have.
pub data Term { scenario: Size, rate: Fraction }

// The yearly rate of the scenarios whose water rises above `height`. `levels` has each scenario's.
pub spec fn rate_above(terms: [Term], levels: [Level], height: Int) -> Int {
  terms.sum(term => if (levels.get(term.scenario) else 0) > height { term.rate } else { 0 })
}

// `rates` has the rate of exceeding each centimeter. The last one holds for all greater heights.
pub type Curve { rates: List<Rate> } where rates.size > 0

pub fn Curve.new(terms: [Term], levels: [Level]) -> Curve {
  claim every height in 0..=max_height { result.above(height) == rate_above(terms, levels, height) }

  top = highest_bounded(terms, levels)

  // Put each rate at the greatest height that its scenario exceeds, and add them up from the top.
  var rates: List<Rate> = List.filled(top + 1, 0)
  for at, term in terms {
    invariant rates[top] == rate_above(terms[..at], levels, top)
    invariant every h in 0..top {
      rates[h] == rate_above(terms[..at], levels, h) - rate_above(terms[..at], levels, h + 1)
    }

    level = levels[term.scenario]
    if level > 0 { rates[min(level - 1, top)] += term.rate }
  }

  for height in reverse 0..top {
    invariant every h in height..=top { rates[h] == rate_above(terms, levels, h) }
    invariant every h in 0..height {
      rates[h] == rate_above(terms, levels, h) - rate_above(terms, levels, h + 1)
    }

    rates[height] += rates[height + 1]
  }

  Curve { rates }
}

fn highest_bounded(terms: [Term], levels: [Level]) -> Height {
  claim every term in terms {
    term.scenario < levels.size and not (result < levels[term.scenario] < unbounded)
  }

  var top: Height = 0
  for term in terms {
    level = levels[term.scenario]
    if top < level < unbounded { top = level }
  }

  top
}

// Returns the yearly rate of exceeding `height`.
pub fn Curve.above(self, height: Height) -> Rate { @rates[min(height, @rates.size - 1)] }

// Returns the greatest level that's reached at `rate` or more often, on a curve that never rises.
pub fn level_at(rate: Rate, above: pure fn(Height) -> Rate) -> Level {
  claim result == 0 or above(result - 1) >= rate
  claim result == unbounded or above(result) < rate

  var low: Level = 0, high: Level = unbounded
  while low < high {
    middle = (low + high) / 2
    if above(middle) >= rate { low = middle + 1 } else { high = middle }
  }

  low
}

// More water, or a lower height, never gives a lower rate.
pub proof fn rate_is_ordered(terms: [Term], less: [Level], high: Int, more: [Level], low: Int) {
  require is_no_higher(less, more), low <= high
  claim 0 <= rate_above(terms, less, high) <= rate_above(terms, more, low)
}

// Whether each scenario's level in `less` is at most its level in `more`.
pub spec fn is_no_higher(less: [Level], more: [Level]) -> Bool {
  less.size == more.size and every at in 0..less.size { less[at] <= more[at] }
}
