// The curve of heights that are exact, which falls by a step at each scenario's level.
import ./exceedance { exact_rate }
import ./level { Level, unbounded }
import ./source { Term }
import ./units { Height, Rate, max_height }

// `rates` has the rate of exceeding each centimeter. The last one holds for all greater heights.
pub type Steps { rates: List<Rate> } where rates.size > 0

pub fn Steps.new(terms: [Term], levels: [Level]) -> Steps {
  claim every height in 0..=max_height {
    result.rate_at(height) == exact_rate(terms, levels, height)
  }

  top = highest_bounded(terms, levels)

  // Put each rate at the greatest height that its scenario exceeds, and add them up from the top.
  var rates: List<Rate> = List.filled(top + 1, 0)
  for at, term in terms {
    invariant rates[top] == exact_rate(terms[..at], levels, top)
    invariant every h in 0..top {
      rates[h] == exact_rate(terms[..at], levels, h) - exact_rate(terms[..at], levels, h + 1)
    }

    level = levels[term.scenario]
    if level > 0 { rates[min(level - 1, top)] += term.rate }
  }

  for height in reverse 0..top {
    invariant every h in height..=top { rates[h] == exact_rate(terms, levels, h) }
    invariant every h in 0..height {
      rates[h] == exact_rate(terms, levels, h) - exact_rate(terms, levels, h + 1)
    }

    rates[height] += rates[height + 1]
  }

  Steps { rates }
}

fn highest_bounded(terms: [Term], levels: [Level]) -> Height {
  claim every term in terms {
    term.scenario < levels.size and not (result < levels[term.scenario] < unbounded)
  }

  var top: Height = 0
  for term in terms {
    level = levels[term.scenario]
    if top < level < unbounded { top = level }
  }

  top
}

// Returns the yearly rate of exceeding `height`.
pub fn Steps.rate_at(self, height: Height) -> Rate { @rates[min(height, @rates.size - 1)] }
