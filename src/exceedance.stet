// Defines the yearly rate at which some terms exceed a height. The claims on curves are in these
// words, and curve.stet has the quick ways to work the rate out.
part proofs/exceedance

import ./level { Level, is_no_higher, unbounded }
import ./scatter { Scatter }
import ./source { Term }
import ./units { Height }

// The yearly rate of the scenarios whose water rises above `height`. `levels` has each scenario's.
pub spec fn exact_rate(terms: [Term], levels: [Level], height: Int) -> Int {
  terms.sum(term => if (levels.get(term.scenario) else 0) > height { term.rate } else { 0 })
}

// Returns the part of a scenario's rate that exceeds `height`, out of `scatter.whole()`. A level
// that's unbounded isn't scattered, so all of its rate does.
pub fn part_above(scatter: Scatter, level: Level, height: Height) -> Int {
  claim never panics
  claim 0 <= result <= scatter.whole()

  if level == unbounded { scatter.whole() } else { scatter.part(level, height) }
}

pub spec fn rates_in_parts(
  terms: [Term],
  levels: [Level],
  scatter: Scatter,
  height: Height,
) -> Int {
  terms.sum(term => term.rate * part_above(scatter, levels.get(term.scenario) else 0, height))
}

pub spec fn rounded_up(scatter: Scatter, in_parts: Int) -> Int {
  in_parts.ceil_div(scatter.whole())
}

// The yearly rate of exceeding `height`, rounded up, if real waves scatter about `levels`.
pub spec fn rate_above(terms: [Term], levels: [Level], scatter: Scatter, height: Height) -> Int {
  opaque

  rounded_up(scatter, rates_in_parts(terms, levels, scatter, height))
}

// More water, or a lower height, never gives a lower rate.
pub proof fn rate_is_ordered(
  terms: [Term],
  scatter: Scatter,
  less: [Level],
  high: Height,
  more: [Level],
  low: Height,
) {
  require is_no_higher(less, more), low <= high
  claim 0 <= rate_above(terms, less, scatter, high) <= rate_above(terms, more, scatter, low)

  parts_are_ordered(terms, scatter, less, high, more, low)
}

// The error only moves a scenario's rate among heights, and with a kappa of 1 it moves none.
pub proof fn error_only_moves_rates(
  terms: [Term],
  levels: [Level],
  scatter: Scatter,
  height: Height,
) {
  claim rate_above(terms, levels, scatter, height) <= terms.sum(term => term.rate)
  claim if height == 0 or scatter.kappa == 1 {
    rate_above(terms, levels, scatter, height) == exact_rate(terms, levels, height)
  }

  parts_are_within_rates(terms, levels, scatter, height)
}
