// How high the water rises at a town, if it may be above every height, and the search for the level
// that's reached at a given rate.
import ./units { Height, Rate, max_height }

// The level of a wave that exceeds every height.
pub const unbounded = max_height + 1

// A height, or `unbounded`.
pub type Level = Int where 0 <= it <= unbounded

// Scatter can lift even a lower bound above every height, and then it stops at the highest.
pub fn lower_bound(level: Level) -> Height { min(level, max_height) }

// Whether each scenario's level in `less` is at most its level in `more`.
pub spec fn is_no_higher(less: [Level], more: [Level]) -> Bool {
  less.size == more.size and every at in 0..less.size { less[at] <= more[at] }
}

// Returns the greatest level that's reached at `rate` or more often, on a curve that never rises.
pub fn level_at(rate: Rate, above: pure fn(Height) -> Rate) -> Level {
  claim result == 0 or above(result - 1) >= rate
  claim result == unbounded or above(result) < rate

  var low: Level = 0, high: Level = unbounded
  while low < high {
    middle = (low + high) / 2
    if above(middle) >= rate { low = middle + 1 } else { high = middle }
  }

  low
}
