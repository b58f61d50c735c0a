// How real waves scatter about a simulated one: lognormally, and cut off on each side.
//
// Logarithms and the normal distribution are looked up in tables of whole numbers that never fall.
// In floats, rounding could make a part rise with the height.
part proofs/scatter

import ./units { Fraction, Height, max_height, one }

pub type Hundredths = Decimal(2)

// Aida's kappa, which is one standard deviation of the scatter, as a factor.
pub type Kappa = Hundredths where 1 <= it <= 3, "must be from 1 to 3"

// How many standard deviations the scatter reaches on each side.
pub type Truncation = Hundredths where 1 <= it <= 10, "must be from 1 to 10"

pub data Scatter { kappa: Kappa, truncation: Truncation }

// The settings that hold if none are given.
pub const exact = Scatter { kappa: 1, truncation: 3 }

pub fn Scatter.is_exact(self) -> Bool { @kappa == 1 }

// Distances from the simulated height count in parts of a standard deviation. The bell's table has
// an entry for each step, and interpolating between those misses a part by less than 2e-10.
const step_bits = 26
const step = 1 << step_bits
const deviation = 20_000 * step

// More than a distance's rounding error, so that a height at the very edge isn't taken as inside.
const margin = 10

const scale_bits = 50

type Log = Int where 0 <= it <= 12 * one
type Scale = Int where 0 <= it <= 1 << scale_bits

// The natural logarithm of each height. The entry for 0 is never used.
type Logs { of: List<Log> } where of.size == max_height + 1, of.is_sorted()

// For each kappa above 1, what turns a difference of logarithms into a distance.
type Scales { of: List<Scale> } where of.size == 200

// The chance that a normal variable is within each number of steps of its mean.
type Bell { within: List<Fraction> }
  where within.size == 10 * deviation / step + 1, within.is_sorted(), within[1] > 0

const logs = Logs {
  of: List.filled_by(max_height + 1, height => to_parts(F64(max(height, 1)).ln())),
}

const scales = Scales {
  of: List.filled_by(200, at => {
    log_kappa = (F64(at + 1) / 100.0).log1p()
    to_whole(F64(deviation) / F64(one) / log_kappa * F64(1 << scale_bits))
  }),
}

const bell = Bell {
  within: List.filled_by(10 * deviation / step + 1, steps => {
    deviations = F64(steps * step) / F64(deviation)
    to_parts((deviations / F64(2).sqrt()).erf())
  }),
}

fn to_whole(number: F64) -> Int { number.round().to_int() else panic("a table's entries fit") }

fn to_parts(number: F64) -> Int { to_whole(number * F64(one)) }

// Returns how far `height` is above `wave`.
fn distance(kappa: Kappa, wave: Height, height: Height) -> Int {
  require kappa > 1

  Int((i128(logs.of[height] - logs.of[wave]) * scales.of[kappa.units - 101]) >> scale_bits)
}

type Reach = Int where 0 <= it < 10 * deviation

fn Bell.chance_within(self, distance: Reach) -> Fraction {
  at = distance / step
  rise = @within[at + 1] - @within[at]
  @within[at] + Int((i128(rise) * (distance % step)) >> step_bits)
}

fn Bell.half(self, truncation: Truncation) -> Fraction {
  @within[truncation.units * (deviation / 100 / step)]
}

// Returns the part that's beyond `distance`, out of two halves.
fn Bell.beyond(self, truncation: Truncation, distance: Int) -> Int {
  half = @half(truncation)
  edge = truncation.units * (deviation / 100) - margin
  if distance >= edge { return 0 }
  if distance <= -edge { return 2 * half }
  if distance < 0 { return half + @chance_within(-distance) }

  // A wave that can exceed the height isn't rounded away, however far out in the tail that is.
  max(half - @chance_within(distance), 1)
}

// What `part` returns for all of a scenario's rate.
pub fn Scatter.whole(self) -> Int {
  claim never panics
  claim result > 0

  2 * bell.half(@truncation)
}

// Returns the part of a scenario's rate that exceeds `height`, if it was simulated to reach `wave`.
pub fn Scatter.part(self, wave: Height, height: Height) -> Int {
  claim never panics
  claim 0 <= result <= @whole()
  claim if @is_exact() or wave == 0 or height == 0 {
    result == if wave > height { @whole() } else { 0 }
  }

  if @is_exact() or wave == 0 or height == 0 {
    return if wave > height { @whole() } else { 0 }
  }

  bell.beyond(@truncation, distance(@kappa, wave, height))
}

// A higher wave, or a lower height, never gives a smaller part.
pub proof fn part_is_ordered(
  scatter: Scatter,
  less: Height,
  high: Height,
  more: Height,
  low: Height,
) {
  require less <= more, low <= high
  claim scatter.part(less, high) <= scatter.part(more, low)

  if not scatter.is_exact() {
    beyond_is_ordered(
      bell,
      scatter.truncation,
      distance(scatter.kappa, more, low),
      distance(scatter.kappa, less, high),
    )
  }
}
