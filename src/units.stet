// Heights, rates and weights, and how they're read from text.
//
// All three are whole numbers of a small unit, so that sums are exact and don't depend on their
// order. Reading rounds up, so nothing above zero becomes zero.
import printf

// The highest run-up on record is 524 m, so anything above 600 m is a simulator's mark for no data.
pub const max_height = 60_000

// A height in centimeters.
pub type Height = Int where 0 <= it <= max_height

// Rates and weights count in parts of this.
pub const one = 1_000_000_000_000_000

// A scenario's yearly rate or a branch's weight, from 0 to 1.
pub type Fraction = Int where 0 <= it <= one

// A yearly rate, which may be the sum of many scenarios'.
pub type Rate = Int where it >= 0

// The mean number of years between two events.
pub type ReturnPeriod = Int where it >= 1

pub type Meters = Decimal(2)
type Fine = Decimal(15)

// The number on either side of a ratio such as 1/500.
type RatioSide = Decimal(6)

// Reads a height in meters, such as 3.25 or 0.325E+01. The numbers in `no_data` aren't heights.
pub fn read_height(text: Str, no_data: [F64]) -> Height? {
  number = try text.to_float()
  if no_data.any(mark => mark == number) { return none }
  meters = try Meters.from_float(number, :up)
  Height.of(meters.units)
}

// Reads a number from 0 to 1, such as 0.002, 2e-3 or 1/500.
pub fn read_fraction(text: Str) -> Fraction? {
  value = match text.cut('/') {
    (above, some(below)) => {
      numerator = try RatioSide.read(above.trim())
      denominator = try RatioSide.read(below.trim())
      try Fine.from_ratio(numerator.units, denominator.units, :up)
    }
    (_, none) => try Fine.from_float(try text.to_float(), :up)
  }

  Fraction.of(value.units)
}

// Returns `a` times `b`, rounded up.
pub fn multiply(a: Fraction, b: Fraction) -> Fraction {
  claim result == (a * b).ceil_div(one)

  Int((i128(a) * b + (one - 1)) / one)
}

// Returns the fraction of `whole` that `part` is, rounded up.
pub fn share(part: Int, whole: Int) -> Fraction {
  require 0 <= part <= whole, whole > 0
  claim result == (part * one).ceil_div(whole)

  Int((i128(part) * one + (whole - 1)) / whole)
}

pub fn to_float(parts: Int) -> F64 { F64(parts) / F64(one) }

// Returns the chance of at least one event in a year, if events are independent of each other.
pub fn yearly_chance(rate: Rate) -> F64 { -(-to_float(rate)).expm1() }

pub fn meters_text(height: Height) -> Text { Meters.units(height).text() }

// Writes a rate or a chance as the CSV results do, to six digits.
pub fn scientific(number: F64) -> Text { printf.format_double(number, 'e', 5) }

pub fn rate_text(rate: Rate) -> Text { scientific(to_float(rate)) }

// Returns the rate that `rate_text` shows. It's read back, so that both round a half the same way.
pub fn as_printed(rate: Rate) -> Rate {
  printed = rate_text(rate).to_float() else panic("a rate is printed as a number")
  (Fine.from_float(printed, :up) else panic("a study's rates fit, even if rounded up")).units
}
