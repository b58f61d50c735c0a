test "a height is read in centimeters, and rounded up" {
  expect read_height("3.25", []) == 325
  expect read_height("0.325E+01", []) == 325
  expect read_height("1.1", []) == 110
  expect read_height("1.001", []) == 101
  expect read_height("1e-30", []) == 1
  expect read_height("0", []) == 0
  expect read_height("-0.0", []) == 0
  expect read_height("600", []) == max_height
}

test "a mark for no data isn't a height" {
  mark = each("", "NaN", "inf", "****", "-9999", "-0.001", "600.01", "999.9", "9.96921e36")
  expect read_height(mark, []) is none
}

test "a named mark is compared as a number, before any rounding" {
  marks = [99.99, 0.0]
  expect read_height(each("99.99", "9.999E+01", "+99.990", "0", "-0.0", "0e5"), marks) is none
  expect read_height("99.985", marks) == 9999
  expect read_height(each("0.001", "1e-30"), marks) == 1
  expect read_height("0", [-0.0]) is none
}

test "a height that's written reads back" (height: Height) {
  expect read_height(meters_text(height), []) == height
}

test "a fraction can be written in several ways" {
  expect read_fraction(each("0.002", "2e-3", "1/500", "1 / 500", "0.5/250")) == one / 500
  expect read_fraction("1") == one
  expect read_fraction("0") == 0
  expect read_fraction(each("1e-40", "1/3")) is some(parts) and parts > 0
}

test "a fraction is from 0 to 1" {
  expect read_fraction(each("", "500", "1.0001", "-1e-40", "3/2", "1/0", "1/", "1/2/3")) is none
}

test "a product of fractions is zero only if one of them is" (a: Fraction, b: Fraction) {
  expect (multiply(a, b) == 0) == (a == 0 or b == 0)
  expect multiply(a, one) == a
}

test "a chance is a little below its rate" {
  expect yearly_chance(0) == 0.0
  expect yearly_chance(1).is_near(1e-15, 1e-25)
  expect yearly_chance(one / 100).is_near(0.009950166250832, 1e-14)
  expect yearly_chance(one).is_near(0.632120558828558, 1e-14)
}

// Rates of every size are tried, up to the 9,000 a year that a study may have.
test "a higher rate never gives a lower chance" (parts: Fraction, shift: u8, step: u8) {
  rate = (parts * 9000) >> (shift % 64)
  expect 0.0 <= yearly_chance(rate) <= yearly_chance(rate + 1 + step) <= 1.0
}

test "a rate as it's printed is right to six digits, and prints the same" (
  parts: Fraction,
  shift: u8,
) {
  rate = (parts * 9000) >> (shift % 64)
  expect (as_printed(rate) - rate).abs() <= rate / 199_999
  expect rate_text(as_printed(rate)) == rate_text(rate)
  expect as_printed(rate) <= as_printed(rate + 1)
}
