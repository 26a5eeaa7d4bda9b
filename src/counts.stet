// Conversion to and from whole counts of a unit, such as millimeters. A count or a scale may have
// more bits than a number holds, so neither is converted by itself, which would round twice.

part of forty

// How many counts make one unit, such as 1000 for the millimeters in a meter.
pub type Scale = Int where it >= 1

// The nearest number to count / scale, with ties to even. A count of 0 gives +0.
pub fn from_count(count: Int, scale: Scale) -> Float40 {
  if count == 0 { return zero }

  // As in `general_div`, the quotient has 33 or 34 bits, and the remainder gives the sticky bit.
  top = Scaled { significand: u64(i128(count).abs()), exponent: 0 }.widened_to(64)
  bottom = Scaled { significand: u64(scale), exponent: 0 }.widened_to(64)
  dividend = i128(top.significand) << 33
  quotient = dividend / bottom.significand
  is_inexact = dividend % bottom.significand != 0
  round(count < 0, u64(2 * quotient) + u64(is_inexact), top.exponent - bottom.exponent - 34)
}
