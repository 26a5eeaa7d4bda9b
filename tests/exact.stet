// The slow way to work out each answer, with integers as wide as it takes. It's written from the
// format's definition, works on bare encodings, and shares nothing with the package.

import big { Integer, Nat }

// An encoding is sign * 2^39 + exponent * 2^30 + fraction.
const sign_weight = 1 << 39
const exponent_weight = 1 << 30
const infinity = 511 * exponent_weight

pub fn is_nan(x: Int) -> Bool { x % sign_weight > infinity }
fn is_negative(x: Int) -> Bool { x >= sign_weight }

// A number's absolute value, as a count of the smallest subnormal, 2^-284. Infinity comes out as
// 2^256, which is the number that would follow the largest finite one.
fn units(x: Int) -> Nat {
  exponent = x % sign_weight / exponent_weight
  fraction = x % exponent_weight
  if exponent == 0 { return Nat.from_u64(u64(fraction)) }
  Nat.from_u64(u64(exponent_weight + fraction)).shl(exponent - 1)
}

fn signed_units(x: Int) -> Integer { Integer.from_sign_and_magnitude(is_negative(x), units(x)) }

// The sign of a - b, or none if either is a NaN.
pub fn compare(a: Int, b: Int) -> Int? {
  if is_nan(a) or is_nan(b) { return none }
  signed_units(a).compare(signed_units(b)).sign()
}
