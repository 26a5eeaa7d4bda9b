// The slow way to work out each answer, with integers as wide as it takes. It's written from the
// format's definition, works on bare encodings, and shares nothing with the package.

import big { Integer, Nat }

// An encoding is sign * 2^39 + exponent * 2^30 + fraction.
const sign_weight = 1 << 39
const exponent_weight = 1 << 30
pub const infinity = 511 * exponent_weight
pub const nan = infinity + exponent_weight / 2

pub fn is_nan(x: Int) -> Bool { x % sign_weight > infinity }
pub fn is_infinite(x: Int) -> Bool { x % sign_weight == infinity }
pub fn is_zero(x: Int) -> Bool { x % sign_weight == 0 }
pub fn is_negative(x: Int) -> Bool { x >= sign_weight }

// A number's absolute value, as a count of the smallest subnormal, 2^-284. Infinity comes out as
// 2^256, which is the number that would follow the largest finite one.
pub fn units(x: Int) -> Nat {
  exponent = x % sign_weight / exponent_weight
  fraction = x % exponent_weight
  if exponent == 0 { return Nat.from_u64(u64(fraction)) }
  Nat.from_u64(u64(exponent_weight + fraction)).shl(exponent - 1)
}

fn signed_units(x: Int) -> Integer { Integer.from_sign_and_magnitude(is_negative(x), units(x)) }

// The sign of a - b, or none if either is a NaN.
pub fn compare(a: Int, b: Int) -> Int? {
  if is_nan(a) or is_nan(b) { return none }
  signed_units(a).compare(signed_units(b)).sign()
}

// Rounds an exact answer, by searching all the encodings for the two that it lies between.
// `compare_to(n)` gives the sign of the answer's absolute value minus n * 2^-285. That's half the
// smallest subnormal, so that the midpoint of two numbers is a whole n too.
pub fn nearest(negative: Bool, compare_to: fn(Nat) -> Int) -> Int {
  var below = 0, above = infinity
  while above - below > 1 {
    middle = (below + above) / 2
    if compare_to(units(middle).shl(1)) >= 0 { below = middle } else { above = middle }
  }

  side = compare_to(units(below).add(units(above)))
  is_below = side < 0 or (side == 0 and below % 2 == 0)
  signed(negative, if is_below { below } else { above })
}

pub fn signed(negative: Bool, magnitude: Int) -> Int {
  if negative { sign_weight + magnitude } else { magnitude }
}

pub fn from_int(n: Int) -> Int {
  halves = Integer.from_int(n).magnitude.shl(285)
  nearest(n < 0, candidate => halves.compare(candidate))
}

pub fn to_int(x: Int, rounding: Round) -> Int? {
  if x % sign_weight >= infinity { return none }
  whole = signed_units(x).div_rounded(Integer.from_int(1).shl(284), rounding)
    else panic("2^284 isn't zero")

  whole.to_int()
}

pub fn from_count(count: Int, scale: Int) -> Int {
  halves = Integer.from_int(count).magnitude.shl(285)
  nearest(count < 0, candidate => halves.compare(candidate.mul(Nat.from_u64(u64(scale)))))
}

pub fn round_to_count(x: Int, scale: Int) -> Int? {
  if x % sign_weight >= infinity { return none }
  product = signed_units(x).mul(Integer.from_int(scale))
  count =
    product.div_rounded(Integer.from_int(1).shl(284), :half_even) else panic("2^284 isn't zero")

  count.to_int()
}

pub fn add(a: Int, b: Int) -> Int {
  if is_nan(a) or is_nan(b) { return nan }
  if is_infinite(a) and is_infinite(b) and a != b { return nan }
  if is_infinite(a) { return a }
  if is_infinite(b) { return b }

  sum = signed_units(a).add(signed_units(b))
  if sum.is_zero() { return signed(is_negative(a) and is_negative(b), 0) }
  halves = sum.magnitude.shl(1)
  nearest(sum.negative, candidate => halves.compare(candidate))
}

pub fn sub(a: Int, b: Int) -> Int { add(a, signed(not is_negative(b), b % sign_weight)) }

pub fn mul(a: Int, b: Int) -> Int {
  negative = is_negative(a) != is_negative(b)
  if is_nan(a) or is_nan(b) { return nan }
  if is_infinite(a) or is_infinite(b) {
    return if is_zero(a) or is_zero(b) { nan } else { signed(negative, infinity) }
  }

  product = units(a).mul(units(b))  // This counts 2^-568s.
  nearest(negative, candidate => product.compare(candidate.shl(283)))
}

pub fn div(a: Int, b: Int) -> Int {
  negative = is_negative(a) != is_negative(b)
  if is_nan(a) or is_nan(b) { return nan }
  if (is_infinite(a) and is_infinite(b)) or (is_zero(a) and is_zero(b)) { return nan }
  if is_infinite(a) or is_zero(b) { return signed(negative, infinity) }
  if is_infinite(b) { return signed(negative, 0) }

  // a / b compares with a candidate as a does with the candidate times b.
  dividend = units(a).shl(285)
  divisor = units(b)
  nearest(negative, candidate => dividend.compare(candidate.mul(divisor)))
}

pub fn mul_add(a: Int, b: Int, c: Int) -> Int {
  if [a, b].any(x => is_nan(x) or is_infinite(x)) { return add(mul(a, b), c) }
  if is_nan(c) { return nan }
  if is_infinite(c) { return c }

  sum = signed_units(a).mul(signed_units(b)).add(signed_units(c).shl(284))  // This counts 2^-568s.
  if sum.is_zero() {
    return signed(is_negative(a) != is_negative(b) and is_negative(c), 0)
  }

  nearest(sum.negative, candidate => sum.magnitude.compare(candidate.shl(283)))
}

pub fn sqrt(a: Int) -> Int {
  if is_zero(a) or a == infinity { return a }
  if is_nan(a) or is_negative(a) { return nan }

  square = units(a).shl(286)  // This counts 2^-570s, as a candidate's square does.
  nearest(false, candidate => square.compare(candidate.mul(candidate)))
}
