// The arithmetic. Each operation first deals with infinities and NaNs, and then works out enough of
// the exact answer for `round`.

part of forty

pub fn Float40.add(self, other: Float40) -> Float40 {
  // A sum is only zero if its terms cancel exactly.
  claim if @is_finite() and other.is_finite() { result.is_zero() == @is_equal(other.neg()) }

  if not (@is_finite() & other.is_finite()) { return add_special(self, other) }

  // Sorting the two by masks avoids a branch that can't be predicted.
  exchange = (@encoding ^ other.encoding) & mask(@magnitude() < other.magnitude())
  larger = Float40 { encoding: @encoding ^ exchange }
  smaller = Float40 { encoding: other.encoding ^ exchange }
  prove larger.encoding == if @magnitude() < other.magnitude() { other.encoding } else { @encoding }
  prove smaller.encoding
    == if @magnitude() < other.magnitude() { @encoding } else { other.encoding }

  // With 32 spare bits, nothing falls off the smaller one unless it's too small to cancel much.
  high = larger.unpack()
  low = smaller.unpack()
  aligned = shift_sticky(low.significand << 32, high.exponent - low.exponent)
  total = add_or_subtract(high.significand << 32, aligned, @sign() != other.sign())

  // Only a normal number can have the higher exponent, so only equal magnitudes can cancel.
  prove if high.exponent > low.exponent { high.significand >= 1 << 30 }
  prove (total == 0)
    == (@magnitude() == other.magnitude() and (@sign() != other.sign() or @is_zero()))
  prove (total == 0) == @is_equal(other.neg())

  if total == 0 { return Float40 { encoding: @sign() & other.sign() } }
  round(larger.sign(), total, high.exponent - 32)
}

pub fn Float40.sub(self, other: Float40) -> Float40 { @add(other.neg()) }

// The sum, when at least one term is infinite or a NaN.
fn add_special(a: Float40, b: Float40) -> Float40 {
  if a.is_nan() or b.is_nan() or a.encoding == b.neg().encoding { return nan }
  if a.is_infinite() { a } else { b }
}

pub fn Float40.mul(self, other: Float40) -> Float40 {
  sign = @sign() ^ other.sign()
  if not (@is_ordinary() & other.is_ordinary()) { return mul_special(sign, self, other) }

  product = exact_product(self, other)
  round(sign, product.significand, product.exponent)
}

// The product, when at least one factor is zero, infinite or a NaN.
fn mul_special(sign: Sign, a: Float40, b: Float40) -> Float40 {
  if a.is_finite() and b.is_finite() { return Float40 { encoding: sign } }
  if a.is_nan() or b.is_nan() or a.is_zero() or b.is_zero() { return nan }
  Float40 { encoding: sign | infinity_bits }
}

// The absolute value of a * b, which takes at most 62 bits.
inline fn exact_product(a: Float40, b: Float40) -> Scaled {
  claim result.significand < 1 << 62, (result.significand == 0) == (a.is_zero() or b.is_zero())

  x = a.unpack()
  y = b.unpack()
  Scaled { significand: x.significand * y.significand, exponent: x.exponent + y.exponent }
}

pub fn Float40.div(self, divisor: Float40) -> Float40 {
  sign = @sign() ^ divisor.sign()
  if not (@is_ordinary() & divisor.is_ordinary()) { return div_special(sign, self, divisor) }

  // The quotient has 33 or 34 bits, so it includes the guard and round bits. The remainder gives
  // the sticky bit.
  top = @unpack().widened_to(64)
  bottom = divisor.unpack().widened_to(31)
  quotient = top.significand / bottom.significand
  is_inexact = top.significand % bottom.significand != 0
  round(sign, (quotient << 1) | u64(is_inexact), top.exponent - bottom.exponent - 1)
}

// The quotient, when at least one operand is zero, infinite or a NaN.
fn div_special(sign: Sign, a: Float40, b: Float40) -> Float40 {
  if a.is_nan() or b.is_nan() or a.magnitude() == b.magnitude() { return nan }
  Float40 { encoding: if a.is_zero() or b.is_infinite() { sign } else { sign | infinity_bits } }
}

// self * factor + addend, rounded once.
pub fn Float40.mul_add(self, factor: Float40, addend: Float40) -> Float40 {
  claim never panics

  if not (@is_ordinary() & factor.is_ordinary() & addend.is_ordinary()) {
    return mul_add_special(self, factor, addend)
  }

  // Both terms get 63 bits, which leaves room for a carry, and the last of those is always 0. So a
  // shift by one place loses nothing, and terms that nearly cancel are subtracted exactly. After a
  // longer shift at most one leading bit cancels, and the sticky bit stays far below the guard bit.
  product = exact_product(self, factor).widened_to(63)
  term = addend.unpack().widened_to(63)
  exponent = max(product.exponent, term.exponent)
  left = shift_sticky(product.significand, exponent - product.exponent)
  right = shift_sticky(term.significand, exponent - term.exponent)

  opposed = @sign() ^ factor.sign() ^ addend.sign()
  total = add_or_subtract(max(left, right), min(left, right), opposed != 0)
  if total == 0 { return zero }
  sign = addend.sign() ^ (opposed & mask(left > right))
  prove sign == 0 or sign == sign_bit by bits
  round(sign, total, exponent)
}

// The same, when at least one operand is zero, infinite or a NaN.
fn mul_add_special(a: Float40, b: Float40, addend: Float40) -> Float40 {
  // Here the product is exact, so the addition is the only rounding.
  if not (a.is_ordinary() and b.is_ordinary()) { return a.mul(b).add(addend) }

  // Here it may not be. An addition would lose the sign of a product that rounds to zero, and make
  // a NaN from one that overflows.
  if addend.is_zero() { a.mul(b) } else if addend.is_nan() { nan } else { addend }
}

// The root of -0 is -0, and that of any number below zero is a NaN.
pub fn Float40.sqrt(self) -> Float40 {
  if not @is_ordinary() or @is_sign_negative() {
    return if @is_zero() or @encoding == infinity_bits { self } else { nan }
  }

  // The shift makes the exponent even, so that it can be halved. The root then has 32 bits, which
  // include the guard bit, and the remainder stands for all the bits after that.
  Scaled { significand, exponent } = @unpack().widened_to(31)
  shift = 32 + (exponent & 1)
  (root, remainder) = integer_root.root_and_remainder(significand << shift)
  round(0, (root << 1) | u64(remainder != 0), ((exponent - shift) >> 1) - 1)
}

// Whether a number is finite and isn't zero. Zero wraps around, so this takes one comparison.
fn Float40.is_ordinary(self) -> Bool { @magnitude() -% 1 < infinity_bits - 1 }

// All ones if the condition holds, and otherwise all zeros.
inline fn mask(condition: Bool) -> u64 {
  claim result == if condition { u64.max_value() } else { 0 }

  u64(0) -% u64(condition)
}

// a + b or a - b, without a branch. It subtracts by adding the two's complement.
inline fn add_or_subtract(a: u64, b: u64, is_subtraction: Bool) -> u64 {
  claim result == if is_subtraction { a -% b } else { a +% b }

  flip = mask(is_subtraction)
  a +% ((b ^ flip) -% flip)
}
