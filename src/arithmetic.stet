// The arithmetic. Each operation first deals with infinities and NaNs, and then works out enough of
// the exact answer for `round`.

part of forty

pub fn Float40.add(self, other: Float40) -> Float40 {
  if not (@is_finite() & other.is_finite()) { return add_special(self, other) }

  // Sorting the two by masks avoids a branch that can't be predicted.
  exchange = (@bits ^ other.bits) & mask(@magnitude() < other.magnitude())
  larger = Float40 { bits: @bits ^ exchange }
  smaller = Float40 { bits: other.bits ^ exchange }

  // With 32 spare bits, nothing falls off the smaller one unless it's too small to cancel much.
  high = larger.unpack()
  low = smaller.unpack()
  aligned = shift_sticky(low.significand << 32, high.exponent - low.exponent)
  total = add_or_subtract(high.significand << 32, aligned, @sign() != other.sign())
  if total == 0 { return Float40 { bits: @sign() & other.sign() } }
  round(larger.sign(), total, high.exponent - 32)
}

pub fn Float40.sub(self, other: Float40) -> Float40 { @add(other.neg()) }

// The sum, when at least one term is infinite or a NaN.
fn add_special(a: Float40, b: Float40) -> Float40 {
  if a.is_nan() or b.is_nan() or a.bits == b.neg().bits { return nan }
  if a.is_infinite() { a } else { b }
}

// All ones if the condition holds, and otherwise all zeros.
inline fn mask(condition: Bool) -> u64 { u64(0) -% u64(condition) }

// a + b or a - b, without a branch. It subtracts by adding the two's complement.
inline fn add_or_subtract(a: u64, b: u64, is_subtraction: Bool) -> u64 {
  flip = mask(is_subtraction)
  a +% ((b ^ flip) -% flip)
}
