// The package as it was before it was tuned, without its printing or its proofs. It works directly
// on the encoding, and sends every answer through one `round`. It's quick enough to check the tuned
// code on far more operands than the exact model can, so leave it as it is.

const fraction_width = 30
const bias = 255
const sign_bit: u64 = 1 << 39
const hidden_bit: u64 = 1 << fraction_width
const infinity_bits: u64 = 0x1ff << fraction_width

// The encoding of a Float40. Every pattern of 40 bits is one.
pub type Bits = u64 where it < 1 << 40

// A sign bit, in its place in the encoding.
type Sign = u64 where it == 0 or it == sign_bit

pub type Float40 { encoding: Bits }

pub const zero: Float40 = Float40 { encoding: 0 }

// The answer to every invalid operation, and to all arithmetic on a NaN.
pub const nan: Float40 = Float40 { encoding: infinity_bits | (hidden_bit >> 1) }

pub fn from_bits(bits: Bits) -> Float40 { Float40 { encoding: bits } }
pub fn Float40.bits(self) -> Bits { @encoding }

pub fn Float40.is_zero(self) -> Bool { @magnitude() == 0 }
pub fn Float40.is_finite(self) -> Bool { @magnitude() < infinity_bits }
pub fn Float40.is_infinite(self) -> Bool { @magnitude() == infinity_bits }
pub fn Float40.is_nan(self) -> Bool { @magnitude() > infinity_bits }

// Whether the sign bit is set, as it also is in -0.
pub fn Float40.is_sign_negative(self) -> Bool { @encoding >= sign_bit }

pub fn Float40.neg(self) -> Float40 { Float40 { encoding: @encoding ^ sign_bit } }

fn Float40.sign(self) -> Sign { @encoding & sign_bit }

// The bits without the sign. These are in the same order as the numbers' absolute values.
fn Float40.magnitude(self) -> u64 { @encoding & (sign_bit - 1) }

pub type Comparison = less | equal | greater | unordered

pub fn Float40.compare(self, other: Float40) -> Comparison {
  if @is_nan() or other.is_nan() { return :unordered }
  difference = @rank() - other.rank()
  if difference < 0 { :less } else if difference == 0 { :equal } else { :greater }
}

// These three are false if either number is a NaN.
pub fn Float40.is_equal(self, other: Float40) -> Bool { @compare(other) is :equal }
pub fn Float40.is_less(self, other: Float40) -> Bool { @compare(other) is :less }
pub fn Float40.is_at_most(self, other: Float40) -> Bool { @compare(other) is :less | :equal }

// How many steps a number is from zero, counting down for a negative one.
fn Float40.rank(self) -> Int {
  if @is_sign_negative() { -Int(@magnitude()) } else { Int(@magnitude()) }
}

// The smallest subnormal is 2 to this power.
const least_exponent = 1 - bias - fraction_width

// The value significand * 2^exponent.
data Scaled { significand: u64, exponent: Int }

// A finite number's absolute value.
inline fn Float40.unpack(self) -> Scaled {
  binade = max(@magnitude() >> fraction_width, 1) - 1
  Scaled {
    significand: @magnitude() - (binade << fraction_width),
    exponent: Int(binade) + least_exponent,
  }
}

// The same value, with a significand of exactly this many bits.
inline fn Scaled.widened_to(self, width: Int) -> Scaled {
  require 1 <= width <= 64, 0 < @significand, @significand.leading_zeros() >= 64 - width

  shift = width - 64 + @significand.leading_zeros()
  Scaled { significand: @significand << shift, exponent: @exponent - shift }
}

// Shifts right, and sets the lowest bit if any of the bits that fell off were set. That sticky bit
// keeps a value that's just above a tie, or just above zero, from being taken for one.
inline fn shift_sticky(word: u64, distance: Int) -> u64 {
  require distance >= 0

  count = min(distance, 63)  // This already leaves just 0 or 1, as any longer shift would.
  shifted = word >> count
  shifted | u64(shifted <<% count != word)
}

// Rounds significand * 2^exponent to the nearest number, with ties to even, and gives it the sign.
// If the significand ends in a sticky bit, it needs at least 33 bits, so that bit is below the
// guard bit.
inline fn round(sign: Sign, significand: u64, exponent: Int) -> Float40 {
  require significand != 0

  // Line the word up as 31 bits to keep, a guard bit, a round bit and 31 bits that are sticky.
  zeros = significand.leading_zeros()
  var word = significand <<% zeros
  var binade = exponent - zeros + 33 - least_exponent
  if binade < 0 {
    // A subnormal keeps fewer bits.
    word = shift_sticky(word, -binade)
    binade = 0
  }

  kept = word >> 33
  guard_bit = (word >> 32) & 1
  round_bit = (word >> 31) & 1
  sticky_bit = u64(word & 0x7fff_ffff != 0)
  increment = guard_bit & (round_bit | sticky_bit | (kept & 1))

  // The hidden bit adds the last 1 to the exponent field. A carry out of the fraction adds another,
  // which takes a subnormal up to a normal number, or the largest number up to infinity.
  magnitude = (u64(binade) << fraction_width) + kept + increment
  Float40 { encoding: sign | min(magnitude, infinity_bits) }
}

// The nearest number to n, with ties to even. It's exact from -2^31 to 2^31.
pub fn from_int(n: Int) -> Float40 {
  if n == 0 { return zero }
  round(if n < 0 { sign_bit } else { 0 }, u64(i128(n).abs()), 0)
}

// Drops the fraction, so -2.9 gives -2. It's none for a NaN, or if the answer doesn't fit an Int.
pub fn Float40.to_int(self) -> Int? { Int.of(@with_sign((try @quarters()) >> 2)) }

// The nearest integer, with ties to even, so 2.5 gives 2 and 3.5 gives 4. It's none for a NaN, or
// if the answer doesn't fit an Int.
pub fn Float40.round_to_int(self) -> Int? {
  quarters = try @quarters()
  whole = quarters >> 2
  guard_bit = (quarters >> 1) & 1
  Int.of(@with_sign(whole + (guard_bit & (quarters | whole))))
}

// The absolute value times 4, so that it ends in a guard bit and a sticky bit. It's none from 2^64
// up, and for a NaN.
inline fn Float40.quarters(self) -> i128? {
  Scaled { significand, exponent } = @unpack()
  if exponent > 33 { return none }
  if exponent >= 0 { return i128(significand << exponent) * 4 }
  i128(shift_sticky(significand << 2, -exponent))
}

inline fn Float40.with_sign(self, n: i128) -> i128 {
  if @is_sign_negative() { -n } else { n }
}

pub fn Float40.add(self, other: Float40) -> Float40 {
  if not (@is_finite() & other.is_finite()) { return add_special(self, other) }

  // Sorting the two by masks avoids a branch that can't be predicted.
  exchange = (@encoding ^ other.encoding) & mask(@magnitude() < other.magnitude())
  larger = Float40 { encoding: @encoding ^ exchange }
  smaller = Float40 { encoding: other.encoding ^ exchange }

  // With 32 spare bits, nothing falls off the smaller one unless it's too small to cancel much.
  high = larger.unpack()
  low = smaller.unpack()
  aligned = shift_sticky(low.significand << 32, high.exponent - low.exponent)
  total = add_or_subtract(high.significand << 32, aligned, @sign() != other.sign())

  if total == 0 { return Float40 { encoding: @sign() & other.sign() } }
  round(larger.sign(), total, high.exponent - 32)
}

pub fn Float40.sub(self, other: Float40) -> Float40 { @add(other.neg()) }

// The sum, when at least one term is infinite or a NaN.
fn add_special(a: Float40, b: Float40) -> Float40 {
  if a.is_nan() or b.is_nan() or a.encoding == b.neg().encoding { return nan }
  if a.is_infinite() { a } else { b }
}

pub fn Float40.mul(self, other: Float40) -> Float40 {
  sign = @sign() ^ other.sign()
  if not (@is_ordinary() & other.is_ordinary()) { return mul_special(sign, self, other) }

  product = exact_product(self, other)
  round(sign, product.significand, product.exponent)
}

// The product, when at least one factor is zero, infinite or a NaN.
fn mul_special(sign: Sign, a: Float40, b: Float40) -> Float40 {
  if a.is_finite() and b.is_finite() { return Float40 { encoding: sign } }
  if a.is_nan() or b.is_nan() or a.is_zero() or b.is_zero() { return nan }
  Float40 { encoding: sign | infinity_bits }
}

// The absolute value of a * b, which takes at most 62 bits.
inline fn exact_product(a: Float40, b: Float40) -> Scaled {
  x = a.unpack()
  y = b.unpack()
  Scaled { significand: x.significand * y.significand, exponent: x.exponent + y.exponent }
}

pub fn Float40.div(self, divisor: Float40) -> Float40 {
  sign = @sign() ^ divisor.sign()
  if not (@is_ordinary() & divisor.is_ordinary()) { return div_special(sign, self, divisor) }

  // The quotient has 33 or 34 bits, so it includes the guard and round bits. The remainder gives
  // the sticky bit.
  top = @unpack().widened_to(64)
  bottom = divisor.unpack().widened_to(31)
  quotient = top.significand / bottom.significand
  is_inexact = top.significand % bottom.significand != 0
  round(sign, (quotient << 1) | u64(is_inexact), top.exponent - bottom.exponent - 1)
}

// The quotient, when at least one operand is zero, infinite or a NaN.
fn div_special(sign: Sign, a: Float40, b: Float40) -> Float40 {
  if a.is_nan() or b.is_nan() or a.magnitude() == b.magnitude() { return nan }
  Float40 { encoding: if a.is_zero() or b.is_infinite() { sign } else { sign | infinity_bits } }
}

// self * factor + addend, rounded once.
pub fn Float40.mul_add(self, factor: Float40, addend: Float40) -> Float40 {
  if not (@is_ordinary() & factor.is_ordinary() & addend.is_ordinary()) {
    return mul_add_special(self, factor, addend)
  }

  // Both terms get 63 bits, which leaves room for a carry, and the last of those is always 0. So a
  // shift by one place loses nothing, and terms that nearly cancel are subtracted exactly. After a
  // longer shift at most one leading bit cancels, and the sticky bit stays far below the guard bit.
  product = exact_product(self, factor).widened_to(63)
  term = addend.unpack().widened_to(63)
  exponent = max(product.exponent, term.exponent)
  left = shift_sticky(product.significand, exponent - product.exponent)
  right = shift_sticky(term.significand, exponent - term.exponent)

  opposed = @sign() ^ factor.sign() ^ addend.sign()
  total = add_or_subtract(max(left, right), min(left, right), opposed != 0)
  if total == 0 { return zero }
  sign = addend.sign() ^ (opposed & mask(left > right))
  round(sign, total, exponent)
}

// The same, when at least one operand is zero, infinite or a NaN.
fn mul_add_special(a: Float40, b: Float40, addend: Float40) -> Float40 {
  // Here the product is exact, so the addition is the only rounding.
  if not (a.is_ordinary() and b.is_ordinary()) { return a.mul(b).add(addend) }

  // Here it may not be. An addition would lose the sign of a product that rounds to zero, and make
  // a NaN from one that overflows.
  if addend.is_zero() { a.mul(b) } else if addend.is_nan() { nan } else { addend }
}

// The root of -0 is -0, and that of any number below zero is a NaN.
pub fn Float40.sqrt(self) -> Float40 {
  if not @is_ordinary() or @is_sign_negative() {
    return if @is_zero() or @encoding == infinity_bits { self } else { nan }
  }

  // The shift makes the exponent even, so that it can be halved. The root then has 32 bits, which
  // include the guard bit, and the remainder stands for all the bits after that.
  Scaled { significand, exponent } = @unpack().widened_to(31)
  shift = 32 + (exponent & 1)
  (root, remainder) = root_and_remainder(significand << shift)
  round(0, (root << 1) | u64(remainder != 0), ((exponent - shift) >> 1) - 1)
}

// Whether a number is finite and isn't zero. Zero wraps around, so this takes one comparison.
fn Float40.is_ordinary(self) -> Bool { @magnitude() -% 1 < infinity_bits - 1 }

// All ones if the condition holds, and otherwise all zeros.
inline fn mask(condition: Bool) -> u64 { u64(0) -% u64(condition) }

// a + b or a - b, without a branch. It subtracts by adding the two's complement.
inline fn add_or_subtract(a: u64, b: u64, is_subtraction: Bool) -> u64 {
  flip = mask(is_subtraction)
  a +% ((b ^ flip) -% flip)
}

type Radicand = u64 where it >= 1 << 62

// Below, m is the radicand divided by 2^64, so it's from 1/4 to 1. This table has 2^15 / sqrt(m)
// for the middle of each 512th of that scale.
const seeds: List<u16> = List.filled_by(384, i => seed(128 + i))

fn seed(interval: Int) -> u16 {
  square = (1 << 40) / (2 * interval + 1)
  u16(Int(1 << 16).partition_point(root => root * root <= square) - 1)
}

// Returns the root, rounded down, and what's left of the radicand.
inline fn root_and_remainder(n: Radicand) -> (u64, u64) {
  // A step of Newton's method takes 1 / sqrt(m) from 9 good bits to 17, now scaled by 2^30. The
  // step errs low, and m is rounded up to keep it so, which keeps each remainder from going
  // negative.
  rough = u64(seeds[(n >> 55) - 128])
  m = (n >> 34) + 1
  reciprocal = (rough * (((3 << 60) - m * (rough * rough)) >> 30)) >> 16

  // m / sqrt(m) is the root to 17 bits, and a second step leaves it at most 1 too low.
  estimate = ((n >> 32) * reciprocal) >> 30
  close = estimate + ((((n - estimate * estimate) >> 20) * reciprocal) >> 43)
  root = close + u64(n - close * close > 2 * close)
  (root, n - root * root)
}
