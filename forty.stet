// Floating point in 40 bits, built from integer operations alone.
//
//     bit 39   bits 38 to 30           bits 29 to 0
//     sign     exponent, biased by 255 fraction
//
// The layout and the special values follow IEEE 754. The fraction has 30 bits because the exact
// product of two 31-bit significands then leaves two bits of a 64-bit word spare, which is what a
// fused multiply-add needs to work in a single word.

pub module

part src/comparison, src/rounding, src/integers, src/arithmetic

import ./src/integer_root

const fraction_width = 30
const bias = 255
const sign_bit: u64 = 1 << 39
const hidden_bit: u64 = 1 << fraction_width
const infinity_bits: u64 = 0x1ff << fraction_width

// The encoding of a Float40. Every pattern of 40 bits is one.
pub type Bits = u64 where it < 1 << 40

// A sign bit, in its place in the encoding.
type Sign = u64 where it == 0 or it == sign_bit

// The field is private so that other packages can't use ==, which would compare encodings and so
// tell 0 from -0.
pub type Float40 { encoding: Bits }

pub const zero: Float40 = Float40 { encoding: 0 }
pub const one: Float40 = Float40 { encoding: bias << fraction_width }
pub const infinity: Float40 = Float40 { encoding: infinity_bits }

// The answer to every invalid operation, and to all arithmetic on a NaN.
pub const nan: Float40 = Float40 { encoding: infinity_bits | (hidden_bit >> 1) }

// The largest finite number, which is 2^256 - 2^225.
pub const largest: Float40 = Float40 { encoding: infinity_bits - 1 }

// The smallest number with full precision, which is 2^-254.
pub const smallest_normal: Float40 = Float40 { encoding: hidden_bit }

// The smallest number above zero, which is 2^-284.
pub const smallest: Float40 = Float40 { encoding: 1 }

pub fn from_bits(bits: Bits) -> Float40 { Float40 { encoding: bits } }
pub fn Float40.bits(self) -> Bits { @encoding }

pub fn Float40.is_zero(self) -> Bool { @magnitude() == 0 }
pub fn Float40.is_subnormal(self) -> Bool { 0 < @magnitude() < hidden_bit }
pub fn Float40.is_finite(self) -> Bool { @magnitude() < infinity_bits }
pub fn Float40.is_infinite(self) -> Bool { @magnitude() == infinity_bits }
pub fn Float40.is_nan(self) -> Bool { @magnitude() > infinity_bits }

// Whether the sign bit is set, as it also is in -0.
pub fn Float40.is_sign_negative(self) -> Bool { @encoding >= sign_bit }

pub fn Float40.neg(self) -> Float40 { Float40 { encoding: @encoding ^ sign_bit } }
pub fn Float40.abs(self) -> Float40 { Float40 { encoding: @magnitude() } }

fn Float40.sign(self) -> Sign { @encoding & sign_bit }

// The bits without the sign. These are in the same order as the numbers' absolute values.
fn Float40.magnitude(self) -> u64 { @encoding & (sign_bit - 1) }

// A number prints exactly, in C's hexadecimal notation, so 3 is 0x1.8p+1.
pub Float40 is Shown {
  fn text(self) -> Text {
    if @is_nan() { return "nan" }
    sign = if @is_sign_negative() { "-" } else { "" }
    if @is_infinite() { return "{sign}inf" }
    if @is_zero() { return "{sign}0x0p+0" }

    field = Int(@magnitude() >> fraction_width)
    exponent = max(field, 1) - bias
    padded = "{min(field, 1)}.{((@encoding & (hidden_bit - 1)) << 2).hex(8)}"
    var digits = padded[..]
    while digits.strip_suffix("0") is some(shorter) { digits = shorter }
    "{sign}0x{digits.trim_suffix(".")}p{if exponent < 0 { "" } else { "+" }}{exponent}"
  }
}
