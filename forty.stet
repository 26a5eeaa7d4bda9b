// Floating point in 40 bits, built from integer operations alone.
//
//     bit 39   bits 38 to 30           bits 29 to 0
//     sign     exponent, biased by 255 fraction
//
// That's the encoding, whose layout and special values follow IEEE 754. The fraction has 30 bits
// because the exact product of two 31-bit significands then leaves two bits of a 64-bit word spare,
// which is what a fused multiply-add needs to work in a single word.
//
// A Float40 holds its encoding already taken apart, so that the arithmetic doesn't have to unpack
// its operands or pack its answer.

pub module

// Every guard is proved, so no input makes the package panic.
must not panic

part src/encoding
part src/comparison
part src/rounding
part src/words
part src/integers
part src/counts
part src/arithmetic
part src/general
part src/roots
part src/polynomial
part src/wide
part src/reading
part src/shortest
part src/writing
part src/meaning
part src/answers
part src/numerals
part proofs/values
part proofs/rounding
part proofs/words
part proofs/quotients
part proofs/roots
part proofs/integers
part proofs/counts
part proofs/polynomial
part proofs/wide
part proofs/reading
part proofs/shortest
part proofs/writing

const fraction_width = 30
const bias = 255
const hidden_bit = 1 << fraction_width

// The smallest subnormal is 2 to this power.
const least_exponent = 1 - bias - fraction_width

// A binade is the stretch from one power of two to the next. Those of normal numbers count from 0.
const top_binade = 509

// Zero is held as a number that's too small to matter, and infinity as one that's too large to come
// back. They're so far out that no product or quotient with a finite number lands among the normal
// binades, and nor does zero times infinity. So one test of an answer's binade finds special
// operands, as well as overflow and underflow.
const zero_binade = -320
const infinite_binade = 1120

// A significand without its sign.
type Magnitude = Int where hidden_bit <= it < 2 * hidden_bit

// An i16 would do, and would take a Float40 from 8 bytes to 6. But a caller's loops of products and
// comparisons then aren't vectorized, and take two or three times as long.
type Binade = i32 where zero_binade <= it <= infinite_binade

// A finite number other than zero is significand * 2^(binade + least_exponent). The fields are
// private so that other packages can't use ==, which would tell 0 from -0.
pub type Float40 { significand: i32 where it > i32.min_value(), binade: Binade }
  // Each encoding is held in just one way. Every significand has 31 bits and a sign.
  claim @significand >= hidden_bit or @significand <= -hidden_bit
  claim is_well_formed(@significand, @binade)

// A NaN is an infinity with a fraction, and a subnormal's significand ends in zeros.
spec fn is_well_formed(significand: Int, binade: Int) -> Bool {
  0 <= binade <= top_binade
    or binade == infinite_binade
    or (binade == zero_binade and significand.abs() == hidden_bit)
    or (-fraction_width <= binade < 0 and significand % (1 << -binade) == 0)
}

pub const zero: Float40 = Float40 { significand: hidden_bit, binade: zero_binade }
pub const one: Float40 = Float40 { significand: hidden_bit, binade: bias - 1 }
pub const infinity: Float40 = Float40 { significand: hidden_bit, binade: infinite_binade }

// The answer to every invalid operation, and to all arithmetic on a NaN.
pub const nan: Float40 = Float40 {
  significand: hidden_bit + hidden_bit / 2,
  binade: infinite_binade,
}

// The largest finite number, which is 2^256 - 2^225.
pub const largest: Float40 = Float40 { significand: 2 * hidden_bit - 1, binade: top_binade }

// The smallest number with full precision, which is 2^-254.
pub const smallest_normal: Float40 = Float40 { significand: hidden_bit, binade: 0 }

// The smallest number above zero, which is 2^-284.
pub const smallest: Float40 = Float40 { significand: hidden_bit, binade: -fraction_width }

pub inline fn Float40.is_zero(self) -> Bool { @binade == zero_binade }
pub inline fn Float40.is_subnormal(self) -> Bool { zero_binade < @binade < 0 }
pub inline fn Float40.is_finite(self) -> Bool { @binade != infinite_binade }
pub inline fn Float40.is_infinite(self) -> Bool { not @is_finite() and @magnitude() == hidden_bit }
pub inline fn Float40.is_nan(self) -> Bool { not @is_finite() and @magnitude() != hidden_bit }

// Whether the sign bit is set, as it also is in -0.
pub inline fn Float40.is_sign_negative(self) -> Bool { @significand < 0 }

pub inline fn Float40.neg(self) -> Float40 {
  Float40 { significand: -@significand, binade: @binade }
}

pub inline fn Float40.abs(self) -> Float40 {
  Float40 { significand: i32(@magnitude()), binade: @binade }
}

inline fn Float40.magnitude(self) -> Int { Int(@significand).abs() }

inline fn Float40.negated_if(self, condition: Bool) -> Float40 {
  Float40 { significand: if condition { -@significand } else { @significand }, binade: @binade }
}

// Whether a number is finite and isn't zero.
inline fn Float40.is_ordinary(self) -> Bool { zero_binade < @binade < infinite_binade }

inline fn is_normal(binade: Int) -> Bool { 0 <= binade <= top_binade }

// A number prints exactly, in C's hexadecimal notation, so 3 is 0x1.8p+1.
pub Float40 is Shown {
  fn text(self) -> Text {
    if @is_nan() { return "nan" }
    sign = if @is_sign_negative() { "-" } else { "" }
    if @is_infinite() { return "{sign}inf" }
    if @is_zero() { return "{sign}0x0p+0" }

    encoding = @abs().bits()
    field = Int(encoding >> fraction_width)
    exponent = max(field, 1) - bias
    padded = "{min(field, 1)}.{((encoding % hidden_bit) << 2).hex(8)}"
    var digits = padded[..]
    while digits.strip_suffix("0") is some(shorter) { digits = shorter }
    "{sign}0x{digits.trim_suffix(".")}p{if exponent < 0 { "" } else { "+" }}{exponent}"
  }
}
