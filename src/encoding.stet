// Conversion to and from the 40-bit encoding.

part of forty

const sign_bit = 1 << 39
const infinity_bits = 0x1ff << fraction_width

// The encoding of a Float40. Every pattern of 40 bits is one.
pub type Bits = u64 where it < 1 << 40

pub inline fn from_bits(bits: Bits) -> Float40 {
  from_unsigned_bits(Int(bits) % sign_bit).negated_if(bits >= sign_bit)
}

inline fn from_unsigned_bits(bits: Int) -> Float40 {
  require 0 <= bits < sign_bit
  claim result.unsigned_bits() == bits, not result.is_sign_negative()

  binade = (bits >> fraction_width) - 1
  fraction = bits % hidden_bit
  significand = i32(hidden_bit + fraction)
  if is_normal(binade) { return Float40 { significand, binade: i32(binade) } }

  if binade > top_binade { return Float40 { significand, binade: infinite_binade } }
  if fraction == 0 { return zero }

  // A subnormal's top bit is moved up to where the hidden bit would be.
  shift = fraction.leading_zeros() - hidden_bit.leading_zeros()
  Float40 { significand: i32(fraction << shift), binade: i32(-shift) }
}

pub inline fn Float40.bits(self) -> Bits {
  u64(@unsigned_bits() + ((Int(@significand) >> 63) & sign_bit))
}

inline fn Float40.unsigned_bits(self) -> Int {
  // The hidden bit adds the last 1 to the exponent field.
  if is_normal(@binade) { return (Int(@binade) << fraction_width) + @magnitude() }

  if @binade > top_binade { return infinity_bits + @magnitude() % hidden_bit }
  @magnitude() >> min(-@binade, 63)
}

// Numbers are in the same order by their binades and then their significands, as by their
// encodings.
proof fn fields_are_in_order(a: Float40, b: Float40) {
  claim (a.unsigned_bits() < b.unsigned_bits())
      == (a.binade < b.binade or (a.binade == b.binade and a.magnitude() < b.magnitude())) by {
    cases a.binade < 0
    cases b.binade < 0
  }
}
