// Rounding for the general code, which works out an answer's absolute value in one 64-bit word, and
// calls `round` just once.

part of forty

// The value significand * 2^exponent.
data Scaled { significand: u64, exponent: Int }

spec fn Scaled.value(self) -> Int { @significand * unit(@exponent) }

// An ordinary number's absolute value, with a significand of 31 bits.
inline fn Float40.unpack(self) -> Scaled {
  Scaled { significand: u64(@magnitude()), exponent: Int(@binade) + least_exponent }
}

// The same value, with a significand of exactly this many bits.
inline fn Scaled.widened_to(self, width: Int) -> Scaled {
  require 1 <= width <= 64, 0 < @significand, @significand.leading_zeros() >= 64 - width
  claim result.significand >> (width - 1) == 1
  claim @exponent - 64 < result.exponent <= @exponent
  claim result.significand == @significand << (@exponent - result.exponent)

  shift = width - 64 + @significand.leading_zeros()
  Scaled { significand: @significand << shift, exponent: @exponent - shift }
}

// Shifts right, and sets the lowest bit if any of the bits that fell off were set. That sticky bit
// keeps a value that's just above a tie, or just above zero, from being taken for one.
inline fn shift_sticky(word: u64, distance: Int) -> u64 {
  require distance >= 0
  claim if distance == 0 { result == word } else { result <= (word >> 1) + 1 }
  claim (result == 0) == (word == 0)

  count = min(distance, 63)  // This already leaves just 0 or 1, as any longer shift would.
  shifted = word >> count
  shifted | u64(shifted <<% count != word)
}

// Rounds significand * 2^exponent to the nearest number, with ties to even, and gives it the sign.
// If the significand ends in a sticky bit, it needs at least 33 bits, so that bit is below the
// guard bit.
inline fn round(is_negative: Bool, significand: u64, exponent: Int) -> Float40 {
  spec size = significand * unit(exponent)
  require significand != 0
  proved require exponent >= grain_exponent + 63
  claim not result.is_nan(), result.is_sign_negative() == is_negative
  claim is_rounded(result, with_sign(is_negative, size))

  // Line the word up as 31 bits to keep, a guard bit, a round bit and 31 bits that are sticky.
  zeros = significand.leading_zeros()
  var word = significand <<% zeros
  prove word >= 1 << 63
  prove word == significand << zeros
  proof unit_of_sum(exponent - zeros, zeros)
  prove size == word * unit(exponent - zeros)
  var binade = exponent - zeros + 33 - least_exponent
  if binade < 0 {
    // A subnormal keeps fewer bits.
    proof sticky_shift_stands_for(word, exponent - zeros, -binade)
    word = shift_sticky(word, -binade)
    binade = 0
  }

  kept = word >> 33
  guard_bit = (word >> 32) & 1
  round_bit = (word >> 31) & 1
  sticky_bit = u64(word & 0x7fff_ffff != 0)
  increment = guard_bit & (round_bit | sticky_bit | (kept & 1))

  // The hidden bit adds the last 1 to the exponent field. A carry out of the fraction adds another,
  // which takes a subnormal up to a normal number, or the largest number up to infinity.
  bits = (binade << fraction_width) + Int(kept + increment)
  proof word_is_rounded(word, binade, kept + increment, size)
  from_unsigned_bits(min(bits, infinity_bits)).negated_if(is_negative)
}
