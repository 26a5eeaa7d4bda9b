// Hard conversions to and from counts, done both by the package and by the exact model.

import forty { Scale }
import random { Rng }
import ./exact
import ./samples

pub const edge_scales: List<Scale> = [
  1,
  2,
  3,
  1000,
  36_000,
  (1 << 31) - 1,
  (1 << 31) + 1,
  1 << 62,
  Int.max_value(),
]

// Describes the count if the package turns it into the wrong number.
pub fn wrong_number(count: Int, scale: Scale) -> Text? {
  actual = Int(forty.from_count(count, scale).bits())
  expected = exact.from_count(count, scale)
  if actual == expected { return none }
  "{count} at a scale of {scale} gave {actual.hex(10)}, and not {expected.hex(10)}"
}

// Describes the number if the package turns it into the wrong count.
pub fn wrong_count(bits: Int, scale: Scale) -> Text? {
  actual = forty.from_bits(u64(bits)).round_to_count(scale)
  if actual == exact.round_to_count(bits, scale) { return none }
  "{bits.hex(10)} at a scale of {scale} gave the wrong count"
}

// A scale of any length. It often ends in zeros, without which few answers are ties.
pub fn hard_scale(edit rng: Rng) -> Scale {
  width = rng.between(1, 63)
  zeros = rng.below(2) * rng.below(width)
  ((1 << (width - 1)) + rng.below(1 << (width - 1))) >> zeros << zeros
}

// A count that's often at or next to a tie at this scale.
pub fn hard_count(edit rng: Rng, scale: Scale) -> Int {
  if rng.below(4) == 0 { return samples.integer(edit rng) }

  // An odd number of 32 bits is a tie, and so is that over any power of two.
  tie = (1 << 31) + 2 * rng.below(1 << 30) + 1
  least_shift = max(33 - scale.leading_zeros(), 0)
  count = Int((i128(tie) * scale) >> (least_shift + rng.below(2) * rng.below(32)))
  (count + rng.between(-1, 1)) * (2 * rng.below(2) - 1)
}

// An encoding whose count at this scale is often at or next to a tie, or only just fits.
pub fn hard_number(edit rng: Rng, scale: Scale) -> Int {
  sign = 2 * rng.below(2) - 1
  match rng.below(4) {
    0 => samples.number(edit rng)
    1 => samples.with_exponent(edit rng, 255 - scale.bit_width() + rng.between(-3, 66))
    2 => exact.from_count(sign * Int.max_value(), scale) + rng.between(-1, 1)
    else => {
      odd = 2 * rng.below(1 << rng.between(0, 30)) + 1
      exact.from_count(sign * odd, 1 << scale.trailing_zeros()) - (1 << 30) + rng.between(-1, 1)
    }
  }
}
