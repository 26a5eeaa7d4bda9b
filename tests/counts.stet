// Conversions of counts that are likely to be hard, done both by the package and by the exact
// model.

import forty { Scale }
import random { Rng }
import ./exact
import ./samples

pub const edge_scales: List<Scale> = [
  1,
  2,
  3,
  1000,
  36_000,
  (1 << 31) - 1,
  (1 << 31) + 1,
  1 << 62,
  Int.max_value(),
]

// Describes the count if the package turns it into the wrong number.
pub fn wrong_number(count: Int, scale: Scale) -> Text? {
  actual = Int(forty.from_count(count, scale).bits())
  expected = exact.from_count(count, scale)
  if actual == expected { return none }
  "{count} at a scale of {scale} gave {actual.hex(10)}, and not {expected.hex(10)}"
}

// A scale of any length. It often ends in zeros, without which few answers are ties.
pub fn hard_scale(edit rng: Rng) -> Scale {
  width = rng.between(1, 63)
  zeros = rng.below(2) * rng.below(width)
  ((1 << (width - 1)) + rng.below(1 << (width - 1))) >> zeros << zeros
}

// A count that's often at or next to a tie at this scale.
pub fn hard_count(edit rng: Rng, scale: Scale) -> Int {
  if rng.below(4) == 0 { return samples.integer(edit rng) }

  // An odd number of 32 bits is a tie, and so is that over any power of two.
  tie = (1 << 31) + 2 * rng.below(1 << 30) + 1
  least_shift = max(33 - scale.leading_zeros(), 0)
  count = Int((i128(tie) * scale) >> (least_shift + rng.below(2) * rng.below(32)))
  (count + rng.between(-1, 1)) * (2 * rng.below(2) - 1)
}
