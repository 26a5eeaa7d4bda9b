// Encodings for the tests to try. Evenly random bits almost never make a tie, a long carry or a
// subnormal, so these favor the shapes that do.

import random { Rng }

const sign_weight = 1 << 39
const exponent_weight = 1 << 30

// Zeros, infinities, NaNs, and the numbers at each end of each range, with both signs.
pub const edges: List<Int> = with_both_signs([
  [0x00_0000_0000, 0x00_0000_0001, 0x00_0000_0003, 0x00_2000_0000],  // zero and subnormals
  [0x00_3fff_ffff, 0x00_4000_0000, 0x00_4000_0001],  // around the smallest normal number
  [0x38_0000_0000, 0x3f_8000_0000, 0x3f_e000_0000, 0x40_0000_0000],  // 2^-31, 0.5, 1.5 and 2
  [0x3f_bfff_ffff, 0x3f_c000_0000, 0x3f_c000_0001],  // around 1
  [0x77_c000_0000, 0x7f_8000_0000, 0x7f_bfff_ffff],  // 2^224, 2^255 and the largest number
  [0x7f_c000_0000, 0x7f_c000_0001, 0x7f_e000_0000],  // infinity and NaNs
])

fn with_both_signs(rows: [List<Int>]) -> List<Int> {
  magnitudes = rows.flat_map(row => row)
  magnitudes + magnitudes.map(magnitude => sign_weight + magnitude)
}

pub fn number(edit rng: Rng) -> Int {
  exponent = match rng.below(8) {
    0 => rng.between(0, 2)
    1 => rng.between(0, 40)
    2 => rng.between(470, 511)
    3 | 4 => rng.between(220, 320)
    else => rng.between(0, 511)
  }

  with_exponent(edit rng, exponent)
}

// The exponent field, from 0 to 511.
pub fn exponent_of(x: Int) -> Int { x % sign_weight / exponent_weight }

// A number whose exponent field is this one, or the nearest that there is.
pub fn with_exponent(edit rng: Rng, exponent: Int) -> Int {
  rng.below(2) * sign_weight + exponent.clamp(0, 511) * exponent_weight + fraction(edit rng)
}

fn fraction(edit rng: Rng) -> Int {
  noise = rng.below(exponent_weight)
  low_ones = (1 << rng.between(0, 30)) - 1
  run_of_ones = low_ones ^ ((1 << rng.between(0, 30)) - 1)
  match rng.below(6) {
    0 => run_of_ones
    1 => run_of_ones ^ (exponent_weight - 1)
    2 => noise & ~low_ones
    3 => noise & low_ones
    else => noise
  }
}

// An integer of any length, which is often a tie or next to one.
pub fn integer(edit rng: Rng) -> Int {
  top = (1 << 31) + rng.below(1 << 31)
  widened = (top << rng.between(0, 31)) >> (rng.below(2) * rng.between(0, 32))
  (widened + rng.between(-1, 1)) * (2 * rng.below(2) - 1)
}

// A number of either sign that's close enough to x for their sum to be hard to round. It's either
// a few steps from x, or has its bits somewhere around x's.
pub fn near(edit rng: Rng, x: Int) -> Int {
  magnitude = x % sign_weight
  if rng.below(3) == 0 {
    steps = rng.between(-2, 2) * (1 + rng.below(1 << (rng.below(2) * rng.below(31))))
    return rng.below(2) * sign_weight + (magnitude + steps).clamp(0, sign_weight - 1)
  }

  reach = match rng.below(3) {
    0 => 2
    1 => 35
    else => 70
  }

  with_exponent(edit rng, exponent_of(x) + rng.between(-reach, reach))
}
