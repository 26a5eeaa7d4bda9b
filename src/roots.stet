// Square roots, from a table of cubics. test/every_root.stet tries each significand, so run that
// after any change to the widths here.

part of forty

// The root of -0 is -0, and that of any number below zero is a NaN.
pub inline fn Float40.sqrt(self) -> Float40 {
  if not @is_ordinary() or @significand < hidden_bit {
    return if @is_zero() or self == infinity { self } else { nan }
  }

  // An odd binade gives its spare factor of 2 to the significand, so that it can be halved.
  Float40 {
    significand: i32(rounded_root(@significand, @binade & 1)),
    binade: (@binade >> 1) + (bias - 1) / 2,
  }
}

// The integer that's nearest to the root of significand * 2^(30 + doublings).
inline fn rounded_root(significand: Magnitude, doublings: Int) -> Magnitude {
  require 0 <= doublings <= 1

  cubic = cubics[doublings * piece_count + (significand >> piece_width) - piece_count]
  offset = (significand & ((1 << piece_width) - 1)) - (1 << (piece_width - 1))
  square = (offset * offset) >> power_shift
  cube = (square * offset) >> power_shift
  raised = cubic.raised_root + offset * cubic.slope - square * cubic.bend + cube * cubic.twist
  root = raised >> spare_width
  if raised & ((1 << spare_width) - 1) > 2 * tolerance { return root }

  // About one root in 170 is too near a midpoint for the cubic to settle its guard bit, so that's
  // done by squaring. No root is ever a tie.
  root - Int(significand << (fraction_width + doublings) <= root * (root - 1))
}

// The significands are cut into 256 pieces, for each of an even and an odd binade.
const piece_width = 22
const piece_count = hidden_bit >> piece_width

// A cubic's value has this many bits after the root's last place.
const spare_width = 31

// Each power of the offset is scaled down by this many more bits than the one before.
const power_shift = piece_width - 1

// A cubic is never this far out. The term that it leaves out is under 2^21, and rounding its
// coefficients and powers costs under 2^22.
const tolerance = 3 << 21

// Taylor's series for the root, around the middle of one piece.
data Cubic {
  // The root there, plus the tolerance and half of the last place.
  raised_root: Int where 0 <= it <= 1 << 62,
  slope: u32,
  bend: u32,
  twist: u32,
}

const cubics: List<Cubic> =
  List.filled_by(2 * piece_count, at => cubic_for(at % piece_count, at / piece_count))

fn cubic_for(piece: Int, doublings: Int) -> Cubic {
  middle = i128(hidden_bit + (piece << piece_width) + (1 << (piece_width - 1)))
  radicand = middle << (fraction_width + doublings + 2 * spare_width)
  root = Int(1 << 62).partition_point(n => i128(n) * n <= radicand) - 1
  Cubic {
    raised_root: root + tolerance + (1 << (spare_width - 1)),
    slope: nearest(root, 2 * middle),
    bend: nearest(i128(root) << power_shift, 8 * middle * middle),
    twist: nearest(i128(root) << (2 * power_shift), 16 * middle * middle * middle),
  }
}

fn nearest(dividend: i128, divisor: i128) -> u32 { u32((dividend + divisor / 2) / divisor) }
