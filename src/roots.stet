// Square roots, from a table of cubics. The build checks that each cubic is accurate, and
// proofs/roots.stet shows that this is enough.

part of forty

// The root of -0 is -0, and that of any number below zero is a NaN.
pub inline fn Float40.sqrt(self) -> Float40 {
  claim is_root(result, self)

  if not @is_ordinary() or @significand < hidden_bit {
    return if @is_zero() or self == infinity { self } else { nan }
  }

  // An odd binade gives its spare factor of 2 to the significand, so that it can be halved.
  root = Float40 {
    significand: i32(rounded_root(@significand, @binade & 1)),
    binade: (@binade >> 1) + (bias - 1) / 2,
  }

  proof root_is_right(root, self, @binade & 1)
  root
}

// The integer that's nearest to the root of significand * 2^(30 + doublings).
inline fn rounded_root(significand: Magnitude, doublings: Int) -> Magnitude {
  require 0 <= doublings <= 1
  claim is_nearest_whole_root(result, radicand_for(significand, doublings))

  at = doublings * piece_count + (significand >> piece_width) - piece_count
  cubic = cubics.entries[at]
  offset = (significand & ((1 << piece_width) - 1)) - (1 << (piece_width - 1))
  square = (offset * offset) >> power_shift
  cube = (square * offset) >> power_shift
  raised = cubic.raised_root + offset * cubic.slope - square * cubic.bend + cube * cubic.twist
  root = raised >> spare_width
  prove is_accurate(cubic, at), significand == middle_of(at) + offset  // It's the right piece.
  proof cubic_is_close(cubic, at, offset, square, cube)
  proof root_is_at_most_one_over(raised, radicand_for(significand, doublings))
  if raised & ((1 << spare_width) - 1) > 2 * tolerance { return root }

  // About one root in 170 is too near a midpoint for the cubic to settle its guard bit, so that's
  // done by squaring. No root is ever a tie.
  root - Int(significand << (fraction_width + doublings) <= root * (root - 1))
}

spec fn radicand_for(significand: Int, doublings: Int) -> Int {
  significand * if doublings == 0 { hidden_bit } else { 2 * hidden_bit }
}

spec fn is_nearest_whole_root(root: Int, radicand: Int) -> Bool {
  root * (root - 1) < radicand <= root * (root + 1)
}

// The significands are cut into 256 pieces, for each of an even and an odd binade.
const piece_width = 22
const piece_count = hidden_bit >> piece_width

// A cubic's value has this many bits after the root's last place.
const spare_width = 31

// Each power of the offset is scaled down by this many more bits than the one before.
const power_shift = piece_width - 1

// A cubic is never this far out. The term that it leaves out is under 2^21, and rounding its
// coefficients and powers costs under 2^22.
const tolerance = 3 << 21

// Taylor's series for the root, around the middle of one piece.
data Cubic {
  // The root there, plus the tolerance and half of the last place.
  raised_root: Int where 0 <= it <= 1 << 62,
  slope: u32,
  bend: u32,
  twist: u32,
}

// The pieces of an even binade come first.
type Piece = Int where 0 <= it < 2 * piece_count

type CubicTable { entries: List<Cubic> }
  where entries.size == 2 * piece_count, every at, cubic in entries { is_accurate(cubic, at) }

const cubics: CubicTable = CubicTable {
  entries: List.filled_by(2 * piece_count, at => cubic_for(at)),
}

fn middle_of(piece: Piece) -> Magnitude {
  hidden_bit + ((piece % piece_count) << piece_width) + (1 << (piece_width - 1))
}

// What to multiply a significand by, so that its root has the spare bits.
fn scale_of(piece: Piece) -> i128 {
  if piece < piece_count {
    1 << (fraction_width + 2 * spare_width)
  } else {
    2 << (fraction_width + 2 * spare_width)
  }
}

fn cubic_for(piece: Piece) -> Cubic {
  middle = i128(middle_of(piece))
  radicand = middle * scale_of(piece)
  root = Int(1 << 62).partition_point(n => i128(n) * n <= radicand) - 1
  Cubic {
    raised_root: root + tolerance + (1 << (spare_width - 1)),
    slope: nearest(root, 2 * middle),
    bend: nearest(i128(root) << power_shift, 8 * middle * middle),
    twist: nearest(i128(root) << (2 * power_shift), 16 * middle * middle * middle),
  }
}

fn nearest(dividend: i128, divisor: i128) -> u32 {
  require 0 < divisor < 1 << 100, 0 <= dividend < 1 << 110, dividend / divisor <= 1 << 31

  u32((dividend + divisor / 2) / divisor)
}

// Whether a cubic is within the tolerance all across its piece. Its square should be the radicand,
// so this adds up the most that each term of their difference can be.
fn is_accurate(cubic: Cubic, piece: Piece) -> Bool {
  root = i128(cubic.raised_root) - tolerance - (1 << (spare_width - 1))
  (slope, bend, twist) = (i128(cubic.slope), i128(cubic.bend), i128(cubic.twist))
  reach = i128(1 << power_shift)

  constant = root * root - middle_of(piece) * scale_of(piece)
  linear = 2 * root * slope - scale_of(piece)
  quadratic = reach * slope * slope - 2 * root * bend
  third = 2 * root * twist - 2 * reach * slope * bend
  truncation = slope * slope + 2 * slope * bend
  higher = bend * bend + 2 * slope * twist + 2 * bend * twist + twist * twist
  worst = constant.abs()
    + reach * (linear.abs() + quadratic.abs() + third.abs() + truncation + reach * higher)

  least_root = root - reach * (slope + bend + twist)
  worst < tolerance * (2 * least_root - tolerance)
}
