// Sines and cosines in 40-bit arithmetic, from polynomials.

import arrays
import forty { Float40, Polynomial }

// The instrument's circles read to a tenth of an arcsecond.
pub const full_turn = 12_960_000
pub const quarter_turn = full_turn / 4

pub type Angle = Int where 0 <= it < full_turn

// Brings any count of tenths of an arcsecond onto the circle.
pub fn wrapped(count: Int) -> Angle { count.floor_mod(full_turn) }

// The integer is 2^62 * 2 pi / full_turn. Dividing by 2^62 is exact, so this is only rounded once.
const radians_per_count: Float40 = forty.from_int(2_235_808_474_715).div(forty.from_int(1 << 62))

// Taylor's series in the square of the angle, highest power first. The sine's is for what follows
// its first term. Up to 45 degrees, what they leave out is under a fiftieth of the last place.
const sine_series: Polynomial<4> = series(-39_916_800, [362_880, -5_040, 120, -6])
const cosine_series: Polynomial<6> = series(479_001_600, [-3_628_800, 40_320, -720, 24, -2, 1])

fn series<n>(leading: Int, factorials: [Int; n]) -> Polynomial<n> {
  Polynomial.new(reciprocal(leading), arrays.map(factorials, reciprocal))
}

fn reciprocal(n: Int) -> Float40 { forty.one.div(forty.from_int(n)) }

pub inline fn sin_cos(angle: Angle) -> (Float40, Float40) {
  near = reduced(angle)
  sine = near.sine()
  cosine = near.cosine()

  // Each quarter turn moves both one place along. A branch on that couldn't be predicted.
  cycle = [sine, cosine, sine.neg(), cosine.neg(), sine]
  (cycle[near.quarters], cycle[near.quarters + 1])
}

// The sine alone, which takes only one of the polynomials.
pub inline fn sin(angle: Angle) -> Float40 {
  near = reduced(angle)
  value = if near.quarters % 2 == 0 { near.sine() } else { near.cosine() }
  [value, value.neg()][near.quarters / 2]
}

// An angle, as some quarter turns and up to 45 degrees either way, which is in radians.
data Reduced { quarters: Int where 0 <= it < 4, radians: Float40, square: Float40 }

// The angle is reduced while it's still an integer, so no precision is lost near a multiple of 90
// degrees.
inline fn reduced(angle: Angle) -> Reduced {
  quarters = (angle + quarter_turn / 2) / quarter_turn
  radians = forty.from_int(angle - quarters * quarter_turn).mul(radians_per_count)
  Reduced { quarters: quarters % 4, radians, square: radians.mul(radians) }
}

inline fn Reduced.sine(self) -> Float40 {
  @radians.mul(@square).mul_add(sine_series.at(@square), @radians)
}

inline fn Reduced.cosine(self) -> Float40 { cosine_series.at(@square) }
