// Sines and cosines in 40-bit arithmetic, from polynomials.

import forty { Float40, Polynomial }

// The instrument's circles read to a tenth of an arcsecond.
pub const full_turn = 12_960_000
pub const quarter_turn = full_turn / 4

pub type Angle = Int where 0 <= it < full_turn

// An angle that may be negative, such as an elevation or a difference of bearings.
pub type SignedAngle = Int where -full_turn < it < full_turn

// Brings any count of tenths of an arcsecond onto the circle.
pub fn wrapped(count: Int) -> Angle { count.floor_mod(full_turn) }

// The integer is 2^62 * 2 pi / full_turn. Dividing by 2^62 is exact, so this is only rounded once.
const radians_per_count: Float40 = forty.from_int(2_235_808_474_715).div(forty.from_int(1 << 62))

// Taylor's series in the square of the angle, highest power first. The sine's is for what follows
// its first term. Up to 45 degrees, what they leave out is under a fiftieth of the last place.
const sine_series: Polynomial<4> = series(-39_916_800, [362_880, -5_040, 120, -6])
const cosine_series: Polynomial<6> = series(479_001_600, [-3_628_800, 40_320, -720, 24, -2, 1])

fn series<n>(leading: Int, factorials: [Int; n]) -> Polynomial<n> {
  var coefficients = [forty.zero; n]
  for at, factorial in factorials { coefficients[at] = reciprocal(factorial) }
  Polynomial.new(reciprocal(leading), coefficients)
}

fn reciprocal(n: Int) -> Float40 { forty.one.div(forty.from_int(n)) }

pub fn sin_cos(angle: SignedAngle) -> (Float40, Float40) { sin_cos_each([angle])[0] }

// The sines and cosines of a few angles. Each stage is done for all of them before the next, since
// the steps for one angle have to wait for each other.
pub inline fn sin_cos_each<n>(angles: [SignedAngle; n]) -> [(Float40, Float40); n] {
  // An angle is reduced while it's still an integer, so no precision is lost near a multiple of 90
  // degrees.
  var quarters = [0; n], radians = [forty.zero; n], squares = [forty.zero; n]
  for k in 0..n {
    positive = angles[k] + full_turn
    quarters[k] = (positive + quarter_turn / 2) / quarter_turn
    radians[k] = forty.from_int(positive - quarters[k] * quarter_turn)
  }

  for k in 0..n { radians[k] = radians[k].mul(radians_per_count) }
  for k in 0..n { squares[k] = radians[k].mul(radians[k]) }
  sine_tails = sine_series.at_each(squares)
  cosines = cosine_series.at_each(squares)

  var cubes = [forty.zero; n], answers = [(forty.zero, forty.zero); n]
  for k in 0..n { cubes[k] = radians[k].mul(squares[k]) }
  for k in 0..n {
    answers[k] = turned(cubes[k].mul_add(sine_tails[k], radians[k]), cosines[k], quarters[k])
  }

  answers
}

// Each quarter turn moves a sine and cosine one place along. A branch on that couldn't be
// predicted.
inline fn turned(sine: Float40, cosine: Float40, quarters: Int) -> (Float40, Float40) {
  cycle = [sine, cosine, sine.neg(), cosine.neg(), sine]
  (cycle[quarters & 3], cycle[(quarters & 3) + 1])
}
