// Sines and cosines in 40-bit arithmetic, from polynomials.

import forty { Float40 }

// The instrument's circles read to a tenth of an arcsecond.
pub const full_turn = 12_960_000
pub const quarter_turn = full_turn / 4

pub type Angle = Int where 0 <= it < full_turn

// Brings any count of tenths of an arcsecond onto the circle.
pub fn wrapped(count: Int) -> Angle { count.floor_mod(full_turn) }

// The integer is 2^62 * 2 pi / full_turn. Dividing by 2^62 is exact, so this is only rounded once.
const radians_per_count: Float40 = forty.from_int(2_235_808_474_715).div(forty.from_int(1 << 62))

// Taylor's series after their first terms, highest power first. Up to 45 degrees, what they leave
// out is under a fiftieth of the last place.
const sine_terms: List<Float40> = reciprocals([-39_916_800, 362_880, -5_040, 120, -6])
const cosine_terms: List<Float40> = reciprocals([479_001_600, -3_628_800, 40_320, -720, 24, -2])

fn reciprocals(factorials: [Int]) -> List<Float40> {
  factorials.map(n => forty.one.div(forty.from_int(n)))
}

// The angle is reduced while it's still an integer, so no precision is lost near a multiple of 90
// degrees.
pub fn sin_cos(angle: Angle) -> (Float40, Float40) {
  quarters = (angle + quarter_turn / 2) / quarter_turn
  x = forty.from_int(angle - quarters * quarter_turn).mul(radians_per_count)
  square = x.mul(x)
  sine = x.mul(square).mul_add(polynomial(sine_terms, square), x)
  cosine = square.mul_add(polynomial(cosine_terms, square), forty.one)
  match quarters % 4 {
    0 => (sine, cosine)
    1 => (cosine, sine.neg())
    2 => (sine.neg(), cosine.neg())
    else => (cosine.neg(), sine)
  }
}

// Horner's rule, with one rounding for each term.
fn polynomial(terms: [Float40], x: Float40) -> Float40 {
  require terms.size > 0

  var total = terms[0]
  for term in terms[1..] { total = total.mul_add(x, term) }
  total
}
