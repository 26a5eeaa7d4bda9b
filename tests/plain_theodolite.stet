// The instrument's calculations without their tuning, one operation at a time. The tests hold the
// instrument to these answers, bit for bit.

import forty { Float40 }
import ../demo/theodolite { Fix, NoFix, Point, Sighting }
import ../demo/trig { Angle, quarter_turn, wrapped }

// The integer is 2^62 * 2 pi / full_turn. Dividing by 2^62 is exact, so this is only rounded once.
const radians_per_count: Float40 = forty.from_int(2_235_808_474_715).div(forty.from_int(1 << 62))

// Taylor's series after their first terms, highest power first. Up to 45 degrees, what they leave
// out is under a fiftieth of the last place.
const sine_terms: List<Float40> = reciprocals([-39_916_800, 362_880, -5_040, 120, -6])
const cosine_terms: List<Float40> = reciprocals([479_001_600, -3_628_800, 40_320, -720, 24, -2])

fn reciprocals(factorials: [Int]) -> List<Float40> {
  factorials.map(n => forty.one.div(forty.from_int(n)))
}

// The angle is reduced while it's still an integer, so no precision is lost near a multiple of 90
// degrees.
pub fn sin_cos(angle: Angle) -> (Float40, Float40) {
  quarters = (angle + quarter_turn / 2) / quarter_turn
  x = forty.from_int(angle - quarters * quarter_turn).mul(radians_per_count)
  square = x.mul(x)
  sine = x.mul(square).mul_add(polynomial(sine_terms, square), x)
  cosine = square.mul_add(polynomial(cosine_terms, square), forty.one)
  match quarters % 4 {
    0 => (sine, cosine)
    1 => (cosine, sine.neg())
    2 => (sine.neg(), cosine.neg())
    else => (cosine.neg(), sine)
  }
}

// Horner's rule, with one rounding for each term.
fn polynomial(terms: [Float40], x: Float40) -> Float40 {
  require terms.size > 0

  var total = terms[0]
  for term in terms[1..] { total = total.mul_add(x, term) }
  total
}

// The fix before it's held to its sightings, which sight_lines.stet does in 64 bits.
pub fn best_fix(sightings: [Sighting]) -> Fix {
  require sightings.size >= 2

  var pairs = List<(Sighting, Sighting)>()
  for at, a in sightings {
    for b in sightings[at + 1..] {
      // A steep sight would magnify any error in the distance, so the flatter one gives the height.
      pairs.push(if b.elevation.abs() < a.elevation.abs() { (b, a) } else { (a, b) })
    }
  }

  pairs.sort_by(((a, b)) => skew(a, b))  // Ties stay in their order.
  var has_weak_fix = false
  for (first, second) in pairs {
    fix = triangulate(first, second) catch _ { continue }
    if not is_weak(first, second) { return fix }
    has_weak_fix = true
  }

  if has_weak_fix { fail NoFix.weak_geometry }
  triangulate(pairs[0].0, pairs[0].1)  // This fails with the squarest pair's reason.
}

// The bearings are less than a degree from parallel or from opposite, or both sights are steeper
// than 89 degrees.
fn is_weak(a: Sighting, b: Sighting) -> Bool {
  degree = 36_000
  apart = wrapped(a.bearing - b.bearing)
  [0, 180, 360].any(degrees => (apart - degrees * degree).abs() < degree)
    or [a, b].all(sighting => sighting.elevation.abs() > 89 * degree)
}

// How far two bearings are from crossing at a right angle.
fn skew(a: Sighting, b: Sighting) -> Int {
  ((a.bearing - b.bearing).floor_mod(2 * quarter_turn) - quarter_turn).abs()
}

// Finds where two bearings cross, by the law of sines. The height comes from the first sighting.
pub fn triangulate(first: Sighting, second: Sighting) -> Fix {
  // The bearings are subtracted as integers, so even a thin triangle's apex is exact.
  (apex_sine, _) = sin_cos(wrapped(first.bearing - second.bearing))
  if apex_sine.is_zero() { fail NoFix.parallel_bearings }

  baseline_east = second.station.east.sub(first.station.east)
  baseline_north = second.station.north.sub(first.station.north)
  (first_sine, first_cosine) = sin_cos(first.bearing)
  (second_sine, second_cosine) = sin_cos(second.bearing)
  first_miss = cross(baseline_east, baseline_north, first_sine, first_cosine)
  second_miss = cross(baseline_east, baseline_north, second_sine, second_cosine)
  distance = second_miss.div(apex_sine)
  other_distance = first_miss.div(apex_sine)
  if not (baseline_east.is_finite() and baseline_north.is_finite()) { fail NoFix.out_of_range }
  doubts = [baseline_east, baseline_north].map(part => part.abs().div(forty.from_int(1 << 27)))
  if doubts.all(doubt => doubt.is_less(forty.smallest_normal))
      or doubts.any(
        doubt => first_miss.abs().is_at_most(doubt) or second_miss.abs().is_at_most(doubt)
      ) {
    fail NoFix.diverging_bearings
  }

  if not (forty.zero.is_less(distance) and forty.zero.is_less(other_distance)) {
    fail NoFix.diverging_bearings
  }

  (sine, cosine) = sin_cos(wrapped(first.elevation))
  rise = distance.mul(sine).div(cosine)
  fix = Fix {
    position: Point {
      east: distance.mul_add(first_sine, first.station.east),
      north: distance.mul_add(first_cosine, first.station.north),
      height: first.station.height.add(rise),
    },
    range: distance.div(cosine),
  }

  Point { east, north, height } = fix.position
  if not [east, north, height, fix.range].all(x => x.is_finite()) { fail NoFix.out_of_range }
  if not fix.range.mul(fix.range).is_finite() { fail NoFix.out_of_range }  // It's 2^128 or more.
  fix
}

// The cross product of two vectors on the ground.
fn cross(a_east: Float40, a_north: Float40, b_east: Float40, b_north: Float40) -> Float40 {
  a_east.mul_add(b_north, a_north.mul(b_east).neg())
}
