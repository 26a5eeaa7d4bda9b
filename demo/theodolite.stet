// What runs inside the instrument. It turns angles and baselines into positions, on flat ground,
// with nothing but integers and 40-bit arithmetic.

// This covers trig.stet too.
must not panic

import forty { Float40 }
import ./trig { Angle, quarter_turn }

// These are in meters.
pub data Point { east: Float40, north: Float40, height: Float40 }

// An angle above the horizon. A sight that's straight up or down would have no bearing.
pub type Elevation = Int where -quarter_turn < it < quarter_turn

// A bearing runs clockwise from north.
pub data Sighting { station: Point, bearing: Angle, elevation: Elevation }

// The range is the length of the sight line that gave the height.
pub data Fix { position: Point, range: Float40 }

// Bearings count as diverging if one passes so near the other station that the arithmetic can't
// tell on which side. Readings disagree if a sight line misses the fix by more than the allowance.
// The geometry is weak if only weak pairs give a fix.
pub type NoFix =
  | parallel_bearings
  | diverging_bearings
  | out_of_range
  | readings_disagree
  | weak_geometry

// Rounding a baseline, its sines and its products moves a cross product by under 2^-28 of the
// longer of the baseline's two parts. This is twice that.
const cross_error: Float40 = forty.one.div(forty.from_int(1 << 27))

// This is 2^128 m. A shorter range is too little to take east or north past the largest number.
const range_limit: Float40 = forty.from_bits((255 + 128) << 30)

// A sight line may miss a fix by 20 mm, plus a ten-thousandth of the distance to the farthest
// station.
const least_allowance: Float40 = meters(20)
const allowance_per_meter: Float40 = forty.one.div(forty.from_int(10_000))

// Bearings have to cross at a degree or more, and one of the two sights has to be a degree or more
// from vertical. Rounding true readings then moves a fix by under half of the allowance.
const least_crossing = quarter_turn / 90
const steepest_sight = quarter_turn * 89 / 90

pub fn point_from_millimeters(east: Int, north: Int, height: Int) -> Point {
  Point { east: meters(east), north: meters(north), height: meters(height) }
}

fn meters(millimeters: Int) -> Float40 { forty.from_count(millimeters, 1000) }

// Fixes a landmark from the squarest pair of sightings that gives a fix and isn't weak. With three
// stations, that's a good one even on the line through two of them. Every sighting then has to
// agree with it.
pub fn locate(sightings: [Sighting]) -> Fix {
  require sightings.size >= 2
  claim never allocates
  claim every sighting in sightings {
    Point { east, north, height } = sighting.station
    (east.is_finite() and north.is_finite() and height.is_finite()) or fails NoFix.out_of_range
  }

  claim if fails NoFix.parallel_bearings or fails NoFix.diverging_bearings {
    are_all_refused(sightings, sightings.size)
  }

  claim if succeeds { is_from_a_usable_pair(result, sightings) }
  claim if sightings.all(sighting => sighting.station.is_finite()) {
    (fails NoFix.weak_geometry) == has_only_weak_fixes(sightings)
  }

  if not sightings.all(sighting => sighting.station.is_finite()) { fail NoFix.out_of_range }

  fix = best_fix(sightings)
  check_sight_lines(sightings, fix.position)
  fix
}

inline fn Point.is_finite(self) -> Bool {
  @east.is_finite() and @north.is_finite() and @height.is_finite()
}

// Refuses a position that's too far from a station, or else from a sight line. It goes by squares,
// which only underflow for lengths that are far below the least allowance.
simd fn check_sight_lines(sightings: [Sighting], position: Point) {
  var farthest_squared = forty.zero, worst_miss_squared = forty.zero
  for sighting in sightings {
    offset = position.relative_to(sighting.station)
    distance_squared = sum_of_squares(offset.east, offset.north, offset.height)
    farthest_squared = larger(farthest_squared, distance_squared)
    worst_miss_squared = larger(worst_miss_squared, miss_squared(sighting, offset))
  }

  // This comes first, since an offset that overflowed leaves a miss that means nothing.
  farthest = farthest_squared.sqrt()
  if not farthest.is_less(range_limit) { fail NoFix.out_of_range }

  allowance = farthest.mul_add(allowance_per_meter, least_allowance)
  if not worst_miss_squared.is_at_most(allowance.mul(allowance)) { fail NoFix.readings_disagree }
}

// The square of how far a sight line passes from a point at this offset from its station. The
// offset is turned to face along the line. Subtracting squares would round away the whole miss.
inline fn miss_squared(sighting: Sighting, offset: Point) -> Float40 {
  [(bearing_sine, bearing_cosine), (sine, cosine)] =
    trig.sin_cos_each([sighting.bearing, sighting.elevation])
  ahead = offset.east.mul_add(bearing_sine, offset.north.mul(bearing_cosine))
  beside = cross(offset.east, offset.north, bearing_sine, bearing_cosine)
  above = offset.height.mul_add(cosine, ahead.mul(sine).neg())
  along = offset.height.mul_add(sine, ahead.mul(cosine))

  // The line only runs forward, so it's the station that's nearest to a point behind it.
  sum_of_squares(beside, above, if along.is_sign_negative() { along } else { forty.zero })
}

inline fn Point.relative_to(self, origin: Point) -> Point {
  Point {
    east: @east.sub(origin.east),
    north: @north.sub(origin.north),
    height: @height.sub(origin.height),
  }
}

inline fn sum_of_squares(a: Float40, b: Float40, c: Float40) -> Float40 {
  a.mul_add(a, b.mul_add(b, c.mul(c)))
}

// The fix from `best_pair`. That's nearly always the squarest, so trying it first saves the search.
inline fn best_fix(sightings: [Sighting]) -> Fix {
  require sightings.size >= 2
  claim if fails and not fails NoFix.weak_geometry { are_all_refused(sightings, sightings.size) }

  fix_from(squarest_pair(sightings)) catch _ { fix_from(best_pair(sightings)) }
}

// A weak pair is crossed too, since one that gives no fix keeps its own reason.
inline fn fix_from(pair: (Sighting, Sighting)) -> Fix {
  fix = triangulate(pair.0, pair.1)
  if is_weak(pair) { fail NoFix.weak_geometry }
  fix
}

// The two sightings that `locate` goes by. They're the pair of least rank that gives a fix, or the
// squarest of all if none does.
pub fn best_pair(sightings: [Sighting]) -> (Sighting, Sighting) {
  require sightings.size >= 2
  claim gives_fix(result) or are_all_refused(sightings, sightings.size)
  claim is_pair_of(result, sightings)
  claim are_all_passed_over(sightings, sightings.size)
    or (gives_fix(result) and not is_weak(result))

  var best = squarest_pair(sightings), least_rank = Int.max_value()
  for a in 0..sightings.size {
    for b in a + 1..sightings.size {
      invariant if least_rank < quarter_turn {
        not is_weak(best)
      } else {
        are_all_passed_over(sightings, a)
          and every k in a + 1..b { is_passed_over(flatter_first(sightings[a], sightings[k])) }
      }

      invariant if least_rank < Int.max_value() {
        gives_fix(best)
      } else {
        are_all_refused(sightings, a)
          and every k in a + 1..b { not gives_fix(flatter_first(sightings[a], sightings[k])) }
      }

      pair = flatter_first(sightings[a], sightings[b])
      candidate = rank(pair)
      if candidate < least_rank and gives_fix(pair) { (best, least_rank) = (pair, candidate) }
    }
  }

  best
}

inline fn squarest_pair(sightings: [Sighting]) -> (Sighting, Sighting) {
  require sightings.size >= 2
  claim is_pair_of(result, sightings)

  var first = 0, second = 1, least_skew = Int.max_value()
  for a in 0..sightings.size {
    for b in a + 1..sightings.size {
      candidate = skew(sightings[a].bearing, sightings[b].bearing)
      if candidate < least_skew { (first, second, least_skew) = (a, b, candidate) }
    }
  }

  flatter_first(sightings[first], sightings[second])
}

fn gives_fix(pair: (Sighting, Sighting)) -> Bool {
  _ = triangulate(pair.0, pair.1) catch _ { return false }
  true
}

// Whether none of the first `count` sightings gives a fix with any that follows it.
spec fn are_all_refused(sightings: [Sighting], count: Int) -> Bool {
  every a in 0..min(count, sightings.size) {
    every b in a + 1..sightings.size { not gives_fix(flatter_first(sightings[a], sightings[b])) }
  }
}

spec fn is_passed_over(pair: (Sighting, Sighting)) -> Bool { is_weak(pair) or not gives_fix(pair) }

// Whether each of the first `count` sightings is passed over with every one that follows it.
spec fn are_all_passed_over(sightings: [Sighting], count: Int) -> Bool {
  every a in 0..min(count, sightings.size) {
    every b in a + 1..sightings.size { is_passed_over(flatter_first(sightings[a], sightings[b])) }
  }
}

spec fn has_only_weak_fixes(sightings: [Sighting]) -> Bool {
  are_all_passed_over(sightings, sightings.size) and not are_all_refused(sightings, sightings.size)
}

spec fn is_pair_of(pair: (Sighting, Sighting), sightings: [Sighting]) -> Bool {
  any a in 0..sightings.size {
    any b in a + 1..sightings.size { identical(pair, flatter_first(sightings[a], sightings[b])) }
  }
}

// Whether this is the very fix that two of the sightings give, and they aren't a weak pair.
spec fn is_from_a_usable_pair(fix: Fix, sightings: [Sighting]) -> Bool {
  any a in 0..sightings.size {
    any b in a + 1..sightings.size {
      pair = flatter_first(sightings[a], sightings[b])
      not is_weak(pair) and (identical(fix, triangulate(pair.0, pair.1)) catch _ { false })
    }
  }
}

// A steep sight would magnify any error in the distance, so the flatter one gives the height.
inline fn flatter_first(a: Sighting, b: Sighting) -> (Sighting, Sighting) {
  if b.elevation.abs() < a.elevation.abs() { (b, a) } else { (a, b) }
}

// Squarer pairs come first, but a weak one comes after every other.
inline fn rank(pair: (Sighting, Sighting)) -> Int {
  if is_weak(pair) { quarter_turn } else { skew(pair.0.bearing, pair.1.bearing) }
}

// Whether a pair's bearings are too near parallel or opposite, or its sights are both too steep,
// for its readings to settle a position.
inline fn is_weak(pair: (Sighting, Sighting)) -> Bool {
  (a, b) = pair
  quarter_turn - skew(a.bearing, b.bearing) < least_crossing
    or min(a.elevation.abs(), b.elevation.abs()) > steepest_sight
}

// How far two bearings are from crossing at a right angle.
inline fn skew(a: Angle, b: Angle) -> Int {
  (((a - b).abs() - 2 * quarter_turn).abs() - quarter_turn).abs()
}

// Finds where two bearings cross, by the law of sines. The height comes from the first sighting.
// There are no vectors here, but `simd` gets it a copy with x86's newer shifts and counts of zeros.
pub simd fn triangulate(first: Sighting, second: Sighting) -> Fix {
  baseline_east = second.station.east.sub(first.station.east)
  baseline_north = second.station.north.sub(first.station.north)

  // The bearings are subtracted as integers, so even a thin triangle's apex is exact.
  [(first_sine, first_cosine), (second_sine, second_cosine), (sine, cosine), (apex_sine, _)] =
    trig.sin_cos_each([
      first.bearing,
      second.bearing,
      first.elevation,
      first.bearing - second.bearing,
    ])
  if apex_sine.is_zero() { fail NoFix.parallel_bearings }
  if not (baseline_east.is_finite() and baseline_north.is_finite()) { fail NoFix.out_of_range }

  // `cross_error` doesn't hold among the subnormals, so stations that close count as one.
  doubt = larger(baseline_east.abs(), baseline_north.abs()).mul(cross_error)
  if doubt.is_zero() or doubt.is_subnormal() { fail NoFix.diverging_bearings }

  first_miss = cross(baseline_east, baseline_north, first_sine, first_cosine)
  second_miss = cross(baseline_east, baseline_north, second_sine, second_cosine)
  if not (leans_in(first_miss, apex_sine, doubt) and leans_in(second_miss, apex_sine, doubt)) {
    fail NoFix.diverging_bearings
  }

  distance = second_miss.div(apex_sine)
  rise = distance.mul(sine).div(cosine)
  fix = Fix {
    position: Point {
      east: distance.mul_add(first_sine, first.station.east),
      north: distance.mul_add(first_cosine, first.station.north),
      height: first.station.height.add(rise),
    },
    range: distance.div(cosine),
  }

  if not (fix.range.is_less(range_limit) and fix.position.height.is_finite()) {
    fail NoFix.out_of_range
  }

  fix
}

// Whether a bearing that misses the other station by this much surely passes it on the side where
// the two bearings converge.
inline fn leans_in(miss: Float40, apex_sine: Float40, doubt: Float40) -> Bool {
  miss.is_sign_negative() == apex_sine.is_sign_negative() and doubt.is_less(miss.abs())
}

inline fn larger(a: Float40, b: Float40) -> Float40 {
  if a.is_less(b) { b } else { a }
}

// The cross product of two vectors on the ground.
inline fn cross(a_east: Float40, a_north: Float40, b_east: Float40, b_north: Float40) -> Float40 {
  a_east.mul_add(b_north, a_north.mul(b_east).neg())
}
