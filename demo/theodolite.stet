// What runs inside the instrument. It turns angles and baselines into positions, on flat ground,
// with nothing but integers and 40-bit arithmetic.
//
// `locate` has three jobs, each in a part of its own: choosing a pair of sightings, crossing their
// bearings, and checking every sight line against the fix. This file has what they share.

// This covers the parts, and trig.stet too.
must not panic

import forty { Float40 }
import ./trig { Angle, quarter_turn }

part theodolite/pairs
part theodolite/crossing
part theodolite/sight_lines
part theodolite/meaning

// These are in meters.
pub data Point { east: Float40, north: Float40, height: Float40 }

// An angle above the horizon. A sight that's straight up or down would have no bearing.
pub type Elevation = Int where -quarter_turn < it < quarter_turn

// A bearing runs clockwise from north.
pub data Sighting { station: Point, bearing: Angle, elevation: Elevation }

// The range is the length of the sight line that gave the height.
pub data Fix { position: Point, range: Float40 }

// Bearings count as diverging if one passes so near the other station that the arithmetic can't
// tell on which side. Readings disagree if a sight line misses the fix by more than the allowance.
// The geometry is weak if only weak pairs give a fix.
pub type NoFix =
  | parallel_bearings
  | diverging_bearings
  | out_of_range
  | readings_disagree
  | weak_geometry

// This is 2^128 m. A shorter range is too little to take east or north past the largest number.
const range_limit: Float40 = forty.from_bits((255 + 128) << 30)

pub fn point_from_millimeters(east: Int, north: Int, height: Int) -> Point {
  Point { east: meters(east), north: meters(north), height: meters(height) }
}

fn meters(millimeters: Int) -> Float40 { forty.from_count(millimeters, 1000) }

// Fixes a landmark from the squarest pair of sightings that gives a fix and isn't weak. With three
// stations, that's a good one even on the line through two of them. Every sighting then has to
// agree with it.
pub fn locate(sightings: [Sighting]) -> Fix {
  require sightings.size >= 2
  claim never allocates
  claim every sighting in sightings {
    Point { east, north, height } = sighting.station
    (east.is_finite() and north.is_finite() and height.is_finite()) or fails NoFix.out_of_range
  }

  claim if fails NoFix.parallel_bearings or fails NoFix.diverging_bearings {
    are_all_refused(sightings)
  }

  claim if succeeds { is_from_a_usable_pair(result, sightings) }
  claim if sightings.all(sighting => sighting.station.is_finite()) {
    (fails NoFix.weak_geometry) == has_only_weak_fixes(sightings)
  }

  if not sightings.all(sighting => sighting.station.is_finite()) { fail NoFix.out_of_range }

  fix = best_fix(sightings)
  check_sight_lines(sightings, fix.position)
  fix
}

inline fn Point.is_finite(self) -> Bool {
  @east.is_finite() and @north.is_finite() and @height.is_finite()
}

inline fn larger(a: Float40, b: Float40) -> Float40 {
  if a.is_less(b) { b } else { a }
}

// The cross product of two vectors on the ground.
inline fn cross(a_east: Float40, a_north: Float40, b_east: Float40, b_north: Float40) -> Float40 {
  a_east.mul_add(b_north, a_north.mul(b_east).neg())
}
