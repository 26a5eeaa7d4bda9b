// Checks the theodolite's refusals and fixes against the geometry, as it's worked out in 64-bit
// floats.

import forty
import random { Rng }
import ../demo/measure { radians, widened }
import ../demo/survey
import ../demo/theodolite { Point, Sighting }
import ../demo/trig { Angle, full_turn }
import ./geometry { hard_elevation, narrowed }

// Tries two sightings, and describes them if the theodolite shouldn't have answered as it did.
pub fn find_misjudgment(edit rng: Rng) -> Text? {
  (first, second) = hard_pair(edit rng)
  lean = least_lean(first, second)
  is_fixed = has_fix(first, second)

  // Under 1e-12, even these floats can't be sure. The instrument may refuse under 1e-8, or on a
  // baseline that's nearly too short for the format.
  may_refuse = lean < 1e-8 or baseline(first, second) < 1e-68
  if (is_fixed and lean > 1e-12) or (not is_fixed and may_refuse) { return none }
  "{described(first)} and {described(second)} lean by {lean}, but is_fixed is {is_fixed}"
}

// Tries a landmark at any height, and describes it if its position or its range is wrong.
pub fn find_wrong_fix(edit rng: Rng) -> Text? {
  (level, second) = hard_pair(edit rng)
  if not has_fix(level, second) { return none }  // `find_misjudgment` checks those.

  length = baseline(level, second)
  var first = Sighting { ..level, elevation: hard_elevation(edit rng) }
  first.station.height = narrowed(length * (rng.float() - 0.5))
  truth = survey.intersection(first, second)
  range = survey.distance(truth, survey.place_of(first.station))

  // Rounding costs a few parts in a billion of the baseline. A thin triangle magnifies that, and so
  // does a steep sight.
  apex_sine = radians(first.bearing - second.bearing).sin().abs()
  tolerance = 1e-8 * length / apex_sine / radians(first.elevation).cos()

  sights = "{described(first)} at an elevation of {first.elevation} and {described(second)}"
  fix = theodolite.triangulate(first, second) catch reason {
    if reason is :out_of_range and range + tolerance >= F64(2).powi(128) { return none }
    return "{sights} have a range of {range}, but were refused as {reason}"
  }

  miss = survey.distance(survey.place_of(fix.position), truth)
  range_miss = (widened(fix.range) - range).abs()
  if miss <= tolerance and range_miss <= tolerance { return none }
  "{sights} have a range of {range}, but miss that by {range_miss} and the position by {miss}"
}

fn has_fix(first: Sighting, second: Sighting) -> Bool {
  _ = theodolite.triangulate(first, second) catch _ { return false }
  true
}

fn described(sighting: Sighting) -> Text {
  "{sighting.bearing} from ({sighting.station.east}, {sighting.station.north})"
}

fn baseline(first: Sighting, second: Sighting) -> F64 {
  survey.distance(survey.place_of(first.station), survey.place_of(second.station))
}

// Bearings meet if each leaves the baseline on the side that they converge toward. This is the sine
// of the smaller of those angles, which is negative for one on the wrong side.
fn least_lean(first: Sighting, second: Sighting) -> F64 {
  east = widened(second.station.east) - widened(first.station.east)
  north = widened(second.station.north) - widened(first.station.north)
  apex = trig.wrapped(first.bearing - second.bearing)
  if apex % (full_turn / 2) == 0 or (east == 0.0 and north == 0.0) { return 0.0 }

  side = if apex < full_turn / 2 { 1.0 } else { -1.0 }
  heading = east.atan2(north)
  min(
    side * (heading - radians(first.bearing)).sin(),
    side * (heading - radians(second.bearing)).sin(),
  )
}

// The baseline runs in any direction, and is from a subnormal to 2^100 meters long. It's laid along
// one of the circle's marks, so that a bearing can miss the other station by a hair.
fn hard_pair(edit rng: Rng) -> (Sighting, Sighting) {
  heading = if rng.below(4) == 0 { rng.below(8) * (full_turn / 8) } else { rng.below(full_turn) }
  power = if rng.below(4) == 0 { rng.between(-284, -220) } else { rng.between(-220, 99) }
  length = (1.0 + rng.float()) * F64(2).powi(power)
  reach = length * F64(rng.below(3))
  (east, north) = (reach * (rng.float() - 0.5), reach * (rng.float() - 0.5))
  far = station(east + length * radians(heading).sin(), north + length * radians(heading).cos())
  (
    Sighting { station: station(east, north), bearing: bearing(edit rng, heading), elevation: 0 },
    Sighting { station: far, bearing: bearing(edit rng, heading), elevation: 0 },
  )
}

// Most are along the baseline, one way or the other, or a count or two off it.
fn bearing(edit rng: Rng, heading: Angle) -> Angle {
  if rng.below(3) == 0 { return rng.below(full_turn) }
  trig.wrapped(heading + rng.below(2) * (full_turn / 2) + rng.below(2) * rng.between(-2, 2))
}

fn station(east: F64, north: F64) -> Point {
  Point { east: narrowed(east), north: narrowed(north), height: forty.zero }
}
