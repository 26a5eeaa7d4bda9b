// Holds `locate` to the landmark itself, when every reading is true. This knows nothing of which
// pair it should use, or which it should refuse.

import random { Rng }
import ../demo/survey { Place, distance, place_of, sight }
import ../demo/theodolite { Sighting }
import ../demo/trig { full_turn, quarter_turn }
import ./geometry { allowance, farthest_station, point_at, unit_vector }

const degree = full_turn / 360

// What's promised of true readings holds while each coordinate is under this many meters in size.
const coordinate_limit = 1e7

// Each reading is right to the nearest count, from its station as the instrument holds it.
pub data TrueSurvey { landmark: Place, sightings: List<Sighting> }

// Describes the survey if it's said to disagree, or its fix is over the allowance from the
// landmark.
pub fn TrueSurvey.find_harm(self) -> Text? {
  fix = theodolite.locate(@sightings) catch reason {
    return if reason is :readings_disagree { "{self} was said to disagree" } else { none }
  }

  place = place_of(fix.position)
  error = distance(place, @landmark)
  if error <= allowance(farthest_station(@sightings, place)) { return none }
  "{self} was fixed {error} m out"
}

// Two to five sightings, with ranges from millimeters to the limit. Most stations are nearly in one
// line with the landmark, and many are nearly above or below it.
pub fn true_survey(edit rng: Rng) -> TrueSurvey {
  spread = if rng.below(2) == 0 { coordinate_limit } else { any_length(edit rng) }
  landmark =
    Place { east: signed(edit rng), north: signed(edit rng), height: signed(edit rng) } * spread
  size = any_length(edit rng)
  heading = rng.below(full_turn)
  count = rng.between(2, 5)

  var sightings = List<Sighting>()
  while sightings.size < count {
    along = unit_vector(heading + turn(edit rng), tilt(edit rng))
    range = if rng.below(4) == 0 { any_length(edit rng) } else { size * (0.5 + rng.float()) }
    station = point_at(landmark - along * range)
    place = place_of(station)
    if is_in_limits(place) and sight(station, landmark - place) is some(sighting) {
      sightings.push(sighting)
    }
  }

  TrueSurvey { landmark, sightings }
}

fn is_in_limits(place: Place) -> Bool {
  [place.east, place.north, place.height].all(x => x.abs() < coordinate_limit)
}

// How far a bearing is from the survey's heading.
fn turn(edit rng: Rng) -> Int {
  match rng.below(4) {
    0 => rng.below(full_turn)
    1 => 0
    else => rng.below(2) * 2 * quarter_turn + either_sign(edit rng) * small_angle(edit rng)
  }
}

// Half are nearly straight up or down.
fn tilt(edit rng: Rng) -> Int {
  if rng.below(2) == 0 { return rng.between(-quarter_turn, quarter_turn) }
  either_sign(edit rng) * (quarter_turn - small_angle(edit rng))
}

// From a count to a few degrees. Half are about a degree, where a fix that's given is at its worst.
fn small_angle(edit rng: Rng) -> Int {
  if rng.below(2) == 0 { degree + rng.between(-2, 2) } else { 1 + rng.below(1 << rng.below(18)) }
}

// From a millimeter to the limit, with each power of ten as likely as the next.
fn any_length(edit rng: Rng) -> F64 { coordinate_limit * F64(10).pow(-10.0 * rng.float()) }

fn signed(edit rng: Rng) -> F64 { F64(either_sign(edit rng)) * rng.float() }

fn either_sign(edit rng: Rng) -> Int { 2 * rng.below(2) - 1 }
