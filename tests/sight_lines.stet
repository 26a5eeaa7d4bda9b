// Judges what `locate` makes of a set of sightings. The fix has to be the plain theodolite's, and
// 64-bit geometry says whether the sight lines pass near enough for it to be given.

import random { Rng }
import ../demo/survey { Place, distance, place_of }
import ../demo/theodolite { Point, Sighting }
import ../demo/trig { Angle, full_turn }
import ./geometry { allowance, farthest_station, hard_elevation, point_at, unit_vector }
import ./outcome { Outcome, fixed, outcome_of }
import ./plain_theodolite as plain

// Describes these sightings if the theodolite shouldn't have answered as it did.
pub fn find_wrong_answer(sightings: [Sighting]) -> Text? {
  answer = outcome_of(() => theodolite.locate(sightings))
  right = right_answers(sightings)
  if right.has(answer) { return none }
  "{sightings} gave {answer}, and not one of {right}"
}

// There's just one, unless a miss is within a thousandth of the allowance, or a distance is within
// a millionth of its limit.
fn right_answers(sightings: [Sighting]) -> List<Outcome> {
  for sighting in sightings {
    Point { east, north, height } = sighting.station
    if not [east, north, height].all(x => x.is_finite()) { return [:refused(:out_of_range)] }
  }

  fix = plain.best_fix(sightings) catch reason { return [:refused(reason)] }
  place = place_of(fix.position)
  farthest = farthest_station(sightings, place)
  misses = sightings.map(sighting => miss(sighting, place) / allowance(farthest))
  reach = farthest / F64(2).powi(128)

  var answers = List<Outcome>()
  if reach >= 1.0 - 1e-6 { answers.push(:refused(:out_of_range)) }
  if reach > 1.0 + 1e-6 { return answers }
  if misses.any(share => share >= 0.999) { answers.push(:refused(:readings_disagree)) }
  if misses.all(share => share <= 1.001) { answers.push(fixed(fix)) }
  answers
}

// How far a place is from the nearest point of a sight line, which only runs forward.
fn miss(sighting: Sighting, place: Place) -> F64 {
  station = place_of(sighting.station)
  along = unit_vector(sighting.bearing, sighting.elevation)
  offset = place - station
  ahead = offset.east * along.east + offset.north * along.north + offset.height * along.height
  distance(offset, along * max(ahead, 0.0))
}

// Two to six sightings of one landmark, of which up to two are spoiled. The survey is from a
// subnormal to 2^130 m across, and may be so far from the origin that rounding spoils it too.
pub fn hard_survey(edit rng: Rng) -> List<Sighting> {
  power = match rng.below(4) {
    0 => rng.between(-284, 128)
    1 => rng.between(126, 128)
    else => rng.between(-8, 16)
  }

  size = (1.0 + rng.float()) * F64(2).powi(power)
  landmark = any_direction(edit rng) * size * F64(2).powi(rng.below(2) * rng.below(22))
  var sightings = List.filled_by(rng.between(2, 6), _ => true_sighting(edit rng, landmark, size))
  farthest = farthest_station(sightings, landmark)
  for _ in 0..rng.below(3) {
    at = rng.below(sightings.size)
    spoil(edit rng, edit sightings[at], allowance(farthest))
  }

  sightings
}

// Round angles make ties and parallel bearings. Some stations are almost at the landmark.
fn true_sighting(edit rng: Rng, landmark: Place, size: F64) -> Sighting {
  is_round = rng.below(2) == 0
  bearing: Angle = if is_round { rng.below(8) * (full_turn / 8) } else { rng.below(full_turn) }
  elevation = if is_round { rng.between(-1, 1) * (full_turn / 8) } else { hard_elevation(edit rng) }

  range = size * rng.float() * if rng.below(8) == 0 { 1e-4 } else { 1.0 }
  Sighting {
    station: point_at(landmark - unit_vector(bearing, elevation) * range),
    bearing,
    elevation,
  }
}

// Misreads an angle, or moves the station by about the allowance. A move in any direction is
// mostly across the sight line, so many misses are close to the allowance.
fn spoil(edit rng: Rng, edit sighting: Sighting, allowed: F64) {
  match rng.below(6) {
    0 => sighting.bearing = rng.below(full_turn)
    1 => sighting.bearing = trig.wrapped(sighting.bearing + full_turn / 2)
    2 => sighting.elevation = hard_elevation(edit rng)
    else => {
      step = any_direction(edit rng) * allowed * (0.98 + 0.2 * rng.float())
      sighting.station = point_at(place_of(sighting.station) + step)
    }
  }
}

fn any_direction(edit rng: Rng) -> Place { unit_vector(rng.below(full_turn), rng.below(full_turn)) }
