// Compares the instrument with its plain version, bit for bit.

import forty { Float40 }
import random { Rng }
import ../demo/survey
import ../demo/theodolite { Point, Sighting }
import ../demo/trig { Angle, full_turn, quarter_turn }
import ./outcome { outcome_of }
import ./plain_theodolite as plain
import ./samples
import ./sight_lines

pub fn angle_agrees(angle: Angle) -> Bool {
  (plain_sine, plain_cosine) = plain.sin_cos(angle)
  negative = if angle == 0 { 0 } else { angle - full_turn }
  trig.sin_cos_each([angle, negative]).all(
    ((sine, cosine)) => sine.bits() == plain_sine.bits() and cosine.bits() == plain_cosine.bits()
  )
}

// Tries a landmark of the survey, and then some sightings that no survey would give. It describes
// the first that the two instruments differ on.
pub fn find_wrong_fix(edit rng: Rng) -> Text? {
  real = survey.sightings_of(survey.random_landmark(edit rng))
  made_up = List.filled_by(rng.between(2, 5), _ => any_sighting(edit rng))
  find_difference(real) else find_difference(made_up)
}

// Made-up sightings seldom agree, so their fix is compared even where `locate` goes on to refuse
// it. So is the fix from every pair, even one that's weak.
fn find_difference(sightings: [Sighting]) -> Text? {
  for first in sightings {
    for second in sightings {
      actual = outcome_of(() => theodolite.triangulate(first, second))
      expected = outcome_of(() => plain.triangulate(first, second))
      if actual != expected {
        return "{first} and {second} gave {actual}, and not {expected}"
      }
    }
  }

  actual = outcome_of(() => theodolite.best_fix(sightings))
  expected = outcome_of(() => plain.best_fix(sightings))
  if actual != expected {
    return "the best pair of {sightings} gave {actual}, and not {expected}"
  }

  sight_lines.find_wrong_answer(sightings)
}

fn any_sighting(edit rng: Rng) -> Sighting {
  station = Point {
    east: coordinate(edit rng),
    north: coordinate(edit rng),
    height: coordinate(edit rng),
  }

  // Round angles make pairs that cross equally squarely, and sights that are equally flat.
  step = if rng.below(2) == 0 { 1 } else { quarter_turn / 2 }
  steepest = (quarter_turn - 1) / step
  Sighting {
    station,
    bearing: rng.below(full_turn / step) * step,
    elevation: rng.between(-steepest, steepest) * step,
  }
}

fn coordinate(edit rng: Rng) -> Float40 {
  if rng.below(4) == 0 { return forty.from_bits(u64(samples.number(edit rng))) }
  forty.from_int(rng.between(-5000, 5000))
}
