// Compares the instrument with its plain version, bit for bit.

import forty { Float40 }
import random { Rng }
import ../demo/survey
import ../demo/theodolite { Fix, Point, Sighting }
import ../demo/trig { Angle, full_turn, quarter_turn }
import ./plain_theodolite as plain
import ./samples
import ./sight_lines

pub fn angle_agrees(angle: Angle) -> Bool {
  (plain_sine, plain_cosine) = plain.sin_cos(angle)
  negative = if angle == 0 { 0 } else { angle - full_turn }
  trig.sin_cos_each([angle, negative]).all(
    ((sine, cosine)) => sine.bits() == plain_sine.bits() and cosine.bits() == plain_cosine.bits()
  )
}

// Tries a landmark of the survey, and then some sightings that no survey would give.
pub fn fixes_agree(edit rng: Rng) -> Bool {
  real = survey.sightings_of(survey.random_landmark(edit rng))
  made_up = List.filled_by(rng.between(2, 5), _ => any_sighting(edit rng))
  fix_agrees(real) and fix_agrees(made_up)
}

// Made-up sightings seldom agree, so their fix is compared even where `locate` goes on to refuse
// it. So is the fix from every pair, even one that's weak.
fn fix_agrees(sightings: [Sighting]) -> Bool {
  tuned = described(theodolite.best_fix(sightings)) catch reason { "{reason}" }
  untuned = described(plain.best_fix(sightings)) catch reason { "{reason}" }
  tuned == untuned
    and sightings.all(first => sightings.all(second => crossing_agrees(first, second)))
    and sight_lines.find_wrong_answer(sightings) is none
}

fn crossing_agrees(first: Sighting, second: Sighting) -> Bool {
  tuned = described(theodolite.triangulate(first, second)) catch reason { "{reason}" }
  untuned = described(plain.triangulate(first, second)) catch reason { "{reason}" }
  tuned == untuned
}

fn described(fix: Fix) -> Text {
  "{[fix.position.east, fix.position.north, fix.position.height, fix.range].map(x => x.bits())}"
}

fn any_sighting(edit rng: Rng) -> Sighting {
  station = Point {
    east: coordinate(edit rng),
    north: coordinate(edit rng),
    height: coordinate(edit rng),
  }

  // Round angles make pairs that cross equally squarely, and sights that are equally flat.
  step = if rng.below(2) == 0 { 1 } else { quarter_turn / 2 }
  steepest = (quarter_turn - 1) / step
  Sighting {
    station,
    bearing: rng.below(full_turn / step) * step,
    elevation: rng.between(-steepest, steepest) * step,
  }
}

fn coordinate(edit rng: Rng) -> Float40 {
  if rng.below(4) == 0 { return forty.from_bits(u64(samples.number(edit rng))) }
  forty.from_int(rng.between(-5000, 5000))
}
