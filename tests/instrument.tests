import random

test "any angle gets the plain sine and cosine" (angle: Angle) { expect angle_agrees(angle) }

test "so do the angles around each eighth of a turn" {
  middle = each(0..8) * full_turn / 8
  for offset in -200..=200 { expect angle_agrees(trig.wrapped(middle + offset)) }
}

test "any sightings get the plain fix, or the same refusal" (seed: Int) {
  var rng = random.new(seed)
  for _ in 0..10 { expect fixes_agree(edit rng) }
}
