import random
import ./counts
import ./exact

test "any angle gets the plain sine and cosine" (angle: Angle) { expect angle_agrees(angle) }

test "the angles around each eighth of a turn get the plain sine and cosine" {
  middle = each(0..8) * full_turn / 8
  for offset in -200..=200 { expect angle_agrees(trig.wrapped(middle + offset)) }
}

test "any sightings get the plain fix, or the same refusal" (seed: Int) {
  var rng = random.new(seed)
  for _ in 0..10 { expect find_wrong_fix(edit rng) is none }
}

test "each coordinate of a station is the exact one rounded once" (seed: Int) {
  var rng = random.new(seed)
  millimeters = List.filled_by(3, _ => counts.hard_count(edit rng, 1000))
  point = theodolite.point_from_millimeters(millimeters[0], millimeters[1], millimeters[2])
  expect [point.east, point.north, point.height].map(x => Int(x.bits()))
    == millimeters.map(count => exact.from_count(count, 1000))
}
