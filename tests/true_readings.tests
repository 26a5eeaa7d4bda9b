import random

test "true readings never disagree, and any fix from them is near the landmark" (seed: Int) {
  var rng = random.new(seed)
  for _ in 0..50 { expect true_survey(edit rng).find_harm() is none }
}

test "most of the true surveys get a fix" {
  var rng = random.new(1), fixed = 0
  for _ in 0..2000 {
    _ = theodolite.locate(true_survey(edit rng).sightings) catch _ { continue }
    fixed += 1
  }

  expect fixed > 1000
}
