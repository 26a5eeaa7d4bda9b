import random
import ./sight_lines

test "true readings never disagree, and any fix from them is near the landmark" (seed: Int) {
  var rng = random.new(seed)
  for _ in 0..50 { expect true_survey(edit rng).find_harm() is none }
}

// These surveys have many pairs that are only just weak, or only just not.
test "a true survey is refused just when the model refuses it" (seed: Int) {
  var rng = random.new(seed)
  for _ in 0..50 {
    expect sight_lines.find_wrong_answer(true_survey(edit rng).sightings) is none
  }
}

test "most of the true surveys get a fix" {
  var rng = random.new(1), fixed = 0
  for _ in 0..2000 {
    _ = theodolite.locate(true_survey(edit rng).sightings) catch _ { continue }
    fixed += 1
  }

  expect fixed > 1000
}
