import random
import ../demo/theodolite { NoFix }

test "at any scale, a fix is given just when every sight line passes near enough" (seed: Int) {
  var rng = random.new(seed)
  for _ in 0..50 { expect find_wrong_answer(hard_survey(edit rng)) is none }
}

test "the hard surveys get every kind of answer" {
  var rng = random.new(1)
  surveys = List.filled_by(2000, _ => hard_survey(edit rng))
  answers = surveys.map(sightings => outcome_of(() => theodolite.locate(sightings)))
  expect answers.count(answer => answer is :fixed(_)) > 500
  for reason in NoFix.all {
    expect answers.count(answer => answer == :refused(reason)) > 10
  }
}
