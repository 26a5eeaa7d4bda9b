import random

test "on any baseline, there's a fix just when the bearings meet" (seed: Int) {
  var rng = random.new(seed)
  for _ in 0..200 { expect find_misjudgment(edit rng) is none }
}

test "on any baseline, a fix has the right position and range" (seed: Int) {
  var rng = random.new(seed)
  for _ in 0..200 { expect find_wrong_fix(edit rng) is none }
}
