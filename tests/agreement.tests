import random

test "edge cases get the plain version's answers" {
  operation = each(Operation.all)
  addends: List<Int> = if operation is :mul_add { samples.edges } else { [0] }
  for a in samples.edges {
    for b in samples.edges {
      for c in addends { expect agrees(Trial { operation, a, b, c }) }
    }
  }
}

test "hard operands get the plain version's answers" (seed: Int) {
  var rng = random.new(seed)
  for _ in 0..100 { expect find_disagreement(edit rng) is none }
}
