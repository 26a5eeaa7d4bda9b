// Compares the package with its plain version, bit for bit.

import forty
import random { Rng }
import ./plain
import ./samples
import ./trials { Operation, Trial }

fn plain_answer(trial: Trial) -> Int {
  a = plain.from_bits(u64(trial.a))
  b = plain.from_bits(u64(trial.b))
  answer = match trial.operation {
    :add => a.add(b)
    :sub => a.sub(b)
    :mul => a.mul(b)
    :div => a.div(b)
    :mul_add => a.mul_add(b, plain.from_bits(u64(trial.c)))
    :sqrt => a.sqrt()
  }

  Int(answer.bits())
}

// Whether the two agree on the trial, and on comparing and converting its operands.
pub fn agrees(trial: Trial) -> Bool {
  (a, b) = (forty.from_bits(u64(trial.a)), forty.from_bits(u64(trial.b)))
  (plain_a, plain_b) = (plain.from_bits(u64(trial.a)), plain.from_bits(u64(trial.b)))
  trial.actual() == plain_answer(trial)
    and Int(a.compare(b)) == Int(plain_a.compare(plain_b))
    and a.is_less(b) == plain_a.is_less(plain_b)
    and a.is_equal(b) == plain_a.is_equal(plain_b)
    and a.is_at_most(b) == plain_a.is_at_most(plain_b)
    and a.to_int() == plain_a.to_int()
    and a.round_to_int() == plain_a.round_to_int()
}

// Tries each operation on one set of hard operands, and describes the first disagreement.
pub fn find_disagreement(edit rng: Rng) -> Text? {
  for operation in Operation.all {
    trial = trials.draw(edit rng, operation)
    if not agrees(trial) { return "{trial}" }
  }

  n = samples.integer(edit rng)
  if forty.from_int(n).bits() != plain.from_int(n).bits() { "from_int({n})" } else { none }
}
