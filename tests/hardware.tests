// The exact model shares its author's reading of IEEE 754, so this asks the processor too. Every
// Float40 is exactly an F64, and no operation on them leaves an F64's range. An F64's answer has
// already been rounded, so it settles signs, NaNs and infinities, but not which way a tie goes.

import random
import ./samples
import ./trials { Operation, Trial }

fn widened(bits: Int) -> F64 {
  exponent = samples.exponent_of(bits)
  fraction = F64(bits % (1 << 30)) / F64(1 << 30)
  magnitude = match exponent {
    0 => fraction * F64(2).powi(-254)
    511 => if fraction == 0.0 { F64.infinity() } else { 0.0 / 0.0 }
    else => (1.0 + fraction) * F64(2).powi(exponent - 255)
  }

  if bits >= 1 << 39 { -magnitude } else { magnitude }
}

fn hardware_answer(trial: Trial) -> F64 {
  (a, b, c) = (widened(trial.a), widened(trial.b), widened(trial.c))
  match trial.operation {
    :add => a + b
    :sub => a - b
    :mul => a * b
    :div => a / b
    :mul_add => a.mul_add(b, c)
    :sqrt => a.sqrt()
  }
}

fn agrees(trial: Trial) -> Bool {
  ours = widened(trial.actual())
  theirs = hardware_answer(trial)
  if ours.is_nan() or theirs.is_nan() { return ours.is_nan() and theirs.is_nan() }
  if ours.bits() >> 63 != theirs.bits() >> 63 { return false }
  if not ours.is_finite() { return theirs.abs() >= F64(2).powi(256) - F64(2).powi(224) }

  half_step = F64(2).powi(max(samples.exponent_of(trial.actual()), 1) - 286)
  (ours - theirs).abs() <= half_step
}

test "edge cases agree with the processor" {
  operation = each(Operation.all)
  addends: List<Int> = if operation is :mul_add { samples.edges } else { [0] }
  for a in samples.edges {
    for b in samples.edges {
      for c in addends { expect agrees(Trial { operation, a, b, c }) }
    }
  }
}

test "hard operands agree with the processor" (seed: Int) {
  var rng = random.new(seed)
  for operation in Operation.all {
    for _ in 0..20 { expect agrees(trials.draw(edit rng, operation)) }
  }
}
