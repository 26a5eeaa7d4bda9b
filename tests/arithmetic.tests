import forty { Float40 }
import random
import ./samples
import ./trials { Operation, Trial }

// Each worked example checks the exact model as well as the package.
fn answer(trial: Trial) -> Text {
  expect trial.mismatch() is none
  "{forty.from_bits(u64(trial.actual()))}"
}

fn sum(a: Int, b: Int) -> Text { answer(Trial { operation: :add, a, b }) }

test sum {
  0x3f_c000_0000, 0x40_0000_0000 => "0x1.8p+1"         // 1 + 2
  0x3f_c000_0000, 0x38_0000_0000 => "0x1p+0"           // 1 + 2^-31 is a tie, and goes down to even.
  0x3f_c000_0001, 0x38_0000_0000 => "0x1.00000008p+0"  // This tie goes up to even.
  0x3f_c000_0000, 0x38_0000_0001 => "0x1.00000004p+0"  // This is just past a tie.
  0x3f_c000_0000, 0xb7_c000_0001 => "0x1.fffffffcp-1"  // This borrows from the sticky bit.
  0x00_4000_0001, 0x80_4000_0000 => "0x0.00000004p-254"
  0x7f_bfff_ffff, 0x77_bfff_ffff => "0x1.fffffffcp+255"  // Just under half a step doesn't overflow.
  0x7f_bfff_ffff, 0x77_c000_0000 => "inf"
  0xbf_c000_0000, 0x3f_c000_0000 => "0x0p+0"
  0x80_0000_0000, 0x80_0000_0000 => "-0x0p+0"
  0x7f_c000_0000, 0xff_c000_0000 => "nan"
}

test "every pair of edge cases matches the exact model" {
  operation = each(Operation.all)
  for a in samples.edges {
    for b in samples.edges { expect Trial { operation, a, b }.mismatch() is none }
  }
}

test "hard operands match the exact model" (seed: Int) {
  var rng = random.new(seed)
  for operation in Operation.all {
    for _ in 0..10 { expect trials.draw(edit rng, operation).mismatch() is none }
  }
}

test "the difference of two neighbors is never zero" (x: Float40) {
  next = forty.from_bits(x.bits ^ 1)
  expect not x.sub(next).is_zero()
}
