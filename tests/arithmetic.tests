import forty { Bits }
import random
import ./samples
import ./trials { Operation, Trial }

// Each worked example checks the exact model as well as the package.
fn answer(trial: Trial) -> Text {
  expect trial.mismatch() is none
  "{forty.from_bits(u64(trial.actual()))}"
}

fn sum(a: Int, b: Int) -> Text { answer(Trial { operation: :add, a, b }) }

test sum {
  0x3f_c000_0000, 0x40_0000_0000 => "0x1.8p+1"         // 1 + 2
  0x3f_c000_0000, 0x38_0000_0000 => "0x1p+0"           // 1 + 2^-31 is a tie, and goes down to even.
  0x3f_c000_0001, 0x38_0000_0000 => "0x1.00000008p+0"  // This tie goes up to even.
  0x3f_c000_0000, 0x38_0000_0001 => "0x1.00000004p+0"  // This is just past a tie.
  0x3f_c000_0000, 0xb7_c000_0001 => "0x1.fffffffcp-1"  // This is just short of a tie.
  0x00_4000_0001, 0x80_4000_0000 => "0x0.00000004p-254"
  0x7f_bfff_ffff, 0x77_bfff_ffff => "0x1.fffffffcp+255"  // Just under half a step doesn't overflow.
  0x7f_bfff_ffff, 0x77_c000_0000 => "inf"
  0xbf_c000_0000, 0x3f_c000_0000 => "0x0p+0"
  0x80_0000_0000, 0x80_0000_0000 => "-0x0p+0"
  0x7f_c000_0000, 0xff_c000_0000 => "nan"
}

fn product(a: Int, b: Int) -> Text { answer(Trial { operation: :mul, a, b }) }

test product {
  0x40_2000_0000, 0xc0_2000_0000 => "-0x1.2p+3"          // 3 * -3
  0x3f_c000_0001, 0x3f_e000_0000 => "0x1.80000008p+0"    // This tie goes up to even.
  0x3f_c000_0003, 0x3f_e000_0000 => "0x1.8000001p+0"     // This one goes down.
  0x00_0000_0003, 0x3f_8000_0000 => "0x0.00000008p-254"  // A subnormal can be a tie too.
  0x80_0000_0001, 0x3f_8000_0000 => "-0x0p+0"
  0x00_0000_0001, 0x3f_8000_0001 => "0x0.00000004p-254"
  0x00_3fff_ffff, 0x3f_c000_0001 => "0x1p-254"  // A subnormal rounds up to a normal number.
  0x7f_8000_0000, 0x40_0000_0000 => "inf"
  0x7f_c000_0000, 0x00_0000_0000 => "nan"
}

fn quotient(a: Int, b: Int) -> Text { answer(Trial { operation: :div, a, b }) }

test quotient {
  0x3f_c000_0000, 0x40_2000_0000 => "0x1.55555554p-2"  // 1 / 3
  0x3f_c000_0000, 0x3f_bfff_ffff => "0x1.00000004p+0"  // Only the remainder breaks this tie.
  0x00_0000_0003, 0x00_0000_0001 => "0x1.8p+1"
  0x3f_c000_0000, 0x00_0000_0001 => "inf"
  0x3f_c000_0000, 0x80_0000_0000 => "-inf"
  0x3f_c000_0000, 0xff_c000_0000 => "-0x0p+0"
  0x00_0000_0000, 0x00_0000_0000 => "nan"
  0x7f_c000_0000, 0x7f_c000_0000 => "nan"
}

fn fused(a: Int, b: Int, c: Int) -> Text { answer(Trial { operation: :mul_add, a, b, c }) }

test fused {
  0x40_0000_0000, 0x40_2000_0000, 0x3f_c000_0000 => "0x1.cp+2"  // 2 * 3 + 1
  0x3f_c000_0001, 0x3f_c000_0001, 0xbf_c000_0002 => "0x1p-60"  // Only the last bit is left.
  0x3f_bfff_ffff, 0x3f_bfff_ffff, 0xbf_c000_0000 => "-0x1p-30"  // A 62-bit product is shifted once.
  0x3f_c000_0001, 0x3f_e000_0000, 0x80_0000_0001 => "0x1.80000004p+0"  // The addend breaks a tie.
  0x3f_c000_0003, 0x3f_e000_0000, 0x00_0000_0001 => "0x1.80000014p+0"
  0x3f_c000_0001, 0x3f_e000_0000, 0x80_0000_0000 => "0x1.80000008p+0"  // But -0 doesn't.
  0x40_0000_0000, 0x40_2000_0000, 0xc0_6000_0000 => "0x0p+0"
  0x7f_8000_0000, 0x40_0000_0000, 0xff_bfff_ffff => "0x1p+225"  // The product alone would overflow.
  0x7f_8000_0000, 0x40_0000_0000, 0xff_c000_0000 => "-inf"
  0x80_0000_0001, 0x00_0000_0001, 0x00_0000_0000 => "-0x0p+0"
  0x7f_c000_0000, 0x00_0000_0000, 0x3f_c000_0000 => "nan"
}

// These significands multiply to 0x206a_63aa_0000_0001, which is a tie at bit 33 but for its last
// bit. Random operands almost never do that.
test "a product's last bit breaks a tie even after it's shifted out of the word" {
  expect product(0x1f_bfff_ffb3, 0x1f_80d4_c77b) == "0x0.206a63acp-254"
  expect fused(0x3f_ffff_ffb3, 0x3f_c0d4_c77b, 0x40_c000_0000) == "0x1.206a63acp+4"
}

test "canceling a rounded product leaves its rounding error" (seed: Int) {
  var rng = random.new(seed)
  a = rng.between(1, 1 << 31)
  b = rng.between(1, 1 << 31)
  rounded = forty.from_int(a).mul(forty.from_int(b))
  error = forty.from_int(a).mul_add(forty.from_int(b), rounded.neg())
  expect rounded.to_int() is some(whole) and error.to_int() == a * b - whole
}

fn root(a: Int) -> Text { answer(Trial { operation: :sqrt, a }) }

test root {
  0x40_8800_0000 => "0x1.8p+1"  // The root of 9 is 3.
  0x40_0000_0000 => "0x1.6a09e668p+0"
  0x3f_c000_0001 => "0x1p+0"  // This root is just short of a tie.
  0x00_0000_0001 => "0x1p-142"
  0x7f_bfff_ffff => "0x1.fffffffcp+127"
  0x80_0000_0000 => "-0x0p+0"
  0x80_0000_0001 => "nan"
  0x7f_c000_0000 => "inf"
}

test "halving 1 fades through each subnormal before it reaches zero" {
  var x = forty.one, halvings = 0, subnormals = 0
  while not x.is_zero() {
    x = x.div(forty.from_int(2))
    halvings += 1
    subnormals += Int(x.is_subnormal())
  }

  expect halvings == 285 and subnormals == 30
}

test "every pair of edge cases matches the exact model" {
  operation = each(Operation.all)
  for a in samples.edges {
    for b in samples.edges { expect Trial { operation, a, b }.mismatch() is none }
  }
}

test "every triple of edge cases fuses as in the exact model" {
  a = each(samples.edges)
  for b in samples.edges {
    for c in samples.edges {
      expect Trial { operation: :mul_add, a, b, c }.mismatch() is none
    }
  }
}

test "hard operands match the exact model" (seed: Int) {
  var rng = random.new(seed)
  for operation in Operation.all {
    for _ in 0..10 { expect trials.draw(edit rng, operation).mismatch() is none }
  }
}

test "the difference of two neighbors is never zero" (bits: Bits) {
  expect not forty.from_bits(bits).sub(forty.from_bits(bits ^ 1)).is_zero()
}
