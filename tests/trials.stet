// One operation on some operands, done both by the package and by the exact model.

import forty
import random { Rng }
import ./exact
import ./samples { exponent_of }

pub type Operation = add | sub | mul | div

pub data Trial { operation: Operation, a: Int, b: Int }

pub fn Trial.actual(self) -> Int {
  a = forty.from_bits(u64(@a))
  b = forty.from_bits(u64(@b))
  answer = match @operation {
    :add => a.add(b)
    :sub => a.sub(b)
    :mul => a.mul(b)
    :div => a.div(b)
  }

  Int(answer.bits)
}

pub fn Trial.expected(self) -> Int {
  match @operation {
    :add => exact.add(@a, @b)
    :sub => exact.sub(@a, @b)
    :mul => exact.mul(@a, @b)
    :div => exact.div(@a, @b)
  }
}

// Describes the trial if the package gets it wrong.
pub fn Trial.mismatch(self) -> Text? {
  if @actual() == @expected() { return none }
  "{@operation} of {@a.hex(10)} {@b.hex(10)}"
    + " gave {@actual().hex(10)}, and not {@expected().hex(10)}"
}

// Chooses operands that are likely to be hard for this operation.
pub fn draw(edit rng: Rng, operation: Operation) -> Trial {
  a = samples.number(edit rng)
  if rng.below(4) == 0 { return Trial { operation, a, b: samples.number(edit rng) } }
  b = match operation {
    :add | :sub => samples.near(edit rng, a)
    :mul => samples.with_exponent(edit rng, 255 + exponent_to_aim_at(edit rng) - exponent_of(a))
    :div => samples.with_exponent(edit rng, 255 + exponent_of(a) - exponent_to_aim_at(edit rng))
  }

  Trial { operation, a, b }
}

// An exponent field for an answer, which is often among the subnormals or about to overflow.
fn exponent_to_aim_at(edit rng: Rng) -> Int {
  match rng.below(4) {
    0 => rng.between(-33, 2)
    1 => rng.between(509, 512)
    else => rng.between(1, 510)
  }
}
