// One operation on some operands, done both by the package and by the exact model.

import forty
import random { Rng }
import ./exact
import ./samples

pub type Operation = add | sub

pub data Trial { operation: Operation, a: Int, b: Int }

pub fn Trial.actual(self) -> Int {
  a = forty.from_bits(u64(@a))
  b = forty.from_bits(u64(@b))
  answer = match @operation {
    :add => a.add(b)
    :sub => a.sub(b)
  }

  Int(answer.bits)
}

pub fn Trial.expected(self) -> Int {
  match @operation {
    :add => exact.add(@a, @b)
    :sub => exact.sub(@a, @b)
  }
}

// Describes the trial if the package gets it wrong.
pub fn Trial.mismatch(self) -> Text? {
  if @actual() == @expected() { return none }
  "{@operation} of {@a.hex(10)} {@b.hex(10)}"
    + " gave {@actual().hex(10)}, and not {@expected().hex(10)}"
}

// Chooses operands that are likely to be hard for this operation.
pub fn draw(edit rng: Rng, operation: Operation) -> Trial {
  a = samples.number(edit rng)
  if rng.below(4) == 0 { return Trial { operation, a, b: samples.number(edit rng) } }
  match operation {
    :add | :sub => Trial { operation, a, b: samples.near(edit rng, a) }
  }
}
