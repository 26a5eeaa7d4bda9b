// One operation on some operands, done both by the package and by the exact model.

import forty
import random { Rng }
import ./exact
import ./samples { exponent_of }

pub type Operation = add | sub | mul | div | mul_add | sqrt

// An operation ignores the operands that it doesn't take.
pub data Trial { operation: Operation, a: Int, b: Int = 0, c: Int = 0 }

pub fn Trial.actual(self) -> Int {
  a = forty.from_bits(u64(@a))
  b = forty.from_bits(u64(@b))
  answer = match @operation {
    :add => a.add(b)
    :sub => a.sub(b)
    :mul => a.mul(b)
    :div => a.div(b)
    :mul_add => a.mul_add(b, forty.from_bits(u64(@c)))
    :sqrt => a.sqrt()
  }

  Int(answer.bits())
}

pub fn Trial.expected(self) -> Int {
  match @operation {
    :add => exact.add(@a, @b)
    :sub => exact.sub(@a, @b)
    :mul => exact.mul(@a, @b)
    :div => exact.div(@a, @b)
    :mul_add => exact.mul_add(@a, @b, @c)
    :sqrt => exact.sqrt(@a)
  }
}

// Describes the trial if the package gets it wrong.
pub fn Trial.mismatch(self) -> Text? {
  if @actual() == @expected() { return none }
  "{@operation} of {@a.hex(10)} {@b.hex(10)} {@c.hex(10)}"
    + " gave {@actual().hex(10)}, and not {@expected().hex(10)}"
}

// Chooses operands that are likely to be hard for this operation.
pub fn draw(edit rng: Rng, operation: Operation) -> Trial {
  a = samples.number(edit rng)
  if rng.below(4) == 0 {
    return Trial { operation, a, b: samples.number(edit rng), c: samples.number(edit rng) }
  }

  b = match operation {
    :add | :sub => samples.near(edit rng, a)
    :mul | :mul_add => factor_for(edit rng, a)
    :div => samples.with_exponent(edit rng, 255 + exponent_of(a) - exponent_to_aim_at(edit rng))
    :sqrt => return Trial { operation, a: square_near_a_boundary(edit rng) }
  }

  if operation is not :mul_add { return Trial { operation, a, b } }
  Trial { operation, a, b, c: samples.near(edit rng, Trial { operation: :mul, a, b }.actual()) }
}

fn factor_for(edit rng: Rng, a: Int) -> Int {
  exponent = exponent_to_aim_at(edit rng)
  if rng.below(3) > 0 {
    return samples.with_exponent(edit rng, 255 + exponent - exponent_of(a))
  }

  // This makes a product with a long run of equal bits, and then a few that differ.
  Trial { operation: :div, a: samples.with_exponent(edit rng, exponent), b: a }.actual()
}

// A number whose root is exact or nearly so, or is nearly halfway between two numbers.
fn square_near_a_boundary(edit rng: Rng) -> Int {
  root = samples.with_exponent(edit rng, rng.between(112, 383))
  Trial { operation: :mul, a: root, b: root + rng.below(2) }.actual()
}

// An exponent field for an answer, which is often among the subnormals or about to overflow.
fn exponent_to_aim_at(edit rng: Rng) -> Int {
  match rng.below(4) {
    0 => rng.between(-33, 2)
    1 => rng.between(509, 512)
    else => rng.between(1, 510)
  }
}
