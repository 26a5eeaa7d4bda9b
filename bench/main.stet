// Times each operation on ten million sets of operands. The operands have random signs, fractions
// and exponents, and there are too many of them for the processor to learn its branches.

import forty { Float40 }
import random { Rng }

const operand_count = 100_000
const passes = 100

data Operands { a: Float40, b: Float40, c: Float40, n: Int }

// A number from 2^-20 to 2^20, of either sign.
fn random_number(edit rng: Rng) -> Float40 {
  x = forty.from_bits(u64(rng.between(235 << 30, 275 << 30)))
  if rng.below(2) == 0 { x } else { x.neg() }
}

// The checksum is printed so that the compiler can't drop the work.
fn time(name: Str, inputs: [Operands], operation: fn(Operands) -> u64) {
  start = Clock.monotonic()
  var checksum: u64 = 0
  for _ in 0..passes {
    for operands in inputs { checksum = checksum.rotate_left(1) +% operation(operands) }
  }

  seconds = (Clock.monotonic() - start).float_seconds()
  nanoseconds = seconds * 1e9 / F64(passes * inputs.size)
  Console.print("{name.pad_end(14)}{nanoseconds.to_fixed(1).pad_start(6)} ns   {checksum.hex(16)}")
}

fn main() {
  var rng = random.new(40)
  inputs = List.filled_by(operand_count, _ => Operands {
    a: random_number(edit rng),
    b: random_number(edit rng),
    c: random_number(edit rng),
    n: rng.between(-(1 << 40), 1 << 40),
  })

  start = Clock.monotonic()
  time("add", inputs, x => x.a.add(x.b).bits())
  time("sub", inputs, x => x.a.sub(x.b).bits())
  time("mul", inputs, x => x.a.mul(x.b).bits())
  time("div", inputs, x => x.a.div(x.b).bits())
  time("mul_add", inputs, x => x.a.mul_add(x.b, x.c).bits())
  time("sqrt", inputs, x => x.a.abs().sqrt().bits())
  time("is_less", inputs, x => u64(x.a.is_less(x.b)))
  time("from_int", inputs, x => forty.from_int(x.n).bits())
  time("round_to_int", inputs, x => u64.wrap(x.a.round_to_int() else panic("it's at most 2^20")))

  seconds = (Clock.monotonic() - start).float_seconds()
  Console.print(
    "{(9 * passes * operand_count).with_commas()} operations in {seconds.to_fixed(2)} s"
  )
}
