// Reads and writes a million numbers in decimal, in each form.

import forty { Float40 }
import random
import ./operands { Spread }
import ./stopwatch { mixed, time_each }

const count = 10_000

pub fn run(spread: Spread) {
  var rng = random.new(40)
  numbers = operands.numbers(edit rng, spread)
  texts = numbers[..count].map(x => x.to_decimal())
  time_each(
    "from_decimal",
    count,
    i => forty.from_decimal(texts[i])?.bits() else panic("it reads back"),
  )

  var space = [u8(0); forty.max_fixed_size]
  time_each("write_decimal", count, i => digest(numbers[i].write_decimal(edit space), space))
  time_each(
    "write_fixed, 3 places",
    count,
    i => digest(numbers[i].write_fixed(3, edit space), space),
  )
}

fn digest(written: Size?, space: [u8]) -> u64 {
  size = written else panic("the space is always enough")
  mixed(u64(size), space[size - 1])
}
