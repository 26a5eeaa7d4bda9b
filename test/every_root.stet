// Checks the square root of all 2^31 numbers from 1 up to 4, by squaring. Any other number has the
// same significand as one of those, and an exponent that differs by an even amount.

import forty
import parallel

const first_bits = 255 << 30
const block_size = 1 << 20

fn is_root_right(offset: Int) -> Bool {
  root = forty.from_bits(u64(first_bits + offset)).sqrt()

  // The number counts 2^-62s and the root counts 2^-31s, so the root's neighbors are 2 away.
  number = i128((1 << 30) + offset % (1 << 30)) << (32 + offset / (1 << 30))
  halves = i128(Int(root.bits()) - first_bits + (1 << 30)) * 2
  (halves - 1) * (halves - 1) < number < (halves + 1) * (halves + 1)
}

fn count_wrong(block: Int) -> Int {
  var wrong = 0
  for offset in block * block_size..(block + 1) * block_size {
    wrong += Int(not is_root_right(offset))
  }

  wrong
}

fn main() -> u8 {
  blocks = List.filled_by((1 << 31) / block_size, block => block)
  wrong = parallel.map(blocks, count_wrong).sum()
  Console.print("{wrong} of {(blocks.size * block_size).with_commas()} square roots are wrong")
  u8(wrong > 0)
}
