// Checks ten million prepared polynomials against Horner's rule.

import parallel
import random
import ../tests/series

const batch_count = 100
const batch_size = 100_000

fn count_wrong(batch: Int) -> Int {
  var rng = random.stream(5, batch), wrong = 0
  for _ in 0..batch_size { wrong += Int(not series.random_series_agrees(edit rng)) }
  wrong
}

fn main() -> u8 {
  wrong = parallel.map(List.filled_by(batch_count, batch => batch), count_wrong).sum()
  Console.print("{wrong} of {(batch_count * batch_size).with_commas()} polynomials are wrong")
  u8(wrong > 0)
}
