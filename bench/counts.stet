// Converts ten million counts to numbers, and ten million numbers to counts.

import forty { Scale }
import random
import ./operands { Spread, count }
import ./stopwatch { time_each }

pub fn run(spread: Spread) {
  var rng = random.new(40)
  numbers = operands.numbers(edit rng, spread)
  counts = List.filled_by(count, _ => rng.between(-100_000_000, 100_000_000))

  // The scale varies, or the compiler would work out part of each conversion ahead.
  scales: List<Scale> = List.filled_by(count, _ => if rng.below(2) == 0 { 1000 } else { 36_000 })
  time_each("from_count", count, i => forty.from_count(counts[i], scales[i]).bits())
  time_each("round_to_count", count, i => u64.wrap(numbers[i].round_to_count(scales[i]) else 0))
}
