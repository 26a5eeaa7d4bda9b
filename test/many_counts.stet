// Checks both conversions of counts against the exact model, on far more cases than the tests have
// time for. It also takes every count of up to 100 million there and back.

import forty { Scale }
import parallel
import random
import ../tests/counts { wrong_count, wrong_number }

const batch_count = 200
const batch_size = 1000
const largest_count = 100_000_000

fn mistakes(batch: Int) -> List<Text> {
  var rng = random.new(batch), outcomes = List<Text?>()
  for _ in 0..batch_size {
    scale = counts.hard_scale(edit rng)
    outcomes.push(wrong_number(counts.hard_count(edit rng, scale), scale))
    outcomes.push(wrong_count(counts.hard_number(edit rng, scale), scale))
  }

  outcomes.filter_map(outcome => outcome)
}

// Describes the first count that doesn't come back.
fn changed_count(scale: Scale) -> Text? {
  for count in -largest_count..=largest_count {
    if forty.from_count(count, scale).round_to_count(scale) != count {
      return "{count} didn't come back at a scale of {scale}"
    }
  }

  none
}

fn main() -> u8 {
  batches = List.filled_by(batch_count, batch => batch)
  wrong = parallel.map(batches, batch => mistakes(batch)).flat_map(found => found)
  Console.print(
    "{wrong.size} are wrong, in {(batch_count * batch_size).with_commas()} of each kind"
  )
  for description in wrong.first_items(5) { Console.print("  {description}") }

  scales: List<Scale> = [1000, 36_000]
  changed = parallel.map(scales, scale => changed_count(scale)).filter_map(found => found)
  for description in changed { Console.print(description) }
  u8(not (wrong.is_empty() and changed.is_empty()))
}
