// Checks the refusals of two million pairs of bearings, most of which only just meet or only just
// don't. It checks the fixes from as many more.

import parallel
import random
import ../tests/bearings

const batch_count = 100
const batch_size = 20_000

fn first_misjudgment(batch: Int) -> Text? {
  var rng = random.stream(6, batch)
  for _ in 0..batch_size {
    if bearings.find_misjudgment(edit rng) is some(description) { return description }
  }

  for _ in 0..batch_size {
    if bearings.find_wrong_fix(edit rng) is some(description) { return description }
  }

  none
}

fn main() -> u8 {
  batches = List.filled_by(batch_count, batch => batch)
  found = parallel.map(batches, first_misjudgment).filter_map(description => description)
  Console.print("{found.size} of {batch_count} batches have bearings that were misjudged")
  for description in found.first_items(5) { Console.print("  {description}") }
  u8(not found.is_empty())
}
