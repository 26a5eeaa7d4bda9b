// Holds the theodolite to the landmark itself on two million surveys whose readings are all true.
// Most have thin crossings or steep sights.

import parallel
import random
import ../tests/true_readings

const batch_count = 100
const batch_size = 20_000

fn first_harm(batch: Int) -> Text? {
  var rng = random.stream(8, batch)
  for _ in 0..batch_size {
    if true_readings.true_survey(edit rng).find_harm() is some(description) { return description }
  }

  none
}

fn main() -> u8 {
  batches = List.filled_by(batch_count, batch => batch)
  found = parallel.map(batches, first_harm).filter_map(description => description)
  Console.print("{found.size} of {batch_count} batches have true readings that were misjudged")
  for description in found.first_items(5) { Console.print("  {description}") }
  u8(not found.is_empty())
}
