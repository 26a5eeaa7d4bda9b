// Compares the package with its plain version on twenty million hard cases of each operation.

import parallel
import random
import ../tests/agreement

const batch_count = 200
const batch_size = 100_000

fn first_disagreement(batch: Int) -> Text? {
  var rng = random.stream(5, batch)
  for _ in 0..batch_size {
    if agreement.find_disagreement(edit rng) is some(description) { return description }
  }

  none
}

fn main() -> u8 {
  batches = List.filled_by(batch_count, batch => batch)
  found = parallel.map(batches, first_disagreement).filter_map(description => description)
  Console.print("{found.size} of {batch_count} batches disagree with the plain version")
  for description in found.first_items(5) { Console.print("  {description}") }
  u8(not found.is_empty())
}
