// Checks what the theodolite makes of two million sets of sightings, at every scale. Many have a
// blunder, or a sight line that misses by about the allowance.

import parallel
import random
import ../tests/sight_lines

const batch_count = 100
const batch_size = 20_000

fn first_wrong_answer(batch: Int) -> Text? {
  var rng = random.stream(7, batch)
  for _ in 0..batch_size {
    sightings = sight_lines.hard_survey(edit rng)
    if sight_lines.find_wrong_answer(sightings) is some(description) { return description }
  }

  none
}

fn main() -> u8 {
  batches = List.filled_by(batch_count, batch => batch)
  found = parallel.map(batches, first_wrong_answer).filter_map(description => description)
  Console.print("{found.size} of {batch_count} batches have sightings that were misjudged")
  for description in found.first_items(5) { Console.print("  {description}") }
  u8(not found.is_empty())
}
