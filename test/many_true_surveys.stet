// Holds the theodolite to the landmark itself on two million surveys whose readings are all true.
// Most have thin crossings or steep sights, so each answer is compared with the model's as well.

import parallel
import random
import ../tests/sight_lines
import ../tests/true_readings

const batch_count = 100
const batch_size = 20_000

fn first_misjudgment(batch: Int) -> Text? {
  var rng = random.stream(8, batch)
  for _ in 0..batch_size {
    survey = true_readings.true_survey(edit rng)
    if survey.find_harm() is some(description) { return description }
    if sight_lines.find_wrong_answer(survey.sightings) is some(description) { return description }
  }

  none
}

fn main() -> u8 {
  batches = List.filled_by(batch_count, batch => batch)
  found = parallel.map(batches, first_misjudgment).filter_map(description => description)
  Console.print("{found.size} of {batch_count} batches have true readings that were misjudged")
  for description in found.first_items(5) { Console.print("  {description}") }
  u8(not found.is_empty())
}
