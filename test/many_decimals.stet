// Checks reading and both written forms against the exact model, on far more cases than the tests
// have time for.

import parallel
import random
import ../tests/decimals { misreading, wrong_fixed, wrong_shortest }

// There's a batch for each exponent field but that of the infinities.
const batch_count = 511
const batch_size = 200

fn mistakes(field: Int) -> List<Text> {
  var rng = random.new(field), outcomes = List<Text?>()
  for fraction in [0, 1, (1 << 30) - 1] { outcomes.push(wrong_shortest((field << 30) + fraction)) }
  for _ in 0..batch_size {
    bits = decimals.hard_number(edit rng)
    outcomes.push(wrong_shortest(bits))
    outcomes.push(wrong_fixed(bits, decimals.hard_places(edit rng, bits)))
    outcomes.push(misreading(decimals.hard_text(edit rng)))
  }

  outcomes.filter_map(outcome => outcome)
}

fn main() -> u8 {
  fields = List.filled_by(batch_count, field => field)
  wrong = parallel.map(fields, field => mistakes(field)).flat_map(found => found)
  Console.print(
    "{wrong.size} are wrong, in {(batch_count * batch_size).with_commas()} of each kind"
  )
  for description in wrong.first_items(5) { Console.print("  {description}") }
  u8(not wrong.is_empty())
}
