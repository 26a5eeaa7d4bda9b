// The loop and the report of a long run in test/. Batches run side by side, and each stops at its
// first fault, which is a text that says which input failed.

import parallel
import random { Rng }

// How many cases to draw. Each batch has a stream of its own, so a run always draws the same ones.
pub data Draws { seed: Int, batch_count: Size, batch_size: Size }

// Draws cases and checks them, and returns whether they all passed.
pub fn check_drawn(subject: Str, draws: Draws, find_fault: pure fn(edit Rng) -> Text?) -> Bool {
  check(subject, draws.batch_count, batch => {
    var rng = random.stream(draws.seed, batch)
    for _ in 0..draws.batch_size {
      if find_fault(edit rng) is some(fault) { return fault }
    }

    none
  })
}

// Checks each batch by its number, prints the first few faults, and returns whether there were
// none.
pub fn check(subject: Str, batch_count: Size, find_fault: pure fn(Int) -> Text?) -> Bool {
  faults = parallel.filled_by(batch_count, find_fault).filter_map(fault => fault)
  Console.print("{faults.size} of {batch_count} batches of {subject} have a fault")
  for fault in faults.first_items(5) { Console.print("  {fault}") }
  faults.is_empty()
}
