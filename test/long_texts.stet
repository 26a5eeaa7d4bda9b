// Reads texts of a million characters and of twenty million, with the length in each part in turn.
// Each gets half a second for a million, so time that grew faster than the length would show.

import forty

// Each * stands for a long run of one character. An answer is in its shortest form.
const cases: List<(Text, Text, Text)> = [
  ("*1", "0", "1"),
  ("*", "9", "inf"),
  ("-0.*1", "0", "-0"),
  ("0.*", "3", "0.3333333333"),
  ("2.*e-86", "7", "3e-86"),
  ("2147483649.*", "0", "2147483648"),
  ("2147483649.*1", "0", "2147483650"),
  ("1e*5", "0", "100000"),
  ("1e-*", "9", "0"),
  ("*x", "1", "refused"),
  ("1*", ".", "refused"),
]

fn main() -> u8 {
  var failures = 0
  for millions in [1, 20] {
    for (pattern, filler, expected) in cases {
      text = pattern.replace("*", filler.repeat(millions * 1_000_000))
      start = Clock.monotonic()
      answer = forty.from_decimal(text)?.to_decimal() else "refused"
      time = Clock.monotonic() - start
      Console.print("{pattern} with {millions} million of {filler} gave {answer} in {time}")
      if answer != expected or time > 500ms * millions { failures += 1 }
    }
  }

  u8(failures > 0)
}
