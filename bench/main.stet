// Times the package as an ordinary caller uses it, on three jobs: a survey, a mix of arithmetic,
// and conversion to and from decimal.

import ./arithmetic
import ./conversions
import ./landmarks
import ./operands { Spread }

const usage =
  "usage: bench [survey | (arithmetic | decimal) [ordinary | alike | whole | tiny | anything]]"

fn main() -> u8 {
  match Env.args() {
    [] => {
      landmarks.run()
      arithmetic.run(:ordinary)
      conversions.run(:ordinary)
    }
    ["survey"] => landmarks.run()
    ["arithmetic"] => arithmetic.run(:ordinary)
    ["arithmetic", name] if Spread.from_name(name) is some(spread) => arithmetic.run(spread)
    ["decimal"] => conversions.run(:ordinary)
    ["decimal", name] if Spread.from_name(name) is some(spread) => conversions.run(spread)
    else => {
      Log.line(usage)
      return 2
    }
  }

  0
}
