// Times the package as an ordinary caller uses it, on four jobs: a survey, a mix of arithmetic,
// conversion to and from decimal, and conversion to and from counts.

import ./arithmetic
import ./counts
import ./decimal
import ./landmarks
import ./operands { Spread }

const usage = "usage: bench [survey | (arithmetic | decimal | counts) [SPREAD]]"
const spreads = "SPREAD is ordinary, alike, whole, tiny or anything"

fn main() -> u8 {
  match Env.args() {
    [] => {
      landmarks.run()
      arithmetic.run(:ordinary)
      decimal.run(:ordinary)
      counts.run(:ordinary)
    }
    ["survey"] => landmarks.run()
    ["arithmetic"] => arithmetic.run(:ordinary)
    ["arithmetic", name] if Spread.from_name(name) is some(spread) => arithmetic.run(spread)
    ["decimal"] => decimal.run(:ordinary)
    ["decimal", name] if Spread.from_name(name) is some(spread) => decimal.run(spread)
    ["counts"] => counts.run(:ordinary)
    ["counts", name] if Spread.from_name(name) is some(spread) => counts.run(spread)
    else => {
      Log.line(usage)
      Log.line(spreads)
      return 2
    }
  }

  0
}
