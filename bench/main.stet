// Times the package as an ordinary caller uses it, on two jobs: a survey, and a mix of arithmetic.

import ./arithmetic
import ./landmarks
import ./operands { Spread }

const usage = "usage: bench [survey | arithmetic [ordinary | alike | whole | tiny | anything]]"

fn main() -> u8 {
  match Env.args() {
    [] => {
      landmarks.run()
      arithmetic.run(:ordinary)
    }
    ["survey"] => landmarks.run()
    ["arithmetic"] => arithmetic.run(:ordinary)
    ["arithmetic", name] if Spread.from_name(name) is some(spread) => arithmetic.run(spread)
    else => {
      Log.line(usage)
      return 2
    }
  }

  0
}
