#!/bin/sh
# A program that says `must not panic` can add the package and use all of its arithmetic.
# That's proved afresh in the caller, where a guard can fail even though proved.stet passes.
set -e

package=$(pwd)
caller=$(mktemp -d)
trap 'rm -rf "$caller"' EXIT
cd "$caller"
stet new . tool empty
stet add "$package" survey/forty
rm -f src/*.tests
cat > src/main.stet <<'END'
must not panic

import survey/forty

fn main() {
  a = forty.from_int(Env.args().size)
  b = forty.from_bits(u64(Env.args().size) & 0xff_ffff_ffff)
  x = a.add(b).mul(a).div(b).mul_add(a, b).sub(a).abs().sqrt().neg()
  Console.print("{x} {x.bits()} {x.to_int() else 0} {x.round_to_int() else 0} {x.compare(a)}")
}
END
stet prove
