#!/bin/sh
# A program that says `must not panic` can add the package with no warning of panics, and use all of
# its arithmetic, and polynomials of sizes that nothing here has.
# That's proved afresh in the caller, where a guard can fail even though proved.stet passes.
set -e

package=$(pwd)
caller=$(mktemp -d)
trap 'rm -rf "$caller"' EXIT
cd "$caller"
stet new . tool empty
stet add "$package" survey/forty > added.txt 2>&1 || { cat added.txt; exit 1; }
if grep -i -E 'panic|unproved' added.txt; then exit 1; fi
rm -f src/*.tests
cat > src/main.stet <<'END'
must not panic

import survey/forty

fn main() {
  a = forty.from_int(Env.args().size)
  b = forty.from_bits(u64(Env.args().size) & 0xff_ffff_ffff)
  x = a.add(b).mul(a).div(b).mul_add(a, b).sub(a).abs().sqrt().neg()
  Console.print("{x} {x.bits()} {x.to_int() else 0} {x.round_to_int() else 0} {x.compare(a)}")

  [first, _, _, _, last] = forty.Polynomial.new(a, [b; 11]).at_each([x; 5])
  Console.print("{first} {last} {forty.Polynomial.new(b, [a; 24]).at(x)}")
}
END
stet prove
