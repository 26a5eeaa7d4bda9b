#!/bin/sh
# A program that says `must not panic` can add the package with no warning of panics or hangs, and use
# all of its arithmetic, its counts, its decimal texts, and polynomials of sizes that nothing here has.
# That's proved afresh in the caller, where a guard can fail even though proved.stet passes.
# It can also prove Horner's rule at a size of its own, which takes a claim like the one below.
set -e

package=$(pwd)
caller=$(mktemp -d)
trap 'rm -rf "$caller"' EXIT
cd "$caller"
stet new . tool empty
stet add "$package" survey/forty > added.txt 2>&1 || { cat added.txt; exit 1; }
if grep -i -E 'panic|unproved|terminate' added.txt; then exit 1; fi
rm -f src/*.tests
cat > src/main.stet <<'END'
must not panic

import survey/forty { Float40, Polynomial }

spec fn horner(leading: Float40, rest: [Float40; 9], x: Float40) -> Float40 {
  first = leading.mul_add(x, rest[0]).mul_add(x, rest[1]).mul_add(x, rest[2])
  second = first.mul_add(x, rest[3]).mul_add(x, rest[4]).mul_add(x, rest[5])
  second.mul_add(x, rest[6]).mul_add(x, rest[7]).mul_add(x, rest[8])
}

pub proof fn goes_by_horners_rule(leading: Float40, rest: [Float40; 9], x: Float40) {
  claim Polynomial.new(leading, rest).at(x).bits() == horner(leading, rest, x).bits()
}

fn main() {
  a = forty.from_int(Env.args().size)
  b = forty.from_bits(u64(Env.args().size) & 0xff_ffff_ffff)
  x = a.add(b).mul(a).div(b).mul_add(a, b).sub(a).abs().sqrt().neg()
  Console.print("{x} {x.bits()} {x.to_int() else 0} {x.round_to_int() else 0} {x.compare(a)}")

  [first, _, _, _, last] = Polynomial.new(a, [b; 11]).at_each([x; 5])
  Console.print("{first} {last} {Polynomial.new(b, [a; 24]).at(x)}")
  Console.print("{Polynomial.new(b, [a; 9]).at(x)}")

  scale = forty.Scale.of(Env.args().size) else return
  count = x.round_to_count(scale) else return
  Console.print("{forty.from_count(count, scale)} {forty.from_count(count, 1000)}")

  places = forty.Places.of(Env.args().size) else return
  var space = [u8(0); 20]
  size = x.write_decimal(edit space) else return
  back = forty.from_decimal(space[..size]) else return
  Console.print("{back.to_decimal()} {back.to_fixed(places)}")
  length = x.write_fixed(places, edit space) else return
  Console.print("{forty.from_decimal(space[..length]) else forty.nan}")
}
END
stet prove
