# forty

This package is for Stet programs that need fractions, or very large and very small numbers, on a processor that only has integer instructions, such as the one in a small instrument. It gives them `Float40`, a floating-point number in 40 bits that holds a little over nine decimal digits.

It has the four basic operations, square root, fused multiply-add, comparison, and conversion to and from integers, counts of a unit and decimal. Each answer is the exact one rounded once, with ties to even. Nothing allocates unless it returns a `Text`. A simulated [theodolite](#the-theodolite) comes with it, and shows it at work on a survey.

## Using it
Add the package to your program with `stet add PATH/TO/THIS/FOLDER survey/forty`. You can then put this in src/main.stet, and run it with `stet run src/main.stet`. In each example here, the comment after a `print` is what it prints.

```stet
import survey/forty

fn main() {
  three = forty.from_int(3)
  four = forty.from_int(4)
  hypotenuse = three.mul_add(three, four.mul(four)).sqrt()
  if hypotenuse.round_to_int() is some(n) { Console.print("{n}") }  // 5

  third = forty.one.div(three)
  Console.print("{third}")  // 0x1.55555554p-2
  Console.print("{third.mul_add(three, forty.one.neg())}")  // -0x1p-32
}
```

| To | Use |
|-|-|
| Make a `Float40` | `from_int(n)` or `from_bits(bits)`, or `zero`, `one`, `infinity`, `nan`, `largest`, `smallest_normal` and `smallest` |
| Calculate | `a.add(b)`, `sub`, `mul`, `div`, `a.mul_add(b, c)`, `a.sqrt()`, `neg` and `abs` |
| Evaluate a polynomial | `Polynomial.new(leading, [the, other, coefficients])`, highest power first, and then `at(x)`, or `at_each` for an array of a few. That's exactly a `mul_add` for each coefficient. It's quickest as a `const`, for a positive x at which each coefficient outweighs the terms before it |
| Compare | `a.compare(b)`, which may be `:unordered`, or `is_equal`, `is_less` and `is_at_most`. There's no `==` |
| Get an Int | `to_int()` drops the fraction, and `round_to_int()` takes ties to even. Both give none for a NaN or an answer that doesn't fit |
| Convert whole counts of a unit | `from_count(count, scale)`, and `a.round_to_count(scale)` to go back |
| Read or write decimal | `from_decimal(text)`, `a.to_decimal()` and `a.to_fixed(places)`, or `write_decimal` and `write_fixed` with no heap |
| Look at one | `is_zero`, `is_subnormal`, `is_finite`, `is_infinite`, `is_nan`, `is_sign_negative` and `bits`. `"{a}"` prints it exactly, in hexadecimal |

## The format
There's a sign bit, 9 bits of exponent with a bias of 255, and 30 bits of fraction. That gives a little over nine decimal digits, from 2^-254 to just under 2^256 (about 10^77), and subnormals down to 2^-284. With 30 bits, a fused multiply-add fits in one 64-bit word.

In memory a `Float40` takes 8 bytes, since it's held already taken apart. `bits()` gives the 40 bits to store. `from_bits` takes a `Bits`, which is a u64 under 2^40. Passing it a wider number panics in the caller, so check one from outside with `forty.Bits.of(n)`.

Zeros, infinities and NaNs behave as in IEEE 754. An overflow gives an infinity, and so does 1/0. An invalid operation, such as 0/0 or the root of -1, gives a NaN. An answer that rounds to zero keeps its sign, and terms that cancel exactly give +0 unless both are -0. There are no exception flags, traps or other rounding modes.

## Counts
```stet
import survey/forty

fn main() {
  east = forty.from_count(3_204_117, 1000)  // This turns millimeters into meters.
  Console.print(east.to_decimal())  // 3204.117

  centimeters = east.round_to_count(100) else return
  Console.print("{centimeters}")  // 320412
}
```

A `Scale` is how many counts make one unit, and is any Int from 1 up. A literal 0 doesn't compile, and any other way of passing less than 1 panics in the caller, so check a scale from outside with `forty.Scale.of(n)`.

- **`from_count(count, scale)`** is the nearest number to count / scale, for any Int. A count of 0 gives +0.
- **`round_to_count(scale)`** is the nearest whole count to the number times the scale, with halves going to the even one. It's none for an infinity or a NaN, or if that count doesn't fit an Int.

Neither uses the heap. Each rounds the exact answer once, so it can differ from `from_int` with `div`, or `mul` with `round_to_int`, which round along the way.

A count of up to 100 million, of either sign, comes back unchanged at the same scale. Counts in the billions may not, since a number has only 31 bits: 5,400,000,123 mm comes back as 5,400,000,121. So take a local origin off such a count first.

## Decimal
```stet
import survey/forty

fn main() {
  east = forty.from_decimal("3204.117") else return
  Console.print(east.to_decimal())  // 3204.117
  Console.print(east.to_fixed(2))  // 3204.12

  // This does the same with no heap.
  var space = [u8(0); forty.max_decimal_size]
  size = east.write_decimal(edit space) else return
  back = forty.from_decimal(space[..size]) else return
  Console.print("{size} {back.bits() == east.bits()}")  // 8 true
}
```

**Millimeters need a local origin.** At a northing of 5,400 km, one step of the format is 3.9 mm, so `5400000.123` is read and then written to 3 places as `5400000.121`. Take the origin off before a coordinate becomes a `Float40`, since the millimeters are lost as it's read.

- **`from_decimal`** takes text or bytes: an optional sign, digits with at most one point, and an optional exponent, as in `-12.5`, `.5`, `5.` or `1E+3`. It also reads `inf` and `nan`, in any case and with an optional sign. It gives none for anything else, even a space at either end, or a byte that isn't ASCII. Every digit counts, at any length.
- **`to_decimal()`** is for saving a number. It has the fewest digits that read back with the same bits, and is the nearest such. It's plain from `0.0001` to under 10^10, and otherwise like `1e-5` or `1.099511628e12`. Zeros are `0` and `-0`.
- **`to_fixed(places)`** rounds the exact value once at that place, with ties to even. It has no exponent, and no minus sign if all of its digits are zeros. A `Places` is an Int from 0 to 300. Passing another count panics in the caller, so check one from outside with `forty.Places.of(n)`.

Both forms write `inf`, `-inf`, and `nan` for every NaN.

`write_decimal(edit space)` and `write_fixed(places, edit space)` put the same texts at the start of your bytes, return the length, and leave the rest alone. If the text doesn't fit, they give none and change nothing. **17 bytes (`max_decimal_size`) are always enough for the shortest form, and 380 (`max_fixed_size`) for fixed places.**

## The theodolite
A theodolite is a surveyor's instrument for measuring angles. The one in demo/ works out where a landmark is from sightings of it, using only integers and this package. It isn't part of what `stet add` lets you import, so to try it, save this as demo/example.stet and run `stet run demo/example.stet`:

```stet
import ./theodolite { Sighting }

// Angles are in tenths of an arcsecond.
const degree = 36_000

// This is a level sight from a station that's given in millimeters. Its bearing is in degrees,
// clockwise from north.
fn sighting(east: Int, north: Int, degrees: Int) -> Sighting {
  station = theodolite.point_from_millimeters(east, north, 0)
  Sighting { station, bearing: degrees * degree, elevation: 0 }
}

fn described(sightings: [Sighting]) -> Text {
  fix = theodolite.locate(sightings) catch reason { return "no fix: {reason}" }
  "{fix.position.east.to_fixed(3)} m east, {fix.position.north.to_fixed(3)} m north"
}

fn main() {
  west = sighting(0, 0, 45)
  east = sighting(10_000, 0, 315)
  north = sighting(5_000, 15_000, 180)
  Console.print(described([west, east, north]))  // 5.000 m east, 5.000 m north

  misread = sighting(0, 0, 46)
  Console.print(described([misread, east, north]))  // no fix: readings_disagree
}
```

`locate` needs two sightings or more. It gives a *fix*, which is the landmark's position and range in meters, in three steps:

1. It chooses the pair of sightings whose bearings cross most squarely, passing over any pair that's weak or that gives no fix. **A pair is weak if its bearings are less than 1° from parallel or from opposite, or if both of its sights are steeper than 89°,** up or down. Exactly 1° and exactly 89° aren't weak.
2. It crosses that pair's bearings with `triangulate`. You can call that yourself, but it crosses even a weak pair, and doesn't do the next step.
3. It checks the fix against every sighting, that pair included. A sighting's line runs forward from its station, along its bearing and elevation. **It may miss the fix by an *allowance* of 20 mm, plus a ten-thousandth of the distance from the fix to the farthest station,** which makes 120 mm at a kilometer. A miss within a thousandth of the allowance may go either way.

| It refuses with | When |
|-|-|
| `parallel_bearings` or `diverging_bearings` | No pair gives a fix, and the squarest pair's bearings are parallel, or don't meet in front of both stations. |
| `weak_geometry` | Only weak pairs give a fix. Add a sighting from off to one side. |
| `readings_disagree` | A line misses the fix by more than the allowance. No other pair is tried. |
| `out_of_range` | A station's coordinate is infinite or a NaN, whatever else is wrong. It also says so if the fix is too far away for the format, or if no pair gives a fix and that's the squarest pair's reason. |

### Its limits
If every reading is true to the nearest tenth of an arcsecond, the readings are never said to disagree, and any fix is within the allowance of the landmark itself. That's for readings that are true from the stations as the instrument holds them, with every coordinate of the stations and the landmark under 10,000 km in size.

A misreading can still give a wrong fix, in three ways:
- It passes if it leaves every line within the allowance. Just inside the limits of 1° and 89°, a small one can move the fix by much more than the allowance, on steep sights as at thin crossings.
- Some misreadings can't be seen in the readings. On level ground, say, two stations may sight along the line between them. A third's bearing then meets both of theirs, even if it's a degree out.
- A far spare sighting widens the allowance for every line, and so can hide a blunder. The example's misreading is refused, but add a true sighting from 5 km due north of the landmark, and there's a fix at 5.087 m east and 4.913 m north, which is 123 mm out.

**Take a local origin off map coordinates first,** and add it back to the fix in whole millimeters. `point_from_millimeters` puts each coordinate at the nearest number, but at an ordinary northing of 5,400 km the numbers are 3.9 mm apart, so a station is held up to 2 mm from where it stands. That acts like a misreading, and true readings can then get `readings_disagree`, though rarely. Just inside the limits of 1° and 89°, it can also move a fix there by meters with no warning, and it starts to matter at about 10 km from the origin.

### Its measured errors
    stet build demo/main.stet -o tmp/demo && tmp/demo

In this demo, three stations about 3 km apart sight 100,000 landmarks, reading angles to a tenth of an arcsecond. It makes up the world around the instrument, and measures these errors with 64-bit floats:

| Error | Worst | Root mean square |
|-|-:|-:|
| A position, against the truth | 3.72 mm | 0.80 mm |
| A position, against 64-bit arithmetic on the same readings | 0.0090 mm | 0.0015 mm |
| A sine or cosine, over all 12,960,000 angles | 6.48e-10 | 1.47e-10 |
| The same, in units of the last place | 1.84 | 0.42 |

## Speed
    stet build bench/main.stet -o tmp/bench && tmp/bench

On one core of a 2 GHz Xeon, the theodolite fixes a landmark and checks its three sightings in about 650 ns, of which the check takes two thirds. The benchmark's 200 million steps of arithmetic take about 1 s. These are nanoseconds, on numbers of both signs from a millionth to a million:

| Operation | Item by item | In a chain |
|-|-:|-:|
| `add`, `sub` | 6 | 3.5 |
| `mul` | 2 | 4 |
| `div` | 5 | 8 |
| `mul_add` | 5 | 7 to 9 |
| `sqrt` | 5 | 14, with an `add` |
| Comparison | 1 to 2 | 3 |
| Conversion | 1.5 to 2 | 11 both ways, with an `add` |

Each operation has a quick path for normal answers, and falls back on general code that takes 10 to 30 ns. So it's slower on subnormals, infinities and NaNs. `tmp/bench arithmetic tiny` shows that, and `alike`, `whole` and `anything` time other kinds of operand.

`from_count` takes about 14 ns, and `round_to_count` 5 ns, as `tmp/bench counts` shows.

On the table's numbers, `from_decimal` takes about 110 ns, `write_decimal` 190 ns, and `write_fixed` 80 ns for 3 places. They're slower on very large or very small numbers, where the shortest form takes up to about 1.2 µs, as `tmp/bench decimal tiny` shows. A text of a million characters is read in under 3 ms.

## What's proved and what's tested
`stet prove` checks the proofs, and `stet test --scripts` runs all of the tests. Many tests compare the code with a *model*, which is a second version that's written to be easy to check.

### The package
These are proved for every input. proved.stet states the laws.
- **Arithmetic is correctly rounded.** On finite operands, `add`, `sub`, `mul`, `div`, `mul_add`, `sqrt` and `from_int` give the nearest number to the exact answer, and the even one in a tie. That includes subnormals, terms that nearly cancel, and the signs of zeros. Subtracting two finite numbers gives zero only if they're equal.
- **Overflow and invalid operations always show.** Finite operands give an infinity just when the exact answer is half a step or more past `largest`, or a number other than zero is divided by zero. The answer is a NaN just when an operand is one or the operation is invalid. An infinite operand never gives a finite answer, unless it's the divisor.
- **Numbers compare by their true values,** and a NaN is unordered.
- **Integers and counts convert as described above,** at every scale, and give none just for a NaN, an infinity or an answer that doesn't fit an Int. A scale of 1 gives what `from_int` and `round_to_int` do, and a count of up to 100 million comes back unchanged.
- **Decimal text is read and written correctly.** Reading and fixed places round the exact value once, and nothing malformed is accepted. The shortest form reads back with the same bits, or as `nan` for any NaN. Writing into your own bytes gives the same texts, changes no other byte, and is refused just when the text doesn't fit, which never happens in 17 bytes, or 380 for fixed places.
- **A polynomial** gives exactly what a `mul_add` for each coefficient does.
- **Bits are kept.** `bits()` gives back what `from_bits` was given, `is_nan` and the like go by those bits, and `neg` and `abs` change only the sign. The constants have the values that their names say.
- **Nothing in the package panics,** so a program that uses it can say `must not panic`. But a `Scale`, `Places` or `Bits` that's out of range panics in the caller. Everything that doesn't return a `Text` always finishes, and the compiler checks that it doesn't allocate.

The proofs stop in two places:
- Stet proves generic code one size at a time. So what's said of polynomials is proved for `at` with degrees 0 to 8 and 16. For `at_each`, it's proved only with the degrees and array lengths that proved.stet, the demo and the tests use. To prove the answers at another size, your program has to make a claim about them, and test/careful_caller.sh has one to copy. Neither `must not panic` nor `stet prove deps` does that for you.
- The square root's proof starts from a bound on the error of each cubic in its table. That bound is worked out and checked each time the package is built, and the build fails if it's too large.

These are only tested:
- The shortest form has the fewest digits, is the nearest such, and is laid out as above. It's compared with a model at both ends of every exponent, and on 100,000 hard numbers.
- Hexadecimal printing is exact. Numbers of every exponent are read back from their text.
- Reading takes time in proportion to the length, on texts of up to twenty million characters.
- Neither the package nor the theodolite uses a hardware float, going by a search of the source.

The proofs are about the source, so the built code is tested too. Arithmetic and conversions are compared with models on very wide integers, on over a million cases that favor ties, cancellation, subnormals and overflow. Each operation is also compared with a simpler version of the package on 20 million cases, and the square root of every number from 1 up to 4 is checked by squaring.

### The theodolite
These are proved of `locate`, given two sightings or more:
- It doesn't panic or allocate.
- Any fix is just what `triangulate` gives for two of the sightings that aren't a weak pair.
- It always says `out_of_range` if a station's coordinate is infinite or a NaN. With finite stations, it says `weak_geometry` just when some pair gives a fix and every such pair is weak.
- It only says that bearings are parallel or diverging if `triangulate` refuses every pair.

These are only tested:
- `triangulate` gives the right position, and is right to refuse. Each is compared with 64-bit geometry on two million pairs of bearings, most of which only just meet or only just don't, on baselines from a subnormal to 2^100 m.
- `locate` chooses the squarest pair, the limits for a weak one are 1° and 89°, and no sight line misses a fix by more than the allowance. It checks the misses itself on every call. Its answers are compared with a model's on two million surveys, from a subnormal to 2^130 m across.
- True readings never disagree, and a fix from them is within the allowance of the landmark. That's tried on two million surveys, with ranges from millimeters to 10,000 km, most of which have thin crossings or steep sights.
- Its sines and cosines are as accurate as the table says. They match a model's bit for bit at every angle, and each full run of the tests measures the table's errors again.

## What's where
| Path | What it holds |
|-|-|
| forty.stet and src/ | These are the package. In src/, meaning.stet, answers.stet and numerals.stet define the right answers, for the claims. |
| proved.stet and proofs/ | The first states the package's laws, in words of its own, and the second gives the prover its reasons. |
| demo/ | The instrument is theodolite.stet, theodolite/ and trig.stet. The rest is the survey that measures it. |
| bench/ | This is the benchmark. |
| tests/ | These are the quick tests that `stet test` runs, with the models and helpers that all tests share. Other quick tests are in .tests files beside their code. |
| test/ | These are long runs and checks of built programs, which only `stet test --scripts` runs. |
| SPEC.md and NOTES.md | The first is the owner's brief, and the second has the rules that must always hold, and a few finer ones. |
