# forty

Floating point in 40 bits, built from integer operations alone. It has the four basic operations, square root, fused multiply-add, comparison, and conversion to and from integers, counts of a unit and decimal. Each answer is the exact one rounded once, with ties to even. Nothing allocates unless it returns a `Text`.

Add it to a program with `stet add PATH/TO/THIS/FOLDER survey/forty`, and then:

```stet
import survey/forty

fn main() {
  three = forty.from_int(3)
  four = forty.from_int(4)
  hypotenuse = three.mul_add(three, four.mul(four)).sqrt()
  if hypotenuse.round_to_int() is some(n) { Console.print("{n}") }  // 5

  third = forty.one.div(three)
  Console.print("{third}")  // 0x1.55555554p-2
  Console.print("{third.mul_add(three, forty.one.neg())}")  // -0x1p-32
}
```

| To | Use |
|-|-|
| Make a `Float40` | `from_int(n)` or `from_bits(bits)`, or `zero`, `one`, `infinity`, `nan`, `largest`, `smallest_normal` and `smallest` |
| Calculate | `a.add(b)`, `sub`, `mul`, `div`, `a.mul_add(b, c)`, `a.sqrt()`, `neg` and `abs` |
| Evaluate a polynomial | `Polynomial.new(leading, [the, other, coefficients])`, highest power first, and then `at(x)`, or `at_each` for an array of a few. That's exactly a `mul_add` for each coefficient. It's quickest as a `const`, for a positive x at which each coefficient outweighs the terms before it |
| Compare | `a.compare(b)`, which may be `:unordered`, or `is_equal`, `is_less` and `is_at_most`. There's no `==` |
| Get an Int | `to_int()` drops the fraction, and `round_to_int()` takes ties to even. Both give none for a NaN or an answer that doesn't fit |
| Convert whole counts of a unit | `from_count(count, scale)`, and `a.round_to_count(scale)` to go back |
| Read or write decimal | `from_decimal(text)`, `a.to_decimal()` and `a.to_fixed(places)`, or `write_decimal` and `write_fixed` with no heap |
| Look at one | `is_zero`, `is_subnormal`, `is_finite`, `is_infinite`, `is_nan`, `is_sign_negative` and `bits`. `"{a}"` prints it exactly, in hexadecimal |

## The format
There's a sign bit, 9 bits of exponent with a bias of 255, and 30 bits of fraction. That gives a little over nine decimal digits, from 2^-254 to just under 2^256 (about 10^77), and subnormals down to 2^-284. With 30 bits, a fused multiply-add fits in one 64-bit word.

In memory a `Float40` takes 8 bytes, since it's held already taken apart. `bits()` gives the 40 bits to store. `from_bits` takes a `Bits`, which is a u64 under 2^40. Passing it a wider number panics in the caller, so check one from outside with `forty.Bits.of(n)`.

Zeros, infinities and NaNs behave as in IEEE 754. An overflow gives an infinity, and so does 1/0. An invalid operation, such as 0/0 or the root of -1, gives a NaN. There are no exception flags, traps or other rounding modes.

## Counts
```stet
import survey/forty

fn main() {
  east = forty.from_count(3_204_117, 1000)  // Millimeters to meters.
  Console.print(east.to_decimal())  // 3204.117

  centimeters = east.round_to_count(100) else return
  Console.print("{centimeters}")  // 320412
}
```

A `Scale` is how many counts make one unit, and is any Int from 1 up. A literal 0 doesn't compile, and any other way of passing less than 1 panics in the caller, so check a scale from outside with `forty.Scale.of(n)`.

- **`from_count(count, scale)`** is the nearest number to count / scale, for any Int. A count of 0 gives +0.
- **`round_to_count(scale)`** is the nearest whole count to the number times the scale, with halves going to the even one. It's none for an infinity or a NaN, or if that count doesn't fit an Int.

Neither uses the heap. Each rounds the exact answer once, so it can differ from `from_int` with `div`, or `mul` with `round_to_int`, which round along the way.

A count of up to 100 million, of either sign, comes back unchanged at the same scale. Counts in the billions may not, since a number has only 31 bits: 5,400,000,123 mm comes back as 5,400,000,121. So take a local origin off such a count first.

## Decimal
```stet
import survey/forty

fn main() {
  east = forty.from_decimal("3204.117") else return
  Console.print(east.to_decimal())  // 3204.117
  Console.print(east.to_fixed(2))  // 3204.12

  // The same with no heap.
  var space = [u8(0); forty.max_decimal_size]
  size = east.write_decimal(edit space) else return
  back = forty.from_decimal(space[..size]) else return
  Console.print("{size} {back.bits() == east.bits()}")  // 8 true
}
```

**Millimeters need a local origin.** At a northing of 5,400 km, one step of the format is 3.9 mm, so `5400000.123` is read and then written to 3 places as `5400000.121`. Take the origin off before a coordinate becomes a `Float40`, since the millimeters are lost as it's read.

- **`from_decimal`** takes text or bytes: an optional sign, digits with at most one point, and an optional exponent, as in `-12.5`, `.5`, `5.` or `1E+3`. It also reads `inf` and `nan`, in any case and with an optional sign. It gives none for anything else, even a space at either end. Every digit counts, at any length.
- **`to_decimal()`** is for saving a number. It has the fewest digits that read back with the same bits, and is the nearest such. It's plain from `0.0001` to under 10^10, and otherwise like `1e-5` or `1.099511628e12`. Zeros are `0` and `-0`.
- **`to_fixed(places)`** rounds the exact value once at that place, with ties to even. It has no exponent, and no minus sign if all of its digits are zeros. A `Places` is an Int from 0 to 300. Passing another count panics in the caller, so check one from outside with `forty.Places.of(n)`.

Both forms write `inf`, `-inf`, and `nan` for every NaN.

`write_decimal(edit space)` and `write_fixed(places, edit space)` put the same texts at the start of your bytes, return the length, and leave the rest alone. If the text doesn't fit, they give none and change nothing. **17 bytes (`max_decimal_size`) are always enough for the shortest form, and 380 (`max_fixed_size`) for fixed places.**

## The theodolite
    stet build demo/main.stet -o tmp/demo && tmp/demo

Three stations about 3 km apart sight 100,000 landmarks, reading angles to a tenth of an arcsecond. The instrument (demo/theodolite.stet and demo/trig.stet) uses only integers and this package. The rest of the demo makes up the world, and measures these errors with 64-bit floats:

| Error | Worst | Root mean square |
|-|-:|-:|
| A position, against the truth | 3.72 mm | 0.80 mm |
| A position, against 64-bit arithmetic on the same readings | 0.0090 mm | 0.0015 mm |
| A sine or cosine, over all 12,960,000 angles | 6.48e-10 | 1.47e-10 |
| The same, in units of the last place | 1.84 | 0.42 |

`locate` fixes a landmark from the pair of sightings whose bearings cross most squarely, passing over any pair that's weak or that `triangulate` refuses. **A pair is weak if its bearings are less than 1° from parallel or from opposite, or if both of its sights are steeper than 89°,** up or down. Exactly 1° and exactly 89° aren't weak. If only weak pairs give a fix, `locate` refuses with `weak_geometry`, so add a sighting from off to one side. If no pair gives a fix, it gives the squarest pair's reason.

It then checks the fix against every sighting, that pair included. A sighting's line runs forward from its station, along its bearing and elevation. **It may miss the fix by 20 mm, plus a ten-thousandth of the distance from the fix to the farthest station,** which makes 120 mm at a kilometer. If any line misses by more, `locate` refuses with `readings_disagree`, and tries no other pair. A miss within a thousandth of that allowance may go either way. `triangulate` just crosses two bearings, even a weak pair's, and makes no such check.

If every reading is true to the nearest tenth of an arcsecond, they're never said to disagree, and any fix is within the allowance of the landmark itself. That's for readings that are true from the stations as the instrument holds them, with every coordinate of the stations and the landmark under 10,000 km in size.

A misreading can still give a wrong fix, in two ways:
- It passes if it leaves every line within the allowance. Just inside the limits of 1° and 89°, a small one can move the fix by much more than the allowance, on steep sights as at thin crossings.
- Some misreadings can't be seen in the readings. On level ground, say, two stations may sight along the line between them. A third's bearing then meets both of theirs, even if it's a degree out.

**Take a local origin off map coordinates first,** and add it back to the fix in whole millimeters. `point_from_millimeters` puts each coordinate at the nearest number, but at an ordinary northing of 5,400 km the numbers are 3.9 mm apart, so a station is held up to 2 mm from where it stands. That acts like a misreading, and true readings can then get `readings_disagree`, though rarely. Just inside the limits of 1° and 89°, it can also move a fix there by meters with no warning, and it starts to matter at about 10 km from the origin.

## Speed
    stet build bench/main.stet -o tmp/bench && tmp/bench

On one core of a 2 GHz Xeon, the theodolite fixes a landmark and checks its three sightings in about 650 ns, of which the check takes two thirds. The benchmark's 200 million steps of arithmetic take about 1 s. These are nanoseconds, on numbers of both signs from a millionth to a million:

| Operation | Item by item | In a chain |
|-|-:|-:|
| `add`, `sub` | 6 | 3.5 |
| `mul` | 2 | 4 |
| `div` | 5 | 8 |
| `mul_add` | 5 | 7 to 9 |
| `sqrt` | 5 | 14, with an `add` |
| Comparison | 1 to 2 | 3 |
| Conversion | 1.5 to 2 | 11 both ways, with an `add` |

Each operation has a quick path for normal answers, and falls back on general code that takes 10 to 30 ns. So it's slower on subnormals, infinities and NaNs. `tmp/bench arithmetic tiny` shows that, and `alike`, `whole` and `anything` time other kinds of operand.

`from_count` takes about 14 ns, and `round_to_count` 5 ns, as `tmp/bench counts` shows.

On the table's numbers, `from_decimal` takes about 110 ns, `write_decimal` 190 ns, and `write_fixed` 80 ns for 3 places. They're slower on very large or very small numbers, where the shortest form takes up to about 1.2 µs, as `tmp/bench decimal tiny` shows. A text of a million characters is read in under 3 ms.

## What's proved
These hold for every input, through the quick paths and the general code alike. The laws are in proved.stet, each operation's exact answer is in src/answers.stet, what a text means is in src/numerals.stet, and the reasons are in proofs/.
- **Correct rounding.** On finite operands, `add`, `sub`, `mul`, `div`, `mul_add`, `sqrt` and `from_int` give the number that's nearest to the exact answer, and the even one in a tie. That includes subnormals, and terms that nearly cancel. An answer that rounds to zero keeps its sign, and terms that cancel exactly give +0 unless both are -0.
- Subtracting two finite numbers gives zero only if they're equal.
- Numbers compare by their true values, and a NaN is unordered.
- **Overflow and invalid operations.** On finite operands, the answer is an infinity just when the exact one is half a step or more past `largest`, or a number other than zero is divided by zero. It's a NaN just when an operand is a NaN or the operation is invalid. An infinite operand never gives a finite answer, unless it's the divisor.
- `to_int` and `round_to_int` give the right integer, and give none just for a NaN, an infinity or a number that doesn't fit an Int.
- **Counts.** At every scale, `from_count` gives the nearest number to the exact quotient, and `round_to_count` the nearest count to the exact product, each taking the even one in a tie. There's no count just when the number is an infinity or a NaN, or that count doesn't fit an Int.
- At a scale of 1, they give just what `from_int` and `round_to_int` do. At any scale, a count of up to 100 million, of either sign, comes back unchanged.
- **Reading.** Every well-formed text of digits, however long, is read as the nearest number to its exact value, and the even one in a tie. It keeps its sign, and overflows just where arithmetic does. Nothing else is accepted but `inf` and `nan`.
- **The shortest form reads back** with the very same bits, or as the usual NaN if the number was a NaN.
- **Fixed places** give the exact value rounded once, with ties to even. The text has just that many places, no exponent, and a minus sign just when what's written is below zero.
- `write_decimal` and `write_fixed` give the same texts as `to_decimal` and `to_fixed`, and change no other byte. They refuse just when the text doesn't fit. The shortest form always fits in 17 bytes, and fixed places in 380.
- **Polynomials** give exactly what a `mul_add` for each coefficient does.
- `bits()` gives back exactly what `from_bits` was given. `is_zero`, `is_nan` and the like go by those bits, and `neg` and `abs` change only the sign. The constants have the values that their names say.
- **Nothing in the package panics.** It says `must not panic`, and a program that uses it can too. But passing a `Scale`, `Places` or `Bits` that's out of range panics in the caller, so check one from outside with its `of`. Everything that doesn't return a `Text` always finishes, and the compiler checks that it doesn't allocate.
- Given two sightings or more, the theodolite's `locate` doesn't panic or allocate either.
- `locate` only says that bearings are parallel or diverging if `triangulate` refuses every pair of them. That `triangulate` is right to refuse is only tested.
- Any fix from `locate` is just what `triangulate` gives for two of its sightings that aren't a weak pair. With finite stations, it says `weak_geometry` just when some pair gives a fix and every such pair is weak. That the limits for a weak pair are 1° and 89° is only tested, and so is the choice of the squarest.
- `locate` always says `out_of_range` if a station's coordinate is infinite or a NaN.

The proofs stop in two places:
- Stet proves generic code one size at a time. So what's said of polynomials is proved for `at` with degrees 0 to 8 and 16. For `at_each`, it's proved only with the degrees and array lengths that proved.stet, the demo and the tests use. To prove the answers at another size, your program has to make a claim about them, and test/careful_caller.sh has one to copy. Neither `must not panic` nor `stet prove deps` does that for you.
- The square root's proof starts from a bound on the error of each cubic in its table. That bound is worked out and checked each time the package is built, and the build fails if it's too large.

## What's only tested
- **Hexadecimal printing,** apart from that it doesn't panic. Numbers of every exponent are read back from their text.
- **That the shortest form has the fewest digits, is the nearest such, and is laid out as above.** It's compared with a slow model that tries each length in turn (tests/exact_decimal.stet), at both ends of every exponent and on 100,000 hard numbers.
- **That reading takes time in proportion to the length,** by timing texts of up to twenty million characters.
- **That no hardware float is used,** by a search of the source.
- **The theodolite's answers.** As it runs, it checks that two bearings meet, with a margin for its own rounding, and that the fix is finite. Its refusals are compared with 64-bit geometry on two million pairs of bearings, most of which only just meet or only just don't. Their baselines run in every direction, and are from a subnormal to 2^100 m long. Two million more such pairs, at any elevation, have the position and range of each fix compared. The errors above are measured again by each full run of the tests.
- **That no sight line misses a fix by more than the allowance.** `locate` checks that on every call, in 40 bits. Its choice of pair, its fix and its reason for refusing are compared with a plain model, which measures the misses in 64 bits, on two million sets of two to six sightings. Those surveys are from a subnormal to 2^130 m across, and many have a blunder or a miss that's near the allowance.
- **That true readings never disagree, and that a fix from them is within the allowance of the landmark.** That's tried on two million surveys, with ranges from millimeters to 10,000 km. Most have thin crossings or steep sights, and many are at the limits of 1° and 89°, so their answers are compared with the plain model's too.
- **That tuning changed none of the theodolite's answers.** Its untuned code is kept in tests/, and compared bit for bit on every angle and 400,000 sets of sightings.

The proofs are about the source, so the built code is tested too:
- Arithmetic and conversions are compared with a slow model on very wide integers (tests/exact.stet). The arithmetic gets every combination of 40 edge cases, and 1.2 million random ones that favor ties, cancellation, subnormals and overflow. The processor's own floats give a second opinion on signs, infinities and NaNs.
- Counts are compared with the same model on 200,000 cases each way, which favor ties and counts that only just fit. Every count of up to 100 million is taken there and back at scales of 1000 and 36,000.
- Reading and fixed places are each compared with the slow model on 100,000 cases, many of them at or next to a tie. So is every text of up to five characters from a small alphabet.
- Each operation is compared with its untuned version on 20 million hard cases.
- Ten million random polynomials, of degrees 1, 2, 3, 4, 6 and 12, are compared with a `mul_add` for each coefficient.
- The square root of each of the 2^31 significands from 1 up to 4 is checked by squaring.
