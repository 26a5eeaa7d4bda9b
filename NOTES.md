# Notes

## Open questions
None. SPEC.md leaves the format, the special values and the survey to the builder, and README.md gives the choices.

## What must always hold
1. Every answer I get is the exact answer rounded once, with ties to even. That includes tiny answers, and a fused multiply-add whose terms nearly cancel.
2. If I subtract two different finite numbers, I never get zero.
3. Numbers compare by their true values.
4. An invalid or oversized result never passes for an ordinary number, even when I convert it to an integer or a count.
5. Whatever bits I give it, the arithmetic needs only integer instructions, and never allocates, crashes or hangs.
6. The theodolite never gives me a position from bearings that don't meet, and the errors that it reports are measured.
7. A prepared polynomial gives me exactly what Horner's rule does, with one fused multiply-add for each coefficient.
8. I never get a located position that one of my sight lines misses by more than the allowance, however large or small the survey is.
9. I'm only told that my bearings are parallel or diverging when no pair of them gives a fix.
10. Any number but a NaN that I write in its shortest form reads back with the very same bits.
11. What I read, or write to fixed places, is the exact value rounded once, however long the text is.
12. A malformed text never passes for a number.
13. Reading, and writing into my own space, need only integer instructions, and never allocate, crash or hang. A write changes just the bytes of its text, and none if that doesn't fit.
14. What I get from a count, or as a count, is the exact quotient or product rounded once, however large the count and the scale are. Both conversions need only integer instructions, and never allocate, crash or hang.
15. With a scale of 1, I get just what converting from an integer, or rounding to one, gives.
16. A count of up to 100 million, of either sign, comes back unchanged when I turn it into a number and back at the same scale.
17. If all of my readings are true, any position that I get is within the allowance of the landmark itself.
18. If all of my readings are true, I'm never told that they disagree.

In 17 and 18, a true reading is right to the nearest tenth of an arcsecond, from its station as the instrument holds it. Every coordinate of the stations and the landmark is under 10,000 km in size.

## Other rules
- A NaN that arithmetic returns is always the constant `nan`, so payloads aren't passed on. `from_bits` keeps any NaN's bits, and `neg` and `abs` change only its sign.
- Terms that cancel exactly give +0. A nonzero answer that's too small for the format gives a zero of its own sign.
- A text that's read may be any bytes. Those that aren't ASCII, or aren't even UTF-8, are refused like any other malformed text.
- A station that's given in millimeters has each coordinate at the nearest number to its exact value in meters, with ties to even.
- The survey's ground is flat, with no curvature or refraction, and its only instrument error is the rounding of each reading.
- The theodolite refuses a pair of bearings as `diverging_bearings` if either passes the other station by less than about 2^-27 of the baseline (20 micrometers in 3 km), since its arithmetic can't tell on which side. Stations that are under about 10^-68 m apart count as one.
- It refuses a pair as `out_of_range` if a coordinate that it uses is infinite or a NaN, or if the landmark is 2^128 m away or more. So every fix is finite.
- `locate` says `out_of_range` ahead of any other reason if any station's coordinate is infinite or a NaN. It says so ahead of `readings_disagree` if the fix is 2^128 m or more from any station, give or take a millionth.
- A fix's height and range come from the flatter of its pair's two sights, or the earlier if they're equally flat. Of pairs that cross equally squarely, the earliest is used, going by its first sighting and then its second.
- Misses are measured from the stations as they're held, and from the position as it's given, both after rounding. So readings that are true from where the stations really stand can get `readings_disagree` on a map grid. That happens, though rarely, at an ordinary northing of 5,400 km, and nearer the origin for a pair that's only just not weak. README.md says to take a local origin off first.
