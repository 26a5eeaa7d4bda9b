# Notes

## What must always hold
1. Every answer I get is the exact answer rounded once, with ties to even. That includes tiny answers, and a fused multiply-add whose terms nearly cancel. It holds for what I read or write to fixed places, however long the text is, and for what I get from a count or as a count, however large the count and the scale are.
2. If I subtract two different finite numbers, I never get zero.
3. Numbers compare by their true values.
4. An invalid or oversized result never passes for an ordinary number, even when I convert it to an integer or a count.
5. Whatever I give them, the arithmetic, both conversions of counts, reading, and writing into my own space need only integer instructions, and never allocate, crash or hang.
6. A prepared polynomial gives me exactly what Horner's rule does, with one fused multiply-add for each coefficient.
7. With a scale of 1, I get just what converting from an integer, or rounding to one, gives.
8. A count of up to 100 million, of either sign, comes back unchanged when I turn it into a number and back at the same scale.
9. Any number but a NaN that I write in its shortest form reads back with the very same bits.
10. A malformed text never passes for a number.
11. A write into my own space changes just the bytes of its text, and none if that doesn't fit.
12. The theodolite never gives me a position from bearings that don't meet, and the errors that it reports are measured.
13. I never get a located position that one of my sight lines misses by more than the allowance, however large or small the survey is.
14. I'm only told that my bearings are parallel or diverging when no pair of them gives a fix.
15. If all of my readings are true, I'm never told that they disagree, and any position that I get is within the allowance of the landmark itself. A true reading is right to the nearest tenth of an arcsecond, from its station as the instrument holds it. This is for surveys in which every coordinate of the stations and the landmark is under 10,000 km in size.

## Other rules
- A NaN that arithmetic returns is always the constant `nan`, so payloads aren't passed on.
- A station's coordinate that's given in millimeters, and is halfway between two numbers, goes to the even one.
- The survey's ground is flat, with no curvature or refraction, and its only instrument error is the rounding of each reading.
- The theodolite refuses a pair of bearings as `diverging_bearings` if either passes the other station by less than about 2^-27 of the baseline (20 micrometers in 3 km), since its arithmetic can't tell on which side. Stations that are under about 10^-68 m apart count as one.
- It refuses a pair as `out_of_range` if a coordinate that it uses is infinite or a NaN, or if the landmark is 2^128 m away or more. So every fix is finite.
- `locate` says `out_of_range` ahead of `readings_disagree` if the fix is 2^128 m or more from any station, give or take a millionth.
- A fix's height and range come from the flatter of its pair's two sights, or the earlier if they're equally flat. Of pairs that cross equally squarely, the earliest is used, going by its first sighting and then its second.
- Misses are measured from the stations as they're held, and from the position as it's given, both after rounding. So for a pair that's only just not weak, readings that are true from where the stations really stand can get `readings_disagree` nearer the origin than a map grid's coordinates are.
