# Reviews

## 2027-01-07, at 9b0e05c
**No bug was found.**

### What was tried
A separate program added the package, and its answers were compared with an exact model in Python's fractions, written for this review. An optimized build and a development build each got about 570,000 cases, and none differed:
- **Arithmetic, comparison and integers:** ties, cancellation, subnormals, overflow, signed zeros, infinities and NaNs.
- **Counts:** scales from 1 to 2^63 - 1, counts at both ends of an Int, and ties, including those that decide whether a count fits.
- **Reading:** texts at a midpoint and one last digit to either side, and malformed ones with spaces, NULs or non-ASCII digits. Six texts of 30 million characters took under a second in all.
- **Writing:** the shortest form beside every power of two and of ten, 0 to 300 places, hexadecimal, and spaces that just fit or are one byte short.
- **Polynomials** of degrees 0, 1, 5, 10 and 40, with five numbers at once. The proofs don't cover those last two degrees, or that many numbers.

The README's three examples and the demo print what it says, and the benchmark's times are near its figures. A scale of 0 or -1000 doesn't compile as a literal, panics in the caller otherwise, and is caught by `stet prove` under `must not panic`.

`locate` got 90,000 surveys of three to six sightings, with steep, near, far, repeated, in-line and misread sights. No fix missed a sight line by more than the allowance.

### For the owner to decide
These follow the rules as they're written, but could hurt a user. Positions are (east, north, height) in meters.

1. **A misreading can move a fix by meters, with no warning.** README.md names both ways.
   - Stations (0, 0, 0), (1000, 0, 0) and (500, 1000, 0) sight (500, 0, 0). With the third bearing a degree too high, the fix is 17.5 m out. With just two stations on level ground, a misread bearing goes unseen too: the first two, sighting (500, 1000, 0) with the second a degree too high, are 24.7 m out.
   - Stations (-50, 0, 0), (0, 0, 0) and (50, 0, 0) sight (0, 3000, 0). With the first bearing 40 arcseconds too high, the fix is 17.3 m out.
2. **So can true readings, if the bearings are almost parallel.** Stations (0, 0, 0) and (1000, 0, 0) sight (3000, 0.05, 0), and read the bearings 3,239,966 and 3,239,948. The fix is at east 2888.889, which is 111 m out. README.md's two ways for a fix to be wrong both need a misreading, and a fix doesn't say how thin its angle was. Should there be a least angle?
3. **True readings are sometimes refused at real map coordinates.** NOTES.md puts this at tens of thousands of kilometers from the origin, but it starts sooner. Of 20,000 random surveys 30 m across, `readings_disagree` came back for none at a northing of 5,400 km, for 4 at 9,900 km, and for 15 at an easting of 32,500 km. It came back for none once the stations stood at numbers that the format holds exactly.
4. **Millimeters are lost at such coordinates, with no warning.** As README.md says, 5,400,000,123 mm comes back as 5,400,000,121. The demo's `point_from_millimeters` still converts and then divides, so there it can be 3.9 mm out, where `from_count` is at most 1.9 mm out. For 5,400,000,010 it gives 5400000.0078, and `from_count` gives 5400000.0117.

## 2027-01-07, second review, at 1cbfb53
**No bug was found.** This one looked where the review above didn't.

### What was tried
- **Other builds.** A million hard cases of each operation, in loops over lists, gave the same checksums in plain, development, `--min`, `--no-avx512`, JavaScript and Wasm builds. So did 100,000 each of decimal texts, polynomials and sines. Another 1,500, worked out as a `const`, matched their answers at run time.
- **Firmware.** The package and `locate` build as a freestanding C library with no heap, and run from C. Its x86-64 machine code has no floating-point arithmetic, though it uses vector registers for copies and bytes.
- **The shortest form,** against a new check on the C library's exact printing and reading. Of 108 million numbers, none differed in digits or layout, or failed to read back. They were the lowest 2^24 subnormals, samples at every exponent, runs of neighbors, and the numbers beside every decimal of up to four digits.
- **Polynomials** of degrees 9, 15, 33, 200 and 2,000, with 2 to 64 numbers at once, at every exponent. All 8 million values matched a `mul_add` for each coefficient.
- **A caller's mistakes.** `==`, `<`, `max`, sorting, sets and patterns don't compile on a `Float40`, and nor does `==` on a tuple, record or optional that holds one. So none can compare by bits unnoticed. `of` refuses a bad `Bits`, `Places` or `Scale`. Writing into the middle of a buffer works, and so does adding the package both directly and through another package.
- **`locate`,** on 140,000 surveys with true readings: masts, shafts, stations along a road, repeated sightings, and up to 12 stations. In 3,000 more, with many tied pairs, no order of four sightings changed a verdict or moved a fix by a millimeter. 2,000 sightings take 13 ms, or 0.4 s if every pair diverges.
- **The benchmark** runs with each job and spread, and refuses an unknown spread.

### For the owner to decide
These follow the rules as they're written, and add to the four above. Angles are in tenths of an arcsecond.

5. **On steep sights, a misread elevation moves the height by meters, with no warning.** Stations (2, 0, 0), (0, 2, 0) and (-2, 0, 0) sight (0, 0, -500), down a shaft, and each elevation is -3,231,749. With the first 20 arcseconds too high, the fix is at height -488.140, which is 11.9 m out. The allowance is 70 mm, and the bearings cross at a right angle. README.md only warns of so large an error for bearings that cross at a thin angle. Should it name steep sights too?
6. **True readings can get `readings_disagree` close to the origin.** NOTES.md only mentions that for map-sized coordinates. A surveyor would look for a blunder that isn't there.
   - Stations (0.1, 0, 0), (0, 0.1, 0) and (300, 300, 0) sight the top of a mast at (0, 0, 300). Their bearings are 9,720,000, 6,480,000 and 8,100,000, and their elevations 3,239,312, 3,239,312 and 1,269,518. That's refused, since the squarest pair is the two steep sights. Without either one of those, the fix is right to 0.01 mm.
   - Stations (0, 0, 0) and (1000, 0, 50) sight (3000, 0.2, 0), with bearings 3,239,862 and 3,239,794, and elevations 0 and -51,555. That's refused too. So were 95 of 20,000 surveys whose three stations and landmark were all within a meter of one line on the map.
7. **A far spare sighting can hide a blunder,** since it widens the allowance for every line. Stations (0, 0, 0), (10, 0, 0) and (5, 15, 0) sight (5, 5, 0), with the first bearing a degree too high, and that's refused. Add a true sighting from (5, 5005, 0), and there's a fix, which is 123 mm out.
