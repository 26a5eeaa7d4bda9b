# Reviews

## 2027-01-07, at 9b0e05c
**No bug was found.**

### What was tried
A separate program added the package, and its answers were compared with an exact model in Python's fractions, written for this review. An optimized build and a development build each got about 570,000 cases, and none differed:
- **Arithmetic, comparison and integers:** ties, cancellation, subnormals, overflow, signed zeros, infinities and NaNs.
- **Counts:** scales from 1 to 2^63 - 1, counts at both ends of an Int, and ties, including those that decide whether a count fits.
- **Reading:** texts at a midpoint and one last digit to either side, and malformed ones with spaces, NULs or non-ASCII digits. Six texts of 30 million characters took under a second in all.
- **Writing:** the shortest form beside every power of two and of ten, 0 to 300 places, hexadecimal, and spaces that just fit or are one byte short.
- **Polynomials** of degrees 0, 1, 5, 10 and 40, with five numbers at once. The proofs don't cover those last two degrees, or that many numbers.

The README's three examples and the demo print what it says, and the benchmark's times are near its figures. A scale of 0 or -1000 doesn't compile as a literal, panics in the caller otherwise, and is caught by `stet prove` under `must not panic`.

`locate` got 90,000 surveys of three to six sightings, with steep, near, far, repeated, in-line and misread sights. No fix missed a sight line by more than the allowance.

### For the owner to decide
These follow the rules as they're written, but could hurt a user. Positions are (east, north, height) in meters.

1. **A misreading can move a fix by meters, with no warning.** README.md names both ways.
   - Stations (0, 0, 0), (1000, 0, 0) and (500, 1000, 0) sight (500, 0, 0). With the third bearing a degree too high, the fix is 17.5 m out. With just two stations on level ground, a misread bearing goes unseen too: the first two, sighting (500, 1000, 0) with the second a degree too high, are 24.7 m out.
   - Stations (-50, 0, 0), (0, 0, 0) and (50, 0, 0) sight (0, 3000, 0). With the first bearing 40 arcseconds too high, the fix is 17.3 m out.
2. **So can true readings, if the bearings are almost parallel.** Stations (0, 0, 0) and (1000, 0, 0) sight (3000, 0.05, 0), and read the bearings 3,239,966 and 3,239,948. The fix is at east 2888.889, which is 111 m out. README.md's two ways for a fix to be wrong both need a misreading, and a fix doesn't say how thin its angle was. Should there be a least angle?
3. **True readings are sometimes refused at real map coordinates.** NOTES.md puts this at tens of thousands of kilometers from the origin, but it starts sooner. Of 20,000 random surveys 30 m across, `readings_disagree` came back for none at a northing of 5,400 km, for 4 at 9,900 km, and for 15 at an easting of 32,500 km. It came back for none once the stations stood at numbers that the format holds exactly.
4. **Millimeters are lost at such coordinates, with no warning.** As README.md says, 5,400,000,123 mm comes back as 5,400,000,121. The demo's `point_from_millimeters` still converts and then divides, so there it can be 3.9 mm out, where `from_count` is at most 1.9 mm out. For 5,400,000,010 it gives 5400000.0078, and `from_count` gives 5400000.0117.
