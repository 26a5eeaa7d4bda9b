// Choosing the pair of sightings that `locate` goes by. It's the squarest usable pair, which means
// one that gives a fix and isn't weak.

part of theodolite

// Bearings have to cross at a degree or more, and one of the two sights has to be a degree or more
// from vertical. Rounding true readings then moves a fix by under half of the allowance.
const least_crossing = quarter_turn / 90
const steepest_sight = quarter_turn * 89 / 90

// Two sightings, in the order that `triangulate` is given them.
pub data Pair { first: Sighting, second: Sighting }

// The fix from `best_pair`, before the sight lines are checked. If no pair is usable, the geometry
// is weak so long as a weak one gives a fix. Otherwise the reason is the squarest pair's.
pub inline fn best_fix(sightings: [Sighting]) -> Fix {
  require sightings.size >= 2
  claim if fails and not fails NoFix.weak_geometry { are_all_refused(sightings) }
  claim if succeeds { is_from_a_usable_pair(result, sightings) }
  claim (fails NoFix.weak_geometry) == has_only_weak_fixes(sightings)

  // The squarest of all is nearly always usable, and it's found without crossing any bearings.
  squarest = squarest_pair(sightings, _ => true) else panic("two sightings make a pair")
  if squarest.usable_fix() is some(fix) { return fix }

  if best_pair(sightings) is some(pair) { return triangulate(pair.first, pair.second) }
  if has_weak_fix(sightings) { fail NoFix.weak_geometry }
  triangulate(squarest.first, squarest.second)  // No pair gives a fix, so this fails.
}

// The pair that `locate` goes by. It's none if no pair is usable.
pub fn best_pair(sightings: [Sighting]) -> Pair? {
  claim if result is some(pair) {
    is_pair_of(pair, sightings) and not is_passed_over(pair)
  } else {
    are_all_passed_over(sightings)
  }

  squarest_pair(sightings, pair => pair.usable_fix() is not none)
}

// Of the pairs that qualify, the one that crosses most squarely, or the earliest in a tie.
inline fn squarest_pair(sightings: [Sighting], qualifies: pure fn(Pair) -> Bool) -> Pair? {
  claim if result is some(pair) {
    is_pair_of(pair, sightings) and qualifies(pair)
  } else {
    none_qualifies(sightings, sightings.size, qualifies)
  }

  // The best is kept as two references, since copying pairs would slow the usual case.
  var best: (read Sighting, read Sighting)? = none, least_skew = Int.max_value()
  for a in 0..sightings.size {
    for b in a + 1..sightings.size {
      invariant if best is some((one, other)) {
        is_pair_of(flatter_first(one, other), sightings) and qualifies(flatter_first(one, other))
      } else {
        least_skew == Int.max_value()
          and none_qualifies(sightings, a, qualifies)
          and every k in a + 1..b { not qualifies(flatter_first(sightings[a], sightings[k])) }
      }

      pair_skew = skew(sightings[a].bearing, sightings[b].bearing)
      if pair_skew < least_skew and qualifies(flatter_first(sightings[a], sightings[b])) {
        (best, least_skew) = ((sightings[a], sightings[b]), pair_skew)
      }
    }
  }

  (a, b) = try best
  flatter_first(a, b)
}

fn has_weak_fix(sightings: [Sighting]) -> Bool {
  claim if are_all_passed_over(sightings) { result == not are_all_refused(sightings) }

  any a in 0..sightings.size {
    any b in a + 1..sightings.size {
      pair = flatter_first(sightings[a], sightings[b])
      pair.is_weak() and pair.gives_fix()
    }
  }
}

// A steep sight would magnify any error in the distance, so the flatter one gives the height.
inline fn flatter_first(a: Sighting, b: Sighting) -> Pair {
  if b.elevation.abs() < a.elevation.abs() {
    Pair { first: b, second: a }
  } else {
    Pair { first: a, second: b }
  }
}

// It's none if the pair is weak or gives no fix.
inline fn Pair.usable_fix(self) -> Fix? {
  if @is_weak() { return none }
  triangulate(@first, @second) catch _ { return none }
}

fn Pair.gives_fix(self) -> Bool {
  _ = triangulate(@first, @second) catch _ { return false }
  true
}

// Whether the bearings are too near parallel or opposite, or the sights are both too steep, for the
// readings to settle a position.
inline fn Pair.is_weak(self) -> Bool {
  quarter_turn - skew(@first.bearing, @second.bearing) < least_crossing
    or min(@first.elevation.abs(), @second.elevation.abs()) > steepest_sight
}

// How far two bearings are from crossing at a right angle.
inline fn skew(a: Angle, b: Angle) -> Int {
  (((a - b).abs() - 2 * quarter_turn).abs() - quarter_turn).abs()
}
