// Choosing the pair of sightings that `locate` goes by.

part of theodolite

// Bearings have to cross at a degree or more, and one of the two sights has to be a degree or more
// from vertical. Rounding true readings then moves a fix by under half of the allowance.
const least_crossing = quarter_turn / 90
const steepest_sight = quarter_turn * 89 / 90

// The fix from `best_pair`. That's nearly always the squarest, so trying it first saves the search.
inline fn best_fix(sightings: [Sighting]) -> Fix {
  require sightings.size >= 2
  claim if fails and not fails NoFix.weak_geometry { are_all_refused(sightings, sightings.size) }

  fix_from(squarest_pair(sightings)) catch _ { fix_from(best_pair(sightings)) }
}

// A weak pair is crossed too, since one that gives no fix keeps its own reason.
inline fn fix_from(pair: (Sighting, Sighting)) -> Fix {
  fix = triangulate(pair.0, pair.1)
  if is_weak(pair) { fail NoFix.weak_geometry }
  fix
}

// The two sightings that `locate` goes by. They're the pair of least rank that gives a fix, or the
// squarest of all if none does.
pub fn best_pair(sightings: [Sighting]) -> (Sighting, Sighting) {
  require sightings.size >= 2
  claim gives_fix(result) or are_all_refused(sightings, sightings.size)
  claim is_pair_of(result, sightings)
  claim are_all_passed_over(sightings, sightings.size)
    or (gives_fix(result) and not is_weak(result))

  var best = squarest_pair(sightings), least_rank = Int.max_value()
  for a in 0..sightings.size {
    for b in a + 1..sightings.size {
      invariant if least_rank < quarter_turn {
        not is_weak(best)
      } else {
        are_all_passed_over(sightings, a)
          and every k in a + 1..b { is_passed_over(flatter_first(sightings[a], sightings[k])) }
      }

      invariant if least_rank < Int.max_value() {
        gives_fix(best)
      } else {
        are_all_refused(sightings, a)
          and every k in a + 1..b { not gives_fix(flatter_first(sightings[a], sightings[k])) }
      }

      pair = flatter_first(sightings[a], sightings[b])
      candidate = rank(pair)
      if candidate < least_rank and gives_fix(pair) { (best, least_rank) = (pair, candidate) }
    }
  }

  best
}

inline fn squarest_pair(sightings: [Sighting]) -> (Sighting, Sighting) {
  require sightings.size >= 2
  claim is_pair_of(result, sightings)

  var first = 0, second = 1, least_skew = Int.max_value()
  for a in 0..sightings.size {
    for b in a + 1..sightings.size {
      candidate = skew(sightings[a].bearing, sightings[b].bearing)
      if candidate < least_skew { (first, second, least_skew) = (a, b, candidate) }
    }
  }

  flatter_first(sightings[first], sightings[second])
}

fn gives_fix(pair: (Sighting, Sighting)) -> Bool {
  _ = triangulate(pair.0, pair.1) catch _ { return false }
  true
}

// A steep sight would magnify any error in the distance, so the flatter one gives the height.
inline fn flatter_first(a: Sighting, b: Sighting) -> (Sighting, Sighting) {
  if b.elevation.abs() < a.elevation.abs() { (b, a) } else { (a, b) }
}

// Squarer pairs come first, but a weak one comes after every other.
inline fn rank(pair: (Sighting, Sighting)) -> Int {
  if is_weak(pair) { quarter_turn } else { skew(pair.0.bearing, pair.1.bearing) }
}

// Whether a pair's bearings are too near parallel or opposite, or its sights are both too steep,
// for its readings to settle a position.
inline fn is_weak(pair: (Sighting, Sighting)) -> Bool {
  (a, b) = pair
  quarter_turn - skew(a.bearing, b.bearing) < least_crossing
    or min(a.elevation.abs(), b.elevation.abs()) > steepest_sight
}

// How far two bearings are from crossing at a right angle.
inline fn skew(a: Angle, b: Angle) -> Int {
  (((a - b).abs() - 2 * quarter_turn).abs() - quarter_turn).abs()
}
