// The words that the claims about choosing a pair are written in. None of this is ever run.

part of theodolite

// Whether none of the first `count` sightings gives a fix with any that follows it.
spec fn are_all_refused(sightings: [Sighting], count: Int) -> Bool {
  every a in 0..min(count, sightings.size) {
    every b in a + 1..sightings.size { not gives_fix(flatter_first(sightings[a], sightings[b])) }
  }
}

spec fn is_passed_over(pair: (Sighting, Sighting)) -> Bool { is_weak(pair) or not gives_fix(pair) }

// Whether each of the first `count` sightings is passed over with every one that follows it.
spec fn are_all_passed_over(sightings: [Sighting], count: Int) -> Bool {
  every a in 0..min(count, sightings.size) {
    every b in a + 1..sightings.size { is_passed_over(flatter_first(sightings[a], sightings[b])) }
  }
}

spec fn has_only_weak_fixes(sightings: [Sighting]) -> Bool {
  are_all_passed_over(sightings, sightings.size) and not are_all_refused(sightings, sightings.size)
}

spec fn is_pair_of(pair: (Sighting, Sighting), sightings: [Sighting]) -> Bool {
  any a in 0..sightings.size {
    any b in a + 1..sightings.size { identical(pair, flatter_first(sightings[a], sightings[b])) }
  }
}

// Whether this is the very fix that two of the sightings give, and they aren't a weak pair.
spec fn is_from_a_usable_pair(fix: Fix, sightings: [Sighting]) -> Bool {
  any a in 0..sightings.size {
    any b in a + 1..sightings.size {
      pair = flatter_first(sightings[a], sightings[b])
      not is_weak(pair) and (identical(fix, triangulate(pair.0, pair.1)) catch _ { false })
    }
  }
}
