// The words that the claims about choosing a pair are written in. None of this is ever run.

part of theodolite

// Whether none of the first `count` sightings makes a pair that qualifies with any that follows it.
spec fn none_qualifies(
  sightings: [Sighting],
  count: Int,
  qualifies: pure fn(Pair) -> Bool,
) -> Bool {
  every a in 0..min(count, sightings.size) {
    every b in a + 1..sightings.size { not qualifies(flatter_first(sightings[a], sightings[b])) }
  }
}

spec fn are_all_refused(sightings: [Sighting]) -> Bool {
  none_qualifies(sightings, sightings.size, pair => pair.gives_fix())
}

spec fn is_passed_over(pair: Pair) -> Bool { pair.is_weak() or not pair.gives_fix() }

spec fn are_all_passed_over(sightings: [Sighting]) -> Bool {
  none_qualifies(sightings, sightings.size, pair => not is_passed_over(pair))
}

spec fn has_only_weak_fixes(sightings: [Sighting]) -> Bool {
  are_all_passed_over(sightings) and not are_all_refused(sightings)
}

spec fn is_pair_of(pair: Pair, sightings: [Sighting]) -> Bool {
  any a in 0..sightings.size {
    any b in a + 1..sightings.size { identical(pair, flatter_first(sightings[a], sightings[b])) }
  }
}

// Whether this is the very fix that two of the sightings give, and they aren't a weak pair.
spec fn is_from_a_usable_pair(fix: Fix, sightings: [Sighting]) -> Bool {
  any a in 0..sightings.size {
    any b in a + 1..sightings.size {
      pair = flatter_first(sightings[a], sightings[b])
      not pair.is_weak()
        and (identical(fix, triangulate(pair.first, pair.second)) catch _ { false })
    }
  }
}
