// What the quick paths share. They work out an answer as a word, which is a signed Int with the
// significand in its top half. Its bottom half is a guard bit, a round bit and 30 that are sticky.

part of forty

// The guard bit, which is worth half of the last place.
const half_step = 1 << 31

// Two terms, shifted so that both are in the larger one's binade. Each is rounded down. The gap is
// how many binades the left one was above the right.
data Aligned { left: Int, right: Int, binade: Int, gap: Int }

// No two binades are further apart than this, even if one is a product's.
const widest_gap = 2 * infinite_binade - zero_binade

// How far to shift each term, for each difference of binades, with the left one's count in the low
// byte. One load takes the place of ten instructions, and ordinary numbers only touch a few cache
// lines in the middle.
const shifts_by_gap: ShiftTable = shift_table()

type ShiftTable { entries: List<u16> } where entries.size == 2 * widest_gap + 1
  claim every at, entry in @entries { holds_shifts(entry, at - widest_gap) }

spec fn holds_shifts(entry: Int, gap: Int) -> Bool {
  entry % 256 == min(max(-gap, 0), 63) and entry / 256 == min(max(gap, 0), 63)
}

fn shift_table() -> ShiftTable {
  ShiftTable { entries: List.filled_by(2 * widest_gap + 1, at => shifts_for(at - widest_gap)) }
}

// A shift of 63 leaves only the sign, as any longer one would.
fn shifts_for(gap: Int) -> u16 { u16(-gap.clamp(-63, 0) + (gap.clamp(0, 63) << 8)) }

inline fn aligned(left: Int, left_binade: Int, right: Int, right_binade: Int) -> Aligned {
  require -widest_gap <= left_binade - right_binade <= widest_gap
  claim result.binade == max(left_binade, right_binade), result.gap == left_binade - right_binade
  claim result.left == left >> min(result.binade - left_binade, 63)
  claim result.right == right >> min(result.binade - right_binade, 63)

  gap = left_binade - right_binade
  shifts = shifts_by_gap.entries[widest_gap + gap]
  prove holds_shifts(shifts, gap)
  Aligned {
    left: left >> Int(shifts & 63),
    right: right >> Int((shifts >> 8) & 63),
    binade: max(left_binade, right_binade),
    gap,
  }
}

// Whether a word's significand has all of its 31 bits.
spec fn is_full(word: Int) -> Bool { word >= 1 << 62 or word <= -(1 << 62) }

// Whether a word fits an Int with no spare sign bits. It's then still full if 1 is added to it.
spec fn is_normalized(word: Int) -> Bool {
  1 << 62 <= word < 1 << 63 or -(1 << 63) <= word < -(1 << 62)
}

// How far a word that isn't zero can be shifted left without changing its sign.
inline fn spare_sign_bits(word: Int) -> Int {
  claim 0 <= result <= 64, (result == 64) == (word == 0)
  claim if word != 0 { is_normalized(word <<% result) } by bits
  claim if word != 0 { word <<% result == word << result } by bits

  (word ^ (word <<% 1)).leading_zeros()
}

// What to add to a word to round its top half to the nearest, with ties to even.
inline fn increment_to_even(word: Int) -> Int {
  spec guard_bit = (word >> 31) & 1
  spec round_bit = (word >> 30) & 1
  spec sticky_bit = Int(word & 0x3fff_ffff != 0)
  spec last_bit = (word >> 32) & 1
  claim (word + result) >> 32 == (word >> 32) + (guard_bit & (round_bit | sticky_bit | last_bit))

  half_step - 1 + ((word >> 32) & 1)
}

// How far a word is above a number in the same binade.
spec fn excess(word: Int, x: Float40) -> Int { word - (x.significand << 32) }

spec fn is_nearest_to_word(x: Float40, word: Int) -> Bool {
  miss = excess(word, x).abs()
  miss < half_step or (miss == half_step and x.significand % 2 == 0)
}

spec fn is_clear_of_ties(x: Float40, word: Int, binade: Int) -> Bool {
  x.binade == binade
    and is_normal(binade)
    and excess(word, x).abs() < half_step
    and is_normalized(word)
}

// Rounds a word to the nearest number. It's none if that isn't a normal number in the same binade.
inline fn round_to_even(word: Int, binade: Int) -> Float40? {
  proved require is_full(word)
  claim if result is some(x) {
    x.binade == binade and is_normal(binade) and is_nearest_to_word(x, word)
  }

  truncate(try word.checked_add(increment_to_even(word)), binade)
}

// The same, but it's none for a tie, which has its guard bit set and the round and sticky bits
// clear. The next operation needn't wait for that test, as it would for the last bit kept.
inline fn round_unless_tied(word: Int, binade: Int) -> Float40? {
  proved require is_full(word)
  claim if result is some(x) {
    x.binade == binade and is_normal(binade) and -half_step < excess(word, x) < half_step - 8
  }

  raised = try word.checked_add(half_step)
  if may_be_tie(raised) { none } else { truncate(raised, binade) }
}

// Whether a word was a tie before `half_step` was added to it, or up to 8 below one. That margin is
// for an addend of -0, which is aligned to -1 and may then be shifted left three places.
inline fn may_be_tie(raised: Int) -> Bool { u32.wrap(raised) +% 8 <= 8 }

// The number whose significand is a word's top half. It's none if that isn't a normal number, or if
// it's -2^31, which belongs in the next binade.
inline fn truncate(word: Int, binade: Int) -> Float40? {
  proved require (word >> 32).abs() >= hidden_bit

  significand = word >> 32
  if significand == i32.min_value() or not is_normal(binade) { return none }
  Float40 { significand: i32(significand), binade: i32(binade) }
}
