// The arithmetic's quick paths, which are inlined into their callers. Each works on signed
// significands without looking at what kind of number it has, and then checks that its answer is a
// normal number. If it isn't, the operation starts again in general.stet.

part of forty

pub inline fn Float40.add(self, other: Float40) -> Float40 {
  // A sum is only zero if its terms cancel exactly.
  tested claim if @is_finite() and other.is_finite() { result.is_zero() == @is_equal(other.neg()) }

  // With 32 spare bits, nothing falls off the smaller term unless it's too small to matter.
  terms = aligned(Int(@significand) << 32, @binade, Int(other.significand) << 32, other.binade)
  if sum_in_same_binade(terms) is some(sum) { return sum }

  // The sum carried, canceled or is a tie. Halving it makes room for a carry.
  hint.cold_path()
  half = ((terms.left >> 1) + (terms.right >> 1)) | ((terms.left | terms.right) & 1)
  if half != 0 {
    shift = spare_sign_bits(half)
    if round_to_even(half <<% shift, terms.binade + 1 - shift) is some(sum) { return sum }
  }

  general_add(self, other)
}

pub inline fn Float40.sub(self, other: Float40) -> Float40 { @add(other.neg()) }

// Most sums stay in the binade of their larger term. Guessing so lets a chain of sums run ahead,
// without waiting for each one's leading zeros to be counted.
inline fn sum_in_same_binade(terms: Aligned) -> Float40? {
  raised = try terms.left.checked_add(terms.right + half_step)
  if half_step - (1 << 62) <= raised < half_step + (1 << 62) { return none }
  truncate_unless_tied(raised, terms.binade)
}
