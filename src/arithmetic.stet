// The arithmetic's quick paths, which are inlined into their callers. Each works on signed
// significands without looking at what kind of number it has, and then checks that its answer is a
// normal number. If it isn't, the operation starts again in general.stet.

part of forty

pub inline fn Float40.add(self, other: Float40) -> Float40 {
  claim is_sum(result, self, other)

  // With 32 spare bits, nothing falls off the smaller term unless it's too small to matter.
  terms = aligned(Int(@significand) << 32, @binade, Int(other.significand) << 32, other.binade)
  if sum_in_same_binade(terms) is some(sum) {
    proof quick_sum_is_right(sum, self, other, terms)
    return sum
  }

  // The sum may carry, cancel or be a tie. Halving it makes room for a carry.
  half = halved_sum(terms.left, terms.right)
  if half != 0 {
    shift = spare_sign_bits(half)
    if round_to_even(half <<% shift, terms.binade + 1 - shift) is some(sum) {
      proof shifted_sum_is_right(sum, self, other, terms, half, shift)
      return sum
    }
  }

  general_add(self, other)
}

pub inline fn Float40.sub(self, other: Float40) -> Float40 {
  claim is_sum(result, self, other.neg())

  @add(other.neg())
}

// Half of a sum, which ends in a sticky bit if the sum is odd.
inline fn halved_sum(left: Int, right: Int) -> Int {
  proved require left % 2 == 0 or right % 2 == 0
  claim is_half_of(result, left + right)

  ((left >> 1) + (right >> 1)) | ((left | right) & 1)
}

spec fn is_half_of(half: Int, sum: Int) -> Bool {
  2 * half == sum or (half % 2 != 0 and (2 * half - sum).abs() == 1)
}

// Most sums stay in the binade of their larger term. Guessing so lets a chain of sums run ahead,
// without waiting for each one's leading zeros to be counted.
inline fn sum_in_same_binade(terms: Aligned) -> Float40? {
  spec sum = terms.left + terms.right
  claim if result is some(x) { is_clear_of_ties(x, sum, terms.binade) }

  // Terms of about the same size leave it too often for the tests below to be predicted.
  if -2 <= terms.gap <= 2 { return none }

  raised = try terms.left.checked_add(terms.right + half_step)
  if half_step - (1 << 62) <= raised < half_step + (1 << 62) { return none }
  if u32.wrap(raised) == 0 { return none }  // It's a tie.
  truncate(raised, terms.binade)
}

pub inline fn Float40.mul(self, factor: Float40) -> Float40 {
  claim is_product(result, self, factor)

  // The product has 61 or 62 bits. A comparison says which sooner than a count of its zeros would,
  // and lets the compiler vectorize a caller's loop.
  product = Int(@significand) * factor.significand
  shortfall = Int(u64.wrap(product + (1 << 61)) < 1 << 62)
  binade = product_binade(self, factor) - shortfall
  if round_unless_tied((product * 2) <<% shortfall, binade) is some(answer) {
    proof quick_product_is_right(answer, self, factor, shortfall)
    return answer
  }

  general_mul(self, factor)
}

// The binade of a * b, if the product of their significands has all 62 bits.
inline fn product_binade(a: Float40, b: Float40) -> Int {
  Int(a.binade) + b.binade + least_exponent + 31
}

pub inline fn Float40.div(self, divisor: Float40) -> Float40 {
  claim is_quotient(result, self, divisor)

  // The quotient has a guard bit, and maybe a round bit too.
  spare_bits = 1 + Int(@magnitude() >= divisor.magnitude())
  binade = Int(@binade) - divisor.binade - least_exponent - 32 + spare_bits

  // The test of the divisor is for 0/0 and inf/inf, whose binades cancel.
  if not (is_normal(binade) and is_normal(divisor.binade)) { return general_div(self, divisor) }

  // A normal quotient is never a tie, so if its guard bit is set, then so is a later one. Flipping
  // its bits negates it and rounds it down.
  quotient = scaled_quotient(@magnitude(), divisor.magnitude())
  flip = (Int(@significand) ^ divisor.significand) >> 63
  signed = quotient ^ flip
  spec is_negative = @is_sign_negative() != divisor.is_sign_negative()
  prove signed == if is_negative { -quotient - 1 } else { quotient }
  significand = (signed + spare_bits) >> spare_bits

  answer = Float40 { significand: i32(significand), binade: i32(binade) }
  proof quick_quotient_is_right(answer, self, divisor, spare_bits)
  answer
}

inline fn scaled_quotient(top: Int, bottom: Int) -> Int {
  proved require hidden_bit <= top < 2 * hidden_bit, hidden_bit <= bottom < 2 * hidden_bit
  claim result == (top << 32) / bottom

  // It's never so near a power of two that it rounds up to the next binade.
  claim if top >= bottom {
    1 << 32 <= result <= (1 << 33) - 4
  } else {
    1 << 31 <= result <= (1 << 32) - 2
  }

  Int((u64(top) << 32) / u64(bottom))
}

// self * factor + addend, rounded once.
pub inline fn Float40.mul_add(self, factor: Float40, addend: Float40) -> Float40 {
  claim is_fused(result, self, factor, addend)

  // Each term has at most 62 bits, which leaves room for a carry. Either may be the larger, so no
  // guess at the answer's binade would pay.
  product = Int(@significand) * factor.significand
  terms =
    aligned(product, product_binade(self, factor), Int(addend.significand) << 31, addend.binade)
  sum = terms.left + terms.right
  shift = spare_sign_bits(sum)

  // What fell off the smaller term is less than the sum's last bit. Unless so much has canceled
  // that this is above the guard bit, it could only break a tie.
  if shift < 32 and round_unless_tied(sum <<% shift, terms.binade + 1 - shift) is some(answer) {
    proof quick_fusion_is_right(answer, self, factor, addend, terms, shift)
    return answer
  }

  general_mul_add(self, factor, addend)
}
