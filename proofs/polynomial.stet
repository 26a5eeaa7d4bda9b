// What a polynomial's plan promises, and why following it gives what Horner's rule does.

part of forty

// What the plan expects of a partial sum.
spec data Sum { is_negative: Bool, binade: Int }

// How many binades a partial sum is below the coefficient that was just added.
spec fn drop_for(was_negative: Bool, coefficient: Float40) -> Int {
  if (coefficient.significand < 0) != was_negative and coefficient.significand.abs() == hidden_bit {
    1
  } else {
    0
  }
}

spec fn next_sum(was_negative: Bool, coefficient: Float40) -> Sum {
  Sum {
    is_negative: coefficient.significand < 0,
    binade: coefficient.binade - drop_for(was_negative, coefficient),
  }
}

spec fn sum_after(leading: Float40, coefficients: [Float40], count: Int) -> Sum {
  require 0 <= count <= coefficients.size

  if count == 0 {
    return Sum { is_negative: leading.significand < 0, binade: leading.binade }
  }

  previous = if count == 1 { leading } else { coefficients[count - 2] }
  next_sum(previous.significand < 0, coefficients[count - 1])
}

// A coefficient as a word in the binade of its sum.
spec fn word_for(was_negative: Bool, coefficient: Float40) -> Int {
  Int(coefficient.significand)
    * if drop_for(was_negative, coefficient) == 0 { 1 << 32 } else { 1 << 33 }
}

// Whether every product of two significands, shifted right, leaves a word full and clear of a
// carry.
spec fn has_room(size: Int, is_reduced: Bool, shift: Int) -> Bool {
  if not (0 <= shift <= 60) { return false }
  least = if is_reduced { size - (1 << (62 - shift)) } else { size + (1 << (60 - shift)) }
  most = if is_reduced { size - (1 << (60 - shift)) } else { size + (1 << (62 - shift)) }
  1 << 62 <= least and most < (1 << 63) - 2 * half_step
}

// Whether a step adds a coefficient to such a sum times any x in a range of binades.
spec fn step_holds(step: Step, sum: Sum, coefficient: Float40, lowest: Int, highest: Int) -> Bool {
  opaque

  word = word_for(sum.is_negative, coefficient)
  is_reduced = (coefficient.significand < 0) != sum.is_negative
  binade = next_sum(sum.is_negative, coefficient).binade
  0 <= sum.binade <= top_binade
    and 0 <= binade <= top_binade
    and (step.raised - word - half_step) % (1 << 64) == 0
    and step.shift == binade - sum.binade - least_exponent - 32
    and has_room(word.abs(), is_reduced, step.shift - lowest)
    and has_room(word.abs(), is_reduced, step.shift - highest)
}

spec fn is_plan_for<n>(plan: Plan<n>, leading: Float40, coefficients: [Float40; n]) -> Bool {
  plan.binade == sum_after(leading, coefficients, n).binade and every at in 0..n {
    step_holds(
      plan.steps[at],
      sum_after(leading, coefficients, at),
      coefficients[at],
      plan.lowest,
      plan.highest,
    )
  }
}

// Whether Horner's rule has this significand so far, with the sign and binade that the plan
// expects.
spec fn is_total(
  total: Int,
  leading: Float40,
  coefficients: [Float40],
  count: Int,
  x: Float40,
) -> Bool {
  opaque

  require 0 <= count <= coefficients.size

  so_far = horner_sum(leading, coefficients, count, x)
  so_far.significand == total
    and Sum { is_negative: total < 0, binade: so_far.binade }
      == sum_after(leading, coefficients, count)
}

proof fn leading_is_total(leading: Float40, coefficients: [Float40], x: Float40) {
  claim is_total(leading.significand, leading, coefficients, 0, x)
}

proof fn total_is_a_number(total: Int, leading: Float40, coefficients: [Float40], x: Float40) {
  spec answer = horner_sum(leading, coefficients, coefficients.size, x)

  require is_total(total, leading, coefficients, coefficients.size, x)

  claim hidden_bit <= total.abs() < 2 * hidden_bit, answer.significand == total
  claim answer.binade == sum_after(leading, coefficients, coefficients.size).binade
}

proof fn step_holds_within(
  step: Step,
  sum: Sum,
  coefficient: Float40,
  lowest: Int,
  highest: Int,
  low: Int,
  high: Int,
) {
  require step_holds(step, sum, coefficient, lowest, highest), lowest <= low <= high <= highest
  claim step_holds(step, sum, coefficient, low, high)
}

proof fn step_is_right(
  step: Step,
  total: Int,
  leading: Float40,
  coefficients: [Float40],
  at: Int,
  x: Float40,
  lowest: Int,
  highest: Int,
) {
  require 0 <= at < coefficients.size, is_total(total, leading, coefficients, at, x)
  require step_holds(step, sum_after(leading, coefficients, at), coefficients[at], lowest, highest)
  require x.significand > 0, 0 <= lowest <= x.binade <= highest <= top_binade
  claim 0 <= step.shift - x.binade <= 60, total.abs() < 2 * hidden_bit
  claim if raised_by(step, total, x) % (1 << 32) != 0 {
    is_total(raised_by(step, total, x) >> 32, leading, coefficients, at + 1, x)
  }

  so_far = horner_sum(leading, coefficients, at, x)
  step_is_fused(step, so_far, x, coefficients[at], so_far.mul_add(x, coefficients[at]))
}

// What `Step.applied_to` works out, with its wrapping addition.
spec fn raised_by(step: Step, total: Int, x: Float40) -> Int {
  sum = step.raised + ((total * x.significand) >> max(step.shift - x.binade, 0))
  if sum >= 1 << 63 { sum - (1 << 64) } else if sum < -(1 << 63) { sum + (1 << 64) } else { sum }
}

proof fn product_has_room(word: Int, product: Int, shift: Int) {
  spec sum = word + (product >> shift)

  require 1 << 60 <= product.abs() < 1 << 62,
    word.abs() >= 1 << 62,
    has_room(word.abs(), (word < 0) != (product < 0), shift)

  claim if word > 0 {
    1 << 62 <= sum < (1 << 63) - 2 * half_step
  } else {
    -(1 << 63) + 2 * half_step < sum < -(1 << 62)
  }
}

proof fn step_is_fused(
  step: Step,
  total: Float40,
  x: Float40,
  coefficient: Float40,
  answer: Float40,
) {
  spec sum = Sum { is_negative: total.significand < 0, binade: total.binade }
  spec raised = raised_by(step, total.significand, x)

  require step_holds(step, sum, coefficient, x.binade, x.binade),
    x.significand > 0,
    is_normal(x.binade)
  require is_fused(answer, total, x, coefficient)

  claim 0 <= step.shift - x.binade <= 60
  claim if raised % (1 << 32) != 0 {
    answer.significand == raised >> 32
      and Sum { is_negative: raised < 0, binade: answer.binade }
        == next_sum(sum.is_negative, coefficient)
  }

  unfold step_holds(step, sum, coefficient, x.binade, x.binade)
  word = word_for(sum.is_negative, coefficient)
  binade = next_sum(sum.is_negative, coefficient).binade
  product = Int(total.significand) * x.significand
  shift = step.shift - x.binade
  product_has_room(word, product, shift)
  low = word + (product >> shift)

  exact = product_value(total, x) + value(coefficient)
  bit = word_unit(binade)
  prove is_normal(coefficient.binade)
  product_of_fields(total, x)
  value_of_fields(coefficient)
  unit_of_sum(binade + least_exponent - 32, 32 + drop_for(sum.is_negative, coefficient))
  prove value(coefficient) == word * bit
  shift_rounds_down(product, total.binade + x.binade + 2 * least_exponent, shift)
  if raised % (1 << 32) != 0 {
    planned = Float40 { significand: i32(raised >> 32), binade: i32(binade) }
    word_is_nearest(planned, low, low + 1, exact)
    rounding_is_unique(answer, planned, exact)
  }
}

proof fn rounding_is_unique(x: Float40, y: Float40, exact: Int) {
  require is_rounded(x, exact), is_rounded(y, exact), exact != 0
  claim x == y

  low = min(x.unsigned_bits(), y.unsigned_bits())
  high = max(x.unsigned_bits(), y.unsigned_bits())
  if low < high {
    values_are_in_order(low, high - 1)
    values_are_in_order(low + 1, high)
  }

  fields_are_in_order(x, y)
  fields_are_in_order(y, x)
}
