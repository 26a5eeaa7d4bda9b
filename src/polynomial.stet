// Polynomials whose coefficients are known ahead of time, such as a sine's series.

part of forty

// A polynomial of degree n, prepared to be evaluated many times.
//
// In a series that converges quickly, each step of Horner's rule only nudges its coefficient, so
// the binade of every partial sum is known beforehand. Such a step needs no alignment of the
// coefficient and no count of leading zeros, and takes a fifth of the instructions that `mul_add`
// does.
pub type Polynomial<n> { leading: Float40, coefficients: [Float40; n], plan: Plan<n>? }
  claim if @plan is some(plan) { is_plan_for(plan, @leading, @coefficients) }

// The steps hold for any positive x from the lowest of these binades to the highest.
data Plan<n> {
  steps: [Step; n],
  lowest: NormalBinade,
  highest: NormalBinade,
  // The answer's binade.
  binade: NormalBinade,
}

type NormalBinade = i32 where 0 <= it <= top_binade

// How to add one coefficient.
data Step {
  // The coefficient as a word in the binade of the sum, plus `half_step`. That may wrap around, as
  // it does for a power of two that's about to be reduced, but the sum never does.
  raised: Int,
  // To line the product up with it, shift right by this, less x's binade.
  shift: i32,
}

// The leading coefficient is that of the highest power, and the others follow it in order.
pub fn Polynomial.new(leading: Float40, coefficients: [Float40; n]) -> Polynomial<n> {
  claim result.leading == leading, result.coefficients == coefficients

  Polynomial { leading, coefficients, plan: plan_for(leading, coefficients) }
}

// It's none unless the steps hold for some x.
fn plan_for<n>(leading: Float40, coefficients: [Float40; n]) -> Plan<n>? {
  claim if result is some(plan) { is_plan_for(plan, leading, coefficients) }

  var steps = [Step { raised: 0, shift: 0 }; n]
  var lowest: NormalBinade = 0
  var highest: NormalBinade = top_binade
  var is_negative = leading.is_sign_negative(), binade = try NormalBinade.of(leading.binade)
  for at, coefficient in coefficients {
    invariant lowest <= highest, Sum { is_negative, binade } == sum_after(leading, coefficients, at)
    invariant every k in 0..at {
      step_holds(steps[k], sum_after(leading, coefficients, k), coefficients[k], lowest, highest)
    }

    // A power of two leaves its binade as soon as anything is taken off it.
    is_reduced = coefficient.is_sign_negative() != is_negative
    drop = i32(is_reduced and coefficient.magnitude() == hidden_bit)
    next_binade = try NormalBinade.of(coefficient.binade - drop)
    word = i128(coefficient.significand) << (32 + drop)
    shift = next_binade - binade - least_exponent - 32
    steps[at] = Step { raised: Int.wrap(word + half_step), shift }

    spec (was_lowest, was_highest) = (lowest, highest)
    while not stays_in_binade(word.abs(), is_reduced, shift - lowest) {
      invariant was_lowest <= lowest <= highest  // The range only narrows.

      if lowest >= highest { return none }
      lowest += 1
    }

    while highest > lowest and not stays_in_binade(word.abs(), is_reduced, shift - highest) {
      invariant lowest <= highest <= was_highest  // It narrows from this end too.

      highest -= 1
    }

    // The new step holds in the narrower range, and the earlier ones still do.
    prove step_holds(steps[at], Sum { is_negative, binade }, coefficient, lowest, highest) by {
      unfold step_holds(steps[at], Sum { is_negative, binade }, coefficient, lowest, highest)
    }

    prove every k in 0..at {
      step_holds(steps[k], sum_after(leading, coefficients, k), coefficients[k], lowest, highest)
    } by {
      step_holds_within(
        steps[k],
        sum_after(leading, coefficients, k),
        coefficients[k],
        was_lowest,
        was_highest,
        lowest,
        highest,
      )
    }

    (is_negative, binade) = (coefficient.is_sign_negative(), next_binade)
  }

  Plan { steps, lowest, highest, binade }
}

// Whether a word stays full, and can be rounded without a carry, when the product of any two
// significands is shifted right and then added to it or taken off.
fn stays_in_binade(word: i128, is_reduced: Bool, shift: Int) -> Bool {
  require 0 <= word <= 1 << 64
  claim result == has_room(word, is_reduced, shift)

  if not (0 <= shift <= 60) { return false }
  [i128(1 << 60), i128(1 << 62)].all(product => {
    sum = if is_reduced { word - (product >> shift) } else { word + (product >> shift) }
    1 << 62 <= sum < (1 << 63) - 2 * half_step
  })
}

// The value at x by Horner's rule, exactly as a `mul_add` for each coefficient would give it.
pub inline fn Polynomial.at(self, x: Float40) -> Float40 {
  claim result == horner_sum(@leading, @coefficients, n, x)

  @at_each([x])[0]
}

// The same for a few numbers at once, which lets the processor overlap their steps.
pub inline fn Polynomial.at_each<n, count>(self, xs: [Float40; count]) -> [Float40; count] {
  claim every lane in 0..count {
    result[lane] == horner_sum(@leading, @coefficients, n, xs[lane])
  }

  if @by_plan(xs) is some(planned) { return planned }

  var answers = [zero; count]
  for lane in 0..count {
    // A caller proves this again at its own sizes, so it's spelled out and not left to be found.
    invariant every k in 0..lane { answers[k] == horner_sum(@leading, @coefficients, n, xs[k]) }

    answers[lane] = horner(@leading, @coefficients, xs[lane])
  }

  answers
}

inline fn Polynomial.by_plan<n, count>(self, xs: [Float40; count]) -> [Float40; count]? {
  claim if result is some(answers) {
    every lane in 0..count {
      answers[lane] == horner_sum(@leading, @coefficients, n, xs[lane])
    }
  }

  plan = try @plan
  for lane in 0..count {
    // The plan covers each number so far.
    invariant every k in 0..lane {
      xs[k].significand > 0 and plan.lowest <= xs[k].binade <= plan.highest
    }

    x = xs[lane]
    if x.is_sign_negative() or not (plan.lowest <= x.binade <= plan.highest) { return none }
  }

  var totals = [Int(@leading.significand); count]
  prove every k in 0..count { is_total(totals[k], @leading, @coefficients, 0, xs[k]) } by {
    leading_is_total(@leading, @coefficients, xs[k])
  }

  for at in 0..n {
    invariant every k in 0..count { is_total(totals[k], @leading, @coefficients, at, xs[k]) }

    step = plan.steps[at]
    for lane in 0..count {
      invariant every k in 0..lane { is_total(totals[k], @leading, @coefficients, at + 1, xs[k]) }

      // The other lanes are a step behind.
      invariant every k in lane..count { is_total(totals[k], @leading, @coefficients, at, xs[k]) }

      proof step_is_right(
        step,
        totals[lane],
        @leading,
        @coefficients,
        at,
        xs[lane],
        plan.lowest,
        plan.highest,
      )
      raised = step.applied_to(totals[lane], xs[lane])
      if u32.wrap(raised) == 0 { return none }  // It may be a tie.
      totals[lane] = raised >> 32
    }
  }

  var answers = [zero; count]
  for lane in 0..count {
    // This is spelled out for a caller's sizes too.
    invariant every k in 0..lane { answers[k] == horner_sum(@leading, @coefficients, n, xs[k]) }

    proof total_is_a_number(totals[lane], @leading, @coefficients, xs[lane])
    answers[lane] = normal_number(totals[lane], plan.binade)
  }

  answers
}

// The next sum as a word, plus `half_step`.
inline fn Step.applied_to(self, total: Int, x: Float40) -> Int {
  proved require 0 <= @shift - x.binade <= 60, total.abs() < 2 * hidden_bit
  claim result == raised_by(self, total, x)

  @raised +% ((total * x.significand) >> (Int(@shift) - x.binade))
}

inline fn normal_number(significand: Int, binade: NormalBinade) -> Float40 {
  proved require hidden_bit <= significand.abs() < 2 * hidden_bit
  claim result.significand == significand, result.binade == binade

  Float40 { significand: i32(significand), binade }
}

fn horner(leading: Float40, coefficients: [Float40], x: Float40) -> Float40 {
  claim result == horner_sum(leading, coefficients, coefficients.size, x)

  var total = leading
  for at, coefficient in coefficients {
    invariant total == horner_sum(leading, coefficients, at, x)

    total = total.mul_add(x, coefficient)
  }

  total
}
