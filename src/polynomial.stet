// Polynomials whose coefficients are known ahead of time, such as a sine's series.

part of forty

// A polynomial of degree n, prepared to be evaluated many times.
//
// In a series that converges quickly, each step of Horner's rule only nudges its coefficient, so
// the binade of every partial sum is known beforehand. Such a step needs no alignment of the
// coefficient and no count of leading zeros, and takes a fifth of the instructions that `mul_add`
// does.
pub type Polynomial<n> { leading: Float40, coefficients: [Float40; n], plan: Plan<n>? }

// The steps hold for any positive x from the lowest of these binades to the highest.
data Plan<n> {
  steps: [Step; n],
  lowest: NormalBinade,
  highest: NormalBinade,
  // The answer's sign and binade.
  is_negative: Bool,
  binade: NormalBinade,
}

type NormalBinade = i32 where 0 <= it <= top_binade

// How to add one coefficient.
data Step {
  // The coefficient as a word in the binade of the sum, plus `half_step`. That may wrap around, as
  // it does for a power of two that's about to be reduced, but the sum never does.
  raised: Int,
  // To line the product up with it, shift right by this, less x's binade.
  shift: i32,
}

// The leading coefficient is that of the highest power, and the others follow it in order.
pub fn Polynomial.new(leading: Float40, coefficients: [Float40; n]) -> Polynomial<n> {
  Polynomial { leading, coefficients, plan: plan_for(leading, coefficients) }
}

// It's none unless the steps hold for some x.
fn plan_for<n>(leading: Float40, coefficients: [Float40; n]) -> Plan<n>? {
  var steps = [Step { raised: 0, shift: 0 }; n]
  var lowest: NormalBinade = 0
  var highest: NormalBinade = top_binade
  var is_negative = leading.is_sign_negative(), binade = try NormalBinade.of(leading.binade)
  for at, coefficient in coefficients {
    // A power of two leaves its binade as soon as anything is taken off it.
    is_reduced = coefficient.is_sign_negative() != is_negative
    drop = i32(is_reduced and coefficient.magnitude() == hidden_bit)
    next_binade = try NormalBinade.of(coefficient.binade - drop)
    word = i128(coefficient.significand) << (32 + drop)
    shift = next_binade - binade - least_exponent - 32
    steps[at] = Step { raised: Int.wrap(word + half_step), shift }

    while not stays_in_binade(word.abs(), is_reduced, shift - lowest) {
      if lowest >= highest { return none }
      lowest += 1
    }

    while highest > lowest and not stays_in_binade(word.abs(), is_reduced, shift - highest) {
      highest -= 1
    }

    (is_negative, binade) = (coefficient.is_sign_negative(), next_binade)
  }

  Plan { steps, lowest, highest, is_negative, binade }
}

// Whether a word stays full, and can be rounded without a carry, when the product of any two
// significands is shifted right and then added to it or taken off.
fn stays_in_binade(word: i128, is_reduced: Bool, shift: Int) -> Bool {
  if not (0 <= shift <= 60) { return false }
  [i128(1 << 60), i128(1 << 62)].all(product => {
    sum = if is_reduced { word - (product >> shift) } else { word + (product >> shift) }
    1 << 62 <= sum < (1 << 63) - 2 * half_step
  })
}

// The value at x by Horner's rule, exactly as a `mul_add` for each coefficient would give it.
pub inline fn Polynomial.at(self, x: Float40) -> Float40 { @at_each([x])[0] }

// The same for a few numbers at once, which lets the processor overlap their steps.
pub inline fn Polynomial.at_each<n, count>(self, xs: [Float40; count]) -> [Float40; count] {
  if @by_plan(xs) is some(planned) { return planned }

  var answers = [zero; count]
  for lane in 0..count { answers[lane] = horner(@leading, @coefficients, xs[lane]) }
  answers
}

inline fn Polynomial.by_plan<n, count>(self, xs: [Float40; count]) -> [Float40; count]? {
  plan = try @plan
  for lane in 0..count {
    x = xs[lane]
    if x.is_sign_negative() or not (plan.lowest <= x.binade <= plan.highest) { return none }
  }

  var totals = [Int(@leading.significand); count]
  for at in 0..n {
    step = plan.steps[at]
    for lane in 0..count {
      product = totals[lane] * xs[lane].significand
      raised = step.raised +% (product >> (Int(step.shift) - xs[lane].binade))
      if u32.wrap(raised) == 0 { return none }  // It may be a tie.
      totals[lane] = raised >> 32
    }
  }

  var answers = [zero; count]
  for lane in 0..count {
    magnitude = if plan.is_negative { -totals[lane] } else { totals[lane] }
    if not (hidden_bit <= magnitude < 2 * hidden_bit) {
      panic("the plan keeps a sum in its binade")
    }

    answers[lane] = Float40 { significand: i32(totals[lane]), binade: plan.binade }
  }

  answers
}

fn horner(leading: Float40, coefficients: [Float40], x: Float40) -> Float40 {
  var total = leading
  for coefficient in coefficients { total = total.mul_add(x, coefficient) }
  total
}
