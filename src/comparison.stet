// Comparison by value. The two zeros are equal, and a NaN is unordered, even with itself.

part of forty

pub type Comparison = less | equal | greater | unordered

pub inline fn Float40.compare(self, other: Float40) -> Comparison {
  (left, right) = stand_ins(self, other) else return :unordered
  if left < right { :less } else if left == right { :equal } else { :greater }
}

// These three are false if either number is a NaN.
pub inline fn Float40.is_equal(self, other: Float40) -> Bool {
  stand_ins(self, other) is some((left, right)) and left == right
}

pub inline fn Float40.is_less(self, other: Float40) -> Bool {
  stand_ins(self, other) is some((left, right)) and left < right
}

pub inline fn Float40.is_at_most(self, other: Float40) -> Bool {
  stand_ins(self, other) is some((left, right)) and left <= right
}

// Two integers that compare as a and b do, or none if either is a NaN.
inline fn stand_ins(a: Float40, b: Float40) -> (i32, i32)? {
  claim (result is none) == (a.is_nan() or b.is_nan())
  claim if result is some((left, right)) {
    (left < right) == (rank(a) < rank(b)) and (left == right) == (rank(a) == rank(b))
  }

  proof fields_are_in_order(a, b)
  proof fields_are_in_order(b, a)
  if not (zero_binade < max(a.binade, b.binade) < infinite_binade) {
    if a.is_nan() or b.is_nan() { return none }
    if a.is_zero() and b.is_zero() { return (0, 0) }
  }

  // Beside a number in a higher binade, the other might as well be zero.
  (
    if a.binade >= b.binade { a.significand } else { 0 },
    if b.binade >= a.binade { b.significand } else { 0 },
  )
}

// How many steps a number is from zero, counting down for a negative one.
spec fn rank(x: Float40) -> Int {
  if x.is_sign_negative() { -x.unsigned_bits() } else { x.unsigned_bits() }
}
