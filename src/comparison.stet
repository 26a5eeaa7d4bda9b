// Comparison by value. The two zeros are equal, and a NaN is unordered, even with itself.

part of forty

pub type Comparison = less | equal | greater | unordered

pub fn Float40.compare(self, other: Float40) -> Comparison {
  if @is_nan() or other.is_nan() { return :unordered }
  difference = @rank() - other.rank()
  if difference < 0 { :less } else if difference == 0 { :equal } else { :greater }
}

// These three are false if either number is a NaN.
pub fn Float40.is_equal(self, other: Float40) -> Bool { @compare(other) is :equal }
pub fn Float40.is_less(self, other: Float40) -> Bool { @compare(other) is :less }
pub fn Float40.is_at_most(self, other: Float40) -> Bool { @compare(other) is :less | :equal }

// An integer that's in the same order as the numbers are, and is 0 for both zeros.
inline fn Float40.rank(self) -> Int {
  steps = (Int(@binade) - zero_binade - 1) << fraction_width
  @significand + if @is_sign_negative() { -steps } else { steps }
}
