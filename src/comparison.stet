// Comparison by value. The two zeros are equal, and a NaN is unordered, even with itself.

part of forty

pub type Comparison = less | equal | greater | unordered

pub fn Float40.compare(self, other: Float40) -> Comparison {
  if @is_nan() or other.is_nan() { return :unordered }
  difference = @rank() - other.rank()
  if difference < 0 { :less } else if difference == 0 { :equal } else { :greater }
}

// These three are false if either number is a NaN.
pub fn Float40.is_equal(self, other: Float40) -> Bool { @compare(other) is :equal }
pub fn Float40.is_less(self, other: Float40) -> Bool { @compare(other) is :less }
pub fn Float40.is_at_most(self, other: Float40) -> Bool { @compare(other) is :less | :equal }

// How many steps a number is from zero, counting down for a negative one.
fn Float40.rank(self) -> Int {
  if @is_sign_negative() { -Int(@magnitude()) } else { Int(@magnitude()) }
}
