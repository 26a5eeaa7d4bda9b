// Whole numbers that are wide enough to convert to and from decimal exactly, with no heap.

part of forty

const limb_base = 1 << 32

// The widest that's needed is twice the largest number times 10^300, which has 1,254 bits.
const limb_count = 40

// The lowest limb comes first, and just `size` of them are in use.
type Wide { limbs: [u32; limb_count], size: Int where 0 <= it <= limb_count }

// A limb times one of these fits an Int, with room for a carry.
type Factor = Int where 1 <= it <= 1 << 30

const powers_of_ten: [Factor; 10] = [
  1, 10, 100, 1000, 10_000, 100_000, 1_000_000, 10_000_000, 100_000_000, 1_000_000_000,
]

inline fn Wide.new(n: Int) -> Wide {
  require n >= 0

  var limbs = [u32(0); limb_count]
  limbs[0] = u32(n % limb_base)
  limbs[1] = u32(n / limb_base)
  Wide { limbs, size: Int(n > 0) + Int(n >= limb_base) }
}

inline fn Wide.is_zero(self) -> Bool { @size == 0 }
inline fn Wide.is_odd(self) -> Bool { @size > 0 and @limbs[0] % 2 == 1 }

inline fn Wide.to_int(self) -> Int {
  require @size <= 2

  var total = 0
  for at in reverse 0..@size { total = total * limb_base + @limbs[at] }
  total
}

inline fn Wide.mul_add(edit self, factor: Factor, addend: Int) {
  require 0 <= addend <= factor

  var carry = addend
  for at in 0..@size {
    product = Int(@limbs[at]) * factor + carry
    @limbs[at] = u32(product % limb_base)
    carry = product / limb_base
  }

  if carry > 0 {
    @limbs[@size] = u32(carry)
    @size += 1
  }
}

// Returns the remainder.
inline fn Wide.divide(edit self, divisor: Factor) -> Int {
  var remainder = 0
  for at in reverse 0..@size {
    dividend = remainder * limb_base + @limbs[at]
    @limbs[at] = u32(dividend / divisor)
    remainder = dividend % divisor
  }

  if @size > 0 and @limbs[@size - 1] == 0 { @size -= 1 }
  remainder
}

// Multiplies by 2^twos * 10^tens and rounds down. Returns whether that dropped a fraction.
fn Wide.scale(edit self, twos: Int, tens: Int) -> Bool {
  require -1000 <= twos <= 1000, -1000 <= tens <= 1000

  var above = Powers { twos: max(twos, 0), tens: max(tens, 0) }
  while not above.is_one() { @mul_add(above.take_factor(), 0) }

  var below = Powers { twos: max(-twos, 0), tens: max(-tens, 0) }, is_inexact = false
  while not below.is_one() {
    if @divide(below.take_factor()) != 0 { is_inexact = true }
  }

  is_inexact
}

// The number 2^twos * 10^tens.
data Powers { twos: Size, tens: Size }

inline fn Powers.is_one(self) -> Bool { @twos == 0 and @tens == 0 }

// Divides out as many of the twos, or else of the tens, as fit in one factor.
inline fn Powers.take_factor(edit self) -> Factor {
  if @twos > 0 {
    count = min(@twos, 30)
    @twos -= count
    1 << count
  } else {
    count = min(@tens, 9)
    @tens -= count
    powers_of_ten[count]
  }
}

// The power of two that's within a factor of 4 of 10^count, for a count from -96 to 96.
inline fn bits_in_digits(count: Int) -> Int { count * 10 / 3 }
