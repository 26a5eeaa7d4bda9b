// Whole numbers that are wide enough to convert to and from decimal exactly, with no heap.

part of forty

const limb_base = 1 << 32

// The widest that's needed is twice the largest number times 10^300, which has 1,254 bits.
const limb_count = 40

// The lowest limb comes first, and just `size` of them are in use.
type Wide { limbs: [u32; limb_count], size: Int where 0 <= it <= limb_count }
  claim @size == 0 or @limbs[@size - 1] != 0

spec fn Wide.value(self) -> Int { worth(@limbs[..@size]) }

spec fn worth(limbs: [u32]) -> Int {
  claim result >= 0

  if limbs.size == 0 { 0 } else { limbs[0] + limb_base * worth(limbs[1..]) }
}

spec fn fits_wide(n: Int) -> Bool { n < pow2(32 * limb_count) }

// A limb times one of these fits an Int, with room for a carry.
type Factor = Int where 1 <= it <= 1 << 30

const powers_of_ten: [Factor; 10] = [
  1, 10, 100, 1000, 10_000, 100_000, 1_000_000, 10_000_000, 100_000_000, 1_000_000_000,
]

inline fn Wide.new(n: Int) -> Wide {
  require n >= 0
  claim result.value() == n

  var limbs = [u32(0); limb_count]
  limbs[0] = u32(n % limb_base)
  limbs[1] = u32(n / limb_base)
  Wide { limbs, size: Int(n > 0) + Int(n >= limb_base) }
}

inline fn Wide.is_zero(self) -> Bool {
  claim result == (@value() == 0) by { top_limb_counts(self) }

  @size == 0
}

inline fn Wide.is_odd(self) -> Bool {
  claim result == (@value() % 2 == 1)

  @size > 0 and @limbs[0] % 2 == 1
}

inline fn Wide.to_int(self) -> Int {
  proved require @value() < 1 << 63
  claim result == @value()

  low = if @size > 0 { Int(@limbs[0]) } else { 0 }
  high = if @size > 1 { Int(@limbs[1]) } else { 0 }
  high * limb_base + low
}

inline fn Wide.mul_add(edit self, factor: Factor, addend: Int) {
  require 0 <= addend <= factor
  proved require fits_wide(@value() * factor + addend)
  claim @value() == (old self).value() * factor + addend

  spec before = @limbs
  var carry = addend
  for at in 0..@size {
    invariant 0 <= carry <= factor, at == 0 or carry > 0 or @limbs[at - 1] >= before[at - 1]
    invariant every i in at..@size { @limbs[i] == before[i] }
    invariant worth(@limbs[..at]) + carry * pow2(32 * at) == worth(before[..at]) * factor + addend

    spec done = @limbs[..at]
    product = Int(@limbs[at]) * factor + carry
    @limbs[at] = u32(product % limb_base)
    carry = product / limb_base
    prove @limbs[..at] == done
    proof one_more_limb(before, at)
    proof one_more_limb(@limbs, at)
  }

  if carry > 0 {
    spec done = @limbs[..@size]
    prove @size < limb_count by { scaling_keeps_order(1, carry, pow2(32 * @size)) }
    @limbs[@size] = u32(carry)
    prove @limbs[..@size] == done
    proof one_more_limb(@limbs, @size)
    @size += 1
  }
}

// Returns the remainder.
inline fn Wide.divide(edit self, divisor: Factor) -> Int {
  claim 0 <= result < divisor
  claim @value() * divisor + result == (old self).value()

  spec before = @limbs
  var remainder = 0
  for at in reverse 0..@size {
    invariant worth(@limbs[at..@size]) * divisor + remainder == worth(before[at..@size])
    invariant at == @size
      or @limbs[@size - 1] != 0
      or if at == @size - 1 { remainder != 0 } else { @limbs[@size - 2] != 0 }

    dividend = remainder * limb_base + @limbs[at]
    @limbs[at] = u32(dividend / divisor)
    remainder = dividend % divisor
  }

  proof if @size > 0 { one_more_limb(@limbs, @size - 1) }
  if @size > 0 and @limbs[@size - 1] == 0 { @size -= 1 }
  remainder
}

// The top of 2^twos * 10^tens as a fraction. Its bottom is power(-twos, -tens).
spec fn power(twos: Int, tens: Int) -> Int {
  claim result > 0

  pow2(twos) * pow10(tens)
}

// Whether n is top / bottom rounded down, and the flag says if that dropped a fraction.
spec fn is_floor(n: Int, is_inexact: Bool, top: Int, bottom: Int) -> Bool {
  n * bottom <= top < (n + 1) * bottom and is_inexact == (n * bottom != top)
}

// Multiplies by 2^twos * 10^tens and rounds down. Returns whether that dropped a fraction.
fn Wide.scale(edit self, twos: Int, tens: Int) -> Bool {
  spec top = (old self).value() * power(twos, tens)

  require -1000 <= twos <= 1000, -1000 <= tens <= 1000
  proved require fits_wide(@value() * power(twos, tens))

  claim is_floor(@value(), result, top, power(-twos, -tens))

  var above = Powers { twos: max(twos, 0), tens: max(tens, 0) }
  while not above.is_one() {
    invariant @value() * above.value() == top
    decreases above.twos + above.tens

    factor = above.take_factor()
    @mul_add(factor, 0)
  }

  spec var bottom = 1
  var below = Powers { twos: max(-twos, 0), tens: max(-tens, 0) }, is_inexact = false
  while not below.is_one() {
    invariant bottom * below.value() == power(-twos, -tens)
    invariant is_floor(@value(), is_inexact, top, bottom)
    decreases below.twos + below.tens

    divisor = below.take_factor()
    remainder = @divide(divisor)
    spec bottom *= divisor
    if remainder != 0 { is_inexact = true }
  }

  is_inexact
}

// The number 2^twos * 10^tens.
data Powers { twos: Size, tens: Size }

spec fn Powers.value(self) -> Int { power(@twos, @tens) }

inline fn Powers.is_one(self) -> Bool { @twos == 0 and @tens == 0 }

// Divides out as many of the twos, or else of the tens, as fit in one factor.
inline fn Powers.take_factor(edit self) -> Factor {
  require not @is_one()
  claim result * @value() == (old self).value(), @twos + @tens < old @twos + old @tens

  if @twos > 0 {
    count = min(@twos, 30)
    @twos -= count
    proof pow2_of_sum(count, @twos)
    proof pow2_is_shift(count)
    1 << count
  } else {
    count = min(@tens, 9)
    @tens -= count
    powers_of_ten[count]
  }
}

// The exponent of a power of two that's within a factor of 4 of 10^count.
inline fn bits_in_digits(count: Int) -> Int {
  require -96 <= count <= 96

  count * 10 / 3
}
