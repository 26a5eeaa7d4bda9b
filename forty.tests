import big { Nat }

fn printed(bits: Bits) -> Text { "{from_bits(bits)}" }

test printed {
  0x00_0000_0000 => "0x0p+0"
  0x80_0000_0000 => "-0x0p+0"
  0x3f_c000_0000 => "0x1p+0"
  0x40_2000_0000 => "0x1.8p+1"
  0xbf_8000_0001 => "-0x1.00000004p-1"
  0x00_2000_0000 => "0x0.8p-254"
  0xff_c000_0000 => "-inf"
  0x7f_c000_0001 => "nan"
  0xff_ffff_ffff => "nan"
}

test "at every exponent, a number's text gives its bits back" {
  field = each(0..511)
  for width in 0..=30 {
    // The fraction has zeros in front, or behind.
    for fraction in [0x2d4b_9f37 >> width, 0x2d4b_9f37 >> width << width] {
      bits = u64((field << 30) + fraction)
      expect read_back(printed(bits)) == bits
      expect printed(bits + (1 << 39)) == "-{printed(bits)}"
    }
  }
}

// The encoding that a text such as 0x1.8p+1 stands for.
fn read_back(text: Str) -> u64? {
  (significand, power) = (try text.strip_prefix("0x")).cut('p')
  (whole, fraction) = significand.cut('.')
  digits = try "{whole}{(fraction else "").pad_end(8, '0')}".parse_digits(16)
  if digits % 4 != 0 { return none }
  if digits == 0 { return 0 }
  u64.of((((try (try power).to_int()) + 254) << 30) + Int(digits / 4))
}

test "the constants are what their comments say" {
  expect "{zero} {one} {infinity} {nan}" == "0x0p+0 0x1p+0 inf nan"
  expect "{largest}" == "0x1.fffffffcp+255"
  expect "{smallest_normal}" == "0x1p-254"
  expect "{smallest}" == "0x0.00000004p-254"
}

test "every pattern is just one of finite, infinite and NaN" (bits: Bits) {
  x = from_bits(bits)
  expect x.bits() == bits
  expect Int(x.is_finite()) + Int(x.is_infinite()) + Int(x.is_nan()) == 1
}

test "subnormals lie between zero and the smallest normal number" {
  expect smallest.is_subnormal() and from_bits(0x80_3fff_ffff).is_subnormal()
  expect not zero.is_subnormal() and not smallest_normal.is_subnormal()
  expect zero.neg().is_zero() and not smallest.is_zero()
}

test "neg and abs change only the sign" (bits: Bits) {
  x = from_bits(bits)
  expect x.neg().is_sign_negative() != x.is_sign_negative()
  expect x.neg().neg() == x
  expect x.abs() == if x.is_sign_negative() { x.neg() } else { x }
}

fn Wide.to_nat(self) -> Nat {
  var total = Nat.zero()
  for limb in reverse @limbs[..@size] { total = total.shl(32).add(Nat.from_u64(limb)) }
  total
}

test "a wide integer is scaled exactly, and tells whether a fraction was dropped" {
  n = each(0, 1, 625, 0xffff_ffff, 0x1_0000_0000, Int.max_value())
  for twos in [-286, -61, -30, -1, 0, 4, 31, 210] {
    for tens in [-319, -10, -9, -4, 0, 1, 18, 300] {
      ten = Nat.from_u64(10)
      top = Nat.from_u64(u64(n)).shl(max(twos, 0)).mul(ten.pow(max(tens, 0)))
      bottom = ten.pow(max(-tens, 0)).shl(max(-twos, 0))
      exact = top.div_rem(bottom) else panic("a power isn't zero")

      var wide = Wide.new(n)
      expect wide.scale(twos, tens) == not exact.remainder.is_zero()
      expect wide.to_nat() == exact.quotient
      expect wide.is_zero() == exact.quotient.is_zero()
    }
  }
}
