import forty
import random
import ./decimals { misreading }

fn read(text: [u8]) -> Text {
  if forty.from_decimal(text) is some(x) { "{x}" } else { "refused" }
}

test read {
  "3204.117"                => "0x1.9083be78p+11"
  "0.1"                     => "0x1.99999998p-4"
  "5400000.05"              => "0x1.49970034p+22"
  "+.5"                     => "0x1p-1"
  "5."                      => "0x1.4p+2"
  "-0012.50E+1"             => "-0x1.f4p+6"
  "-0"                      => "-0x0p+0"
  "-INF"                    => "-inf"
  "+iNf"                    => "inf"
  "1.61e-86"                => "{forty.smallest}"
  "-1.6e-86"                => "-0x0p+0"
  "1e99999999999999999999"  => "inf"
  "-1e-9999999999999999999" => "-0x0p+0"
  "1e18446744073709551617"  => "inf"  // This exponent would wrap to 1.
  "-0e99999999999999999999" => "-0x0p+0"
}

test "a NaN that's read is the usual one, whatever its sign" {
  expect forty.from_decimal(each("nan", "-NaN", "+NAN"))?.bits() == forty.nan.bits()
}

test "malformed texts are refused" {
  for text in ["", ".", "-", "--1", "e5", "1e", "1e+", "1.2.3", "1,5", "1_000", "0x1p+0"] {
    expect read(text) == "refused"
  }

  for text in ["infinity", " 1", "1\n", "in", "nan0", "+-inf", "1einf", "１", "−1"] {
    expect read(text) == "refused"
  }

  expect read("1e99999999999999999999x") == "refused"
}

test "only a digit can stand for any of a number's digits" {
  for byte in 0..256 {
    for at in [2, 5, 10] {
      var text = copy "-111.111e111".bytes
      text[at] = u8(byte)
      expect (read(text) != "refused") == ('0' <= byte <= '9')
    }
  }
}

test "every short text is read or refused as the exact model does it" {
  var texts: List<Text> = [""]
  for _ in 0..5 {
    texts = texts.flat_map(text => "07.eE+- ".char_list().map(c => "{text}{c}"))
    for text in texts { expect misreading(text) == none }
  }
}

test "ties go to even, unless a digit that's far out breaks them" {
  expect forty.from_decimal("2147483649")?.to_int() == 2147483648
  expect forty.from_decimal("2147483651")?.to_int() == 2147483652
  expect forty.from_decimal("2147483649.{"0".repeat(1000)}")?.to_int() == 2147483648
  expect forty.from_decimal("2147483649.{"0".repeat(1000)}1")?.to_int() == 2147483650
}

test "overflow starts at 2^256 - 2^224" {
  start = "115792089210356248756420345214020892766250353992003419616917011526809519390"
  expect read("{start}720") == "inf"
  expect read("{start}719") == "{forty.largest}"
}

test "an exponent makes up for a million zeros" {
  zeros = "0".repeat(1_000_000)
  expect read("0.{zeros}1e1000001") == "0x1p+0"
  expect read("1{zeros}e-{zeros}1000000") == "0x1p+0"
}

test "hard texts are read as the exact model reads them" (seed: Int) {
  var rng = random.new(seed)
  for _ in 0..20 { expect misreading(decimals.hard_text(edit rng)) == none }
}
