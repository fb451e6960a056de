test "fractions are compared by value" {
  expect Fraction(2, 6).is_at_most(Fraction(1, 3))
  expect not Fraction(1, 3).is_at_most(Fraction(333_333_333_333_333_333, 1_000_000_000_000_000_000))
}

test "lowest terms" {
  expect Fraction(5400, 3600).lowest_terms() == "3/2"
  expect Fraction(7200, 3600).lowest_terms() == "2"
  expect Fraction(0, 3600).lowest_terms() == "0"
}

test "lowest terms agree with trying every factor, however large the common one is" (
  numerator: u8,
  below: u8,
  common: u32,
) {
  var top = Int(numerator), bottom = Int(below) + 1
  factor = Integer.from_int(Int(common) + 1).pow(each(0, 1, 5, 100))
  large = Fraction { numerator: factor.mul_int(top), denominator: factor.mul_int(bottom) }
  for trial in 2..=256 {
    while top % trial == 0 and bottom % trial == 0 { (top, bottom) = (top / trial, bottom / trial) }
  }

  expect large.lowest_terms() == if bottom == 1 { "{top}" } else { "{top}/{bottom}" }
}

// Neighboring Fibonacci numbers share no factor, and are the slowest case for Euclid's algorithm.
test "lowest terms that are themselves large" {
  var top = Integer.from_int(1), bottom = Integer.from_int(2)
  for _ in 0..each(90, 200, 3000) { (top, bottom) = (bottom, top.add(bottom)) }
  factor = Integer.from_int(3600).pow(each(0, 1, 200))
  expect Fraction { numerator: top.mul(factor), denominator: bottom.mul(factor) }.lowest_terms()
    == "{top}/{bottom}"
}

test "decimals round to the nearest, and a half goes up" {
  expect Fraction(100, 3).decimal() == "33.3333"
  expect Fraction(2, 3).decimal() == "0.6667"
  expect Fraction(1, 20_000).decimal() == "0.0001"
}

test "only a certainty is shown as 0% or 100%" {
  expect Fraction(0, 7).percent() == "0.0000%"
  expect Fraction(1, 10_000_000).percent() == "<0.0001%"
  expect Fraction(1, 8).percent() == "12.5000%"
  expect Fraction(9_999_999, 10_000_000).percent() == ">99.9999%"
  expect Fraction(7, 7).percent() == "100.0000%"
}

test "a percentage is read exactly" {
  expect parse_percent("2%") == Fraction(2, 100)
  expect parse_percent("0.05%") == Fraction(5, 10_000)
  expect parse_percent(".5%") == Fraction(5, 1000)
}

test "anything else isn't a percentage" {
  expect parse_percent(each("", "%", ".%", "0.01", "-1%", "1.2.3%", "1e3%", "1,5%", "1%%")) is none
}

test "a percentage means the same with more zeros at either end" (whole: u8, places: u16) {
  (before, after) = ("0".repeat(each(0, 30)), "0".repeat(each(0, 30)))
  chance = parse_percent("{before}{whole}.{places.zero_pad(5)}{after}%") else panic("it's valid")
  expected = Fraction(Int(whole) * 100_000 + places, 10_000_000)
  expect chance.is_at_most(expected) and expected.is_at_most(chance)
}

test "the edges of what rounds to 0% and 100%" {
  expect Fraction(1, 2_000_001).percent() == "<0.0001%"
  expect Fraction(1, 2_000_000).percent() == "0.0001%"
  expect Fraction(1_999_998, 1_999_999).percent() == "99.9999%"
  expect Fraction(1_999_999, 2_000_000).percent() == ">99.9999%"
}

test "a chance that's written and read back is off by at most half a place" (
  refused: u16,
  carried: u16,
) {
  all = Int(refused) + carried + 1
  shown = parse_percent(Fraction(refused, all).percent()) else panic("it isn't near 0% or 100%")
  expect shown.denominator.to_int() == 1_000_000
  error = (shown.numerator.to_int() else panic("it's small")) * all - Int(refused) * 1_000_000
  expect -all < 2 * error <= all
}
