// Exact fractions of any size, which are never negative.
import big { Integer }

part proofs/fraction

pub data Fraction { numerator: Integer, denominator: Integer }
  where numerator.sign() >= 0 and denominator.sign() > 0

pub fn Fraction.new(numerator: Int, denominator: Int) -> Fraction {
  require numerator >= 0, denominator > 0

  Fraction { numerator: Integer.from_int(numerator), denominator: Integer.from_int(denominator) }
}

pub fn Fraction.is_at_most(self, other: Fraction) -> Bool {
  claim result
    == (@numerator.value() * other.denominator.value()
      <= other.numerator.value() * @denominator.value())

  @numerator.mul(other.denominator).compare(other.numerator.mul(@denominator)) <= 0
}

// Writes the fraction as "3/4", or as "3" if it's whole.
pub fn Fraction.lowest_terms(self) -> Text {
  common = @numerator.magnitude.gcd(@denominator.magnitude).to_integer()
  (top, bottom) = (divide(@numerator, common), divide(@denominator, common))
  if bottom.to_int() == 1 { "{top}" } else { "{top}/{bottom}" }
}

// Writes the fraction rounded to four decimal places.
pub fn Fraction.decimal(self) -> Text {
  digits = divide(@numerator.mul_int(10_000), @denominator).decimal().pad_start(5, '0')
  "{digits[..digits.size - 4]}.{digits[digits.size - 4..]}"
}

// Writes a chance as a rounded percentage. One that's merely close to 0% or 100% says so.
pub fn Fraction.percent(self) -> Text {
  rounded = Fraction { ..self, numerator: @numerator.mul_int(100) }.decimal()
  if rounded == "0.0000" and not @numerator.is_zero() { return "<0.0001%" }
  if rounded == "100.0000" and @numerator.compare(@denominator) < 0 { return ">99.9999%" }
  "{rounded}%"
}

// The digits of a percentage, before its point and after it.
pub spec fn percent_digits(text: [u8]) -> ([u8], [u8]) {
  number = text[..max(text.size - 1, 0)]
  point = number.find('.') else return (number, [])
  (number[..point], number[point + 1..])
}

// A percentage is some digits, with at most one point among them, and then a % sign.
pub spec fn is_percent(text: [u8]) -> Bool {
  (whole, places) = percent_digits(text)
  text.ends_with("%")
    and whole.size + places.size > 0
    and (every c in whole { '0' <= c <= '9' })
    and (every c in places { '0' <= c <= '9' })
}

// What a percentage stands for, as a numerator and a denominator.
pub spec fn percent_value(text: [u8]) -> (Int, Int) {
  (whole, places) = percent_digits(text)
  scale = big.power(10, places.size)
  (value_of_digits(whole, 10) * scale + value_of_digits(places, 10), 100 * scale)
}

// Reads a percentage such as "2%" or "0.05%", with no rounding.
pub fn parse_percent(text: Str) -> Fraction? {
  claim (result is not none) == is_percent(text)
  claim if result is some(chance) {
    (chance.numerator.value(), chance.denominator.value()) == percent_value(text)
  }

  (whole, after_point) = (try text.strip_suffix("%")).cut('.')
  places = after_point else ""
  digits = try big.Nat.parse_decimal("{whole}{places}", max_digits: text.size)
  proof digits_join(whole, places)
  Fraction {
    numerator: digits.to_integer(),
    denominator: Integer.from_int(10).pow(places.size + 2),
  }
}

fn divide(dividend: Integer, divisor: Integer) -> Integer {
  dividend.div_rounded(divisor, :half_up) else panic("a denominator and its factors aren't zero")
}
