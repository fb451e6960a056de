// Exact fractions of any size, which are never negative.
import big { Integer }

part proofs/fraction

pub data Fraction { numerator: Integer, denominator: Integer }
  where numerator.sign() >= 0 and denominator.sign() > 0

pub fn Fraction.new(numerator: Int, denominator: Int) -> Fraction {
  require numerator >= 0, denominator > 0

  Fraction { numerator: Integer.from_int(numerator), denominator: Integer.from_int(denominator) }
}

pub fn Fraction.is_at_most(self, other: Fraction) -> Bool {
  claim result
    == (@numerator.value() * other.denominator.value()
      <= other.numerator.value() * @denominator.value())

  @numerator.mul(other.denominator).compare(other.numerator.mul(@denominator)) <= 0
}

// Whether the text is a whole number or a fraction with this value. It needn't be in lowest terms.
pub spec fn spells_fraction(text: [u8], numerator: Int, denominator: Int) -> Bool {
  any top: Integer {
    any bottom: Integer {
      bottom.value() > 0
        and top.value() * denominator == numerator * bottom.value()
        and text == fraction_text(top.value(), bottom.value())
    }
  }
}

pub spec fn fraction_text(top: Int, bottom: Int) -> [u8] {
  if bottom == 1 { signed_decimal(top) } else { signed_decimal(top) + "/" + signed_decimal(bottom) }
}

// Writes the fraction as "3/4", or as "3" if it's whole.
pub fn Fraction.lowest_terms(self) -> Text {
  claim spells_fraction(result, @numerator.value(), @denominator.value())

  common = @numerator.magnitude.gcd(@denominator.magnitude).to_integer()
  (top, bottom) = (divide_exactly(@numerator, common), divide_exactly(@denominator, common))
  if bottom.to_int() == 1 { top.decimal() } else { "{top.decimal()}/{bottom.decimal()}" }
}

// The library's `gcd` isn't proved, so this checks that what it found is a factor.
fn divide_exactly(dividend: Integer, factor: Integer) -> Integer {
  claim result.value() * factor.value() == dividend.value()

  parts = dividend.div_rem_floor(factor) else panic("a denominator's factor isn't zero")
  if not parts.remainder.is_zero() { panic("a common factor leaves no remainder") }
  parts.quotient
}

// `numerator / denominator` to four decimal places, with a half going up.
pub spec fn four_places(numerator: Int, denominator: Int) -> [u8] {
  if denominator <= 0 { return [] }
  units = (2 * 10_000 * numerator + denominator) / (2 * denominator)
  signed_decimal(units / 10_000) + "." + zero_padded(units % 10_000, 4)
}

// The same as a percentage, unless that would make a chance look impossible or certain.
pub spec fn as_percent(numerator: Int, denominator: Int) -> [u8] {
  if 0 < 2_000_000 * numerator < denominator { return "<0.0001%" }
  if 0 < 2_000_000 * (denominator - numerator) <= denominator { return ">99.9999%" }
  four_places(100 * numerator, denominator) + "%"
}

// Writes the fraction rounded to four decimal places.
pub fn Fraction.decimal(self) -> Text {
  claim result == four_places(@numerator.value(), @denominator.value())

  with_point(@scaled(10_000))
}

// Writes a chance as a rounded percentage. One that's merely close to 0% or 100% says so.
pub fn Fraction.percent(self) -> Text {
  claim result == as_percent(@numerator.value(), @denominator.value())

  millionths = @scaled(1_000_000)
  proof rounds_to_the_ends(@numerator.value(), @denominator.value(), millionths.value())
  if millionths.is_zero() and not @numerator.is_zero() { return "<0.0001%" }
  if millionths.to_int() == 1_000_000 and @numerator.compare(@denominator) < 0 {
    return ">99.9999%"
  }

  "{with_point(millionths)}%"
}

// Returns the fraction times `scale`, rounded to a whole number.
fn Fraction.scaled(self, scale: Size) -> Integer {
  claim result.value()
    == (2 * scale * @numerator.value() + @denominator.value()) / (2 * @denominator.value())

  @numerator.mul_int(scale).div_rounded(@denominator, :half_up)
    else panic("a denominator isn't zero")
}

// Writes a count of ten-thousandths as a decimal.
fn with_point(units: Integer) -> Text {
  proved require units.value() >= 0
  claim result
    == signed_decimal(units.value() / 10_000) + "." + zero_padded(units.value() % 10_000, 4)

  parts = units.div_rem_floor(Integer.from_int(10_000)) else panic("10,000 isn't zero")
  places = parts.remainder.to_int() else panic("it's under 10,000")
  "{parts.quotient.decimal()}.{places.zero_pad(4)}"
}

// The digits of a percentage, before its point and after it.
pub spec fn percent_digits(text: [u8]) -> ([u8], [u8]) {
  number = text[..max(text.size - 1, 0)]
  point = number.find('.') else return (number, [])
  (number[..point], number[point + 1..])
}

// A percentage is some digits, with at most one point among them, and then a % sign.
pub spec fn is_percent(text: [u8]) -> Bool {
  (whole, places) = percent_digits(text)
  text.ends_with("%")
    and whole.size + places.size > 0
    and (every c in whole { '0' <= c <= '9' })
    and (every c in places { '0' <= c <= '9' })
}

// What a percentage stands for, as a numerator and a denominator.
pub spec fn percent_value(text: [u8]) -> (Int, Int) {
  (whole, places) = percent_digits(text)
  scale = big.power(10, places.size)
  (value_of_digits(whole, 10) * scale + value_of_digits(places, 10), 100 * scale)
}

// Reads a percentage such as "2%" or "0.05%", with no rounding.
pub fn parse_percent(text: Str) -> Fraction? {
  claim (result is not none) == is_percent(text)
  claim if result is some(chance) {
    (chance.numerator.value(), chance.denominator.value()) == percent_value(text)
  }

  (whole, after_point) = (try text.strip_suffix("%")).cut('.')
  places = after_point else ""
  digits = try big.Nat.parse_decimal("{whole}{places}", max_digits: text.size)
  proof digits_join(whole, places)
  Fraction {
    numerator: digits.to_integer(),
    denominator: Integer.from_int(10).pow(places.size + 2),
  }
}
