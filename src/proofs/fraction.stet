// Facts about digits and rounding.
part of fraction

proof fn digits_join(high: [u8], low: [u8]) {
  claim value_of_digits(high + low, 10)
    == value_of_digits(high, 10) * big.power(10, low.size) + value_of_digits(low, 10)

  if low.size > 0 { digits_join(high, low[..low.size - 1]) }
}

proof fn rounds_to_the_ends(numerator: Int, denominator: Int, millionths: Int) {
  require numerator >= 0, denominator > 0
  require millionths == (2_000_000 * numerator + denominator) / (2 * denominator)
  claim (millionths == 0) == (2_000_000 * numerator < denominator)
  claim (millionths == 1_000_000 and numerator < denominator)
    == (0 < 2_000_000 * (denominator - numerator) <= denominator)
}
