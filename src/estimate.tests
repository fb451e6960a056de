import ./link { Link }
import ./model
import ./samples

test "an estimate is as close to the model's odds as was asked, however coarse that is" (
  drawn: List<(u8, u16)>,
  size: u8,
  drawn_parts: u16,
) {
  (loads, capacity) = (samples.small_loads(drawn), size % 20)
  parts = Integer.from_int(1 + Int(drawn_parts))
  for i, odds in odds_within(loads, capacity, parts) {
    exact = model.blocking(loads, capacity, loads[i].width)
    expect not is_clearly_below(odds, exact, parts) and not is_clearly_below(exact, odds, parts)
  }
}

test "a verdict is that of the exact odds" (drawn: List<(u8, u16)>, size: u8, percents: [u8; 3]) {
  (loads, capacity) = (samples.small_loads(drawn), size % 40)
  targets: List<Target> = percents[..loads.size].map(n => Fraction(1 + n % 100, 100))
  if verdict_if_clear(loads, targets, capacity) is some(verdict) {
    expect verdict == sizing.meets_all(Link(loads, capacity), targets)
  }
}

// One erlang on two channels is refused exactly one time in five.
test "a tie is left to the exact odds, and a target that's just beside it isn't" {
  loads = [Load { width: 1, seconds: 3600 }]
  fifth = 1_000_000_000_000_000_000
  expect verdict_if_clear(loads, [Fraction(fifth, 5 * fifth)], 2) is none
  expect verdict_if_clear(loads, [Fraction(fifth + 1, 5 * fifth)], 2) == true
  expect verdict_if_clear(loads, [Fraction(fifth - 1, 5 * fifth)], 2) == false
}

test "a call that can never fit meets a target of 100%, and no other" {
  loads = [Load { width: Int.max_value(), seconds: 3600 }]
  expect verdict_if_clear(loads, [Fraction(100, 100)], 672) == true
  expect verdict_if_clear(loads, [Fraction(99, 100)], 672) == false
}
