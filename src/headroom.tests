import ./link { Link }
import ./samples

test "a link of a few times the load is ample, unless the target is very strict" {
  loads = [Load { width: 1, seconds: 150 * 3600 }, Load { width: 30, seconds: 5 * 3600 }]
  expect is_ample(loads, [Fraction(1, 100), Fraction(1, 20)], 1000)
  strict: Target = Fraction(1, Int.max_value())
  expect not is_ample(loads, [Fraction(1, 100), strict], 1000)
  expect is_ample(loads, [Fraction(1, 100), strict], Int.max_value())
}

test "the widest calls and the heaviest loads don't overflow" {
  loads = [Load { width: 1 << 56, seconds: 3600 << 40 }]
  expect not is_ample(loads, [Fraction(1, 100)], Int.max_value())
}

test "the first ample link, and those just above it, meet every target by their exact odds" (
  drawn: List<(u8, u16)>,
  one_in: [u16; 3],
) {
  loads = samples.small_loads(drawn)
  targets: List<Target> = one_in[..loads.size].map(n => Fraction(1, 1 + Int(n)))
  var first = 0
  while not is_ample(loads, targets, first) { first += 1 }
  for capacity in first..first + 12 { expect sizing.meets_all(Link(loads, capacity), targets) }
}
