import ./model
import ./samples { percent }

test "matches the published Erlang B tables" {
  expect smallest_link([Load { width: 1, seconds: 10 * 3600 }], [percent(1)]).capacity == 18
  expect smallest_link([Load { width: 1, seconds: 100 * 3600 }], [percent(1)]).capacity == 117
}

// One erlang on two channels is blocked exactly one time in five.
test "odds that equal the target meet it, and odds a hair above it don't" {
  loads = [Load { width: 1, seconds: 3600 }]
  expect smallest_link(loads, [percent(20)]).capacity == 2
  just_under: Target = Fraction(199_999_999_999_999_999, 1_000_000_000_000_000_000)
  expect smallest_link(loads, [just_under]).capacity == 3
}

test "the smallest link is found even though a larger one misses a target" {
  loads = [Load { width: 1, seconds: 360 }, Load { width: 6, seconds: 3600 }]
  targets = [percent(1), percent(60)]
  expect smallest_link(loads, targets).capacity == 8
  expect not meets_all(Link(loads, 12), targets)
}

test "a type with no load still needs room" {
  loads = [Load { width: 1, seconds: 1 }, Load { width: 30, seconds: 0 }]
  expect smallest_link(loads, [percent(1), percent(1)]).capacity == 30
  expect smallest_link(loads, [percent(1), percent(100)]).capacity == 1
  expect smallest_link(loads, [percent(100), percent(100)]).capacity == 0
}

test "by the model's odds, it's the first capacity to meet every target" (
  drawn: List<(u8, u16)>,
  limits: [u8; 3],
) {
  loads = samples.small_loads(drawn)
  targets = limits[..loads.size].map(limit => percent(20 + limit % 81))
  found = smallest_link(loads, targets).capacity
  for capacity in 0..=found {
    var misses = 0
    for i, load in loads {
      odds = model.blocking(loads, capacity, load.width)
      if odds.numerator.mul_int(100).compare(odds.denominator.mul(targets[i].numerator)) > 0 {
        misses += 1
      }
    }

    expect (misses == 0) == (capacity == found)
  }
}
