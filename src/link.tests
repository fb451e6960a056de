import ./model
import ./samples

fn odds(loads: [Load], capacity: Size) -> List<Text> {
  link = Link(loads, capacity)
  loads.map(load => link.blocking(load.width).lowest_terms())
}

test "one type of one channel gives Erlang B" {
  expect odds([Load { width: 1, seconds: 7200 }], 3) == ["4/19"]
  expect Link([Load { width: 1, seconds: 360_000 }], 100).blocking(1).percent() == "7.5700%"
}

// The weights of 0 to 3 busy channels are 1, 1, 3/2 and 7/6.
test "two widths, worked by hand" {
  loads = [Load { width: 1, seconds: 3600 }, Load { width: 2, seconds: 3600 }]
  expect odds(loads, 3) == ["1/4", "4/7"]
}

test "a call fits in exactly as many channels as it needs, and no fewer" {
  loads = [Load { width: 6, seconds: 3600 }]
  expect odds(loads, each(0..6)) == ["1"]
  expect odds(loads, each(6..12)) == ["1/2"]
}

test "a type with no load of its own can still be blocked" {
  loads = [Load { width: 1, seconds: 3600 }, Load { width: 2, seconds: 0 }]
  expect odds(loads, 2) == ["1/5", "3/5"]
}

test "a type that can never fit doesn't affect the others" {
  loads = [Load { width: 1, seconds: 7200 }, Load { width: Int.max_value(), seconds: 3600 }]
  expect odds(loads, 3) == ["4/19", "1"]
}

test "agrees with listing every mix of calls" (drawn: List<(u8, u16)>, size: u8) {
  (loads, capacity) = (samples.small_loads(drawn), size % 20)
  expect odds(loads, capacity)
    == loads.map(load => model.blocking(loads, capacity, load.width).lowest_terms())
}

test "dividing makes the same link as growing it" (drawn: List<(u8, u16)>, capacity: u8) {
  var loads = samples.small_loads(drawn)
  if each(false, true) { loads.push(Load { width: Int.max_value(), seconds: 3600 }) }
  expect Link.by_division(loads, capacity) == Link.by_growing(loads, capacity)
}
