import ./model
import ./samples

fn starts_for(calls: [(Int, Int)], busiest_start: Time) -> List<Time> {
  stream = Stream { width: 1, calls: calls.map(((start, duration)) => Call { start, duration }) }
  starts_of([stream], busiest_start)
}

test "an hour is judged if it holds a second of a call, and not if it only touches one" {
  expect starts_for([(0, 900)], 0) == [-2700, -1800, -900, 0]
  expect starts_for([(-1, 902)], 0) == [-3600, -2700, -1800, -900, 0, 900]
  expect starts_for([(0, 1), (50_000, 0)], 0) == [-2700, -1800, -900, 0]
}

test "a busiest hour that's off the quarters takes its place among them" {
  expect starts_for([(7, 900)], 7) == [-2700, -1800, -900, 0, 7, 900]
}

test "empty years count for nothing" {
  expect starts_for([(250_000_000_000, 1), (0, 1), (-60_000_000_000, 1)], 0).size == 12
}

test "40,000 hours are judged, counting the busiest, and no more" {
  longest = 39_997 * 900
  expect starts_for([(0, longest)], 0).size == 40_000
  expect starts_for([(1, longest - 901)], 1).size == 40_000
  expect starts_for([(1, longest - 1)], 1) fails :too_many
  expect starts_for([(0, each(longest + 1, 1 << 56))], 0) fails :too_many
}

test "every hour has to start in the years 0 to 9999" {
  (first, last) = (-62_167_219_200, 253_402_300_799)
  expect starts_for([(first + 2700, 1)], first + 2700)[0] == first
  expect starts_for([(first + 2699, 1)], first + 2699) fails :out_of_range
  expect starts_for([(last, 1)], last).last() == last
  expect starts_for([(last, 2)], last) fails :out_of_range
}

test "each hour has its own load for every type" {
  streams = [Stream { width: 6, calls: [Call { start: 800, duration: 300 }] }, Stream { width: 2 }]
  hours = list(streams, 800)
  expect hours.map(hour => hour.start) == [-2700, -1800, -900, 0, 800, 900]
  expect hours.map(hour => hour.loads[0].seconds) == [100, 300, 300, 300, 300, 200]
  expect hours.all(hour => hour.loads[1] == Load { width: 2, seconds: 0 })
}

test "agrees with trying every quarter hour" (drawn: List<(u8, u16, u16)>, is_coarse: Bool) {
  calls = samples.calls_of(drawn, is_coarse, start_below: 45_000, duration_below: 9000)
  streams = samples.streams_of([1, 2, 6], calls)
  busiest_start = model.find_busiest_start(streams, 54_000) else return
  expect list(streams, busiest_start) == model.hours_to_judge(streams, busiest_start, 54_000)
}
