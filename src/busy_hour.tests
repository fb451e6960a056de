import ./model

fn stream(width: Width, calls: [(Int, Int)]) -> Stream {
  Stream { width, calls: calls.map(((start, duration)) => Call { start, duration }) }
}

test "there's no busiest hour without traffic" {
  expect find([]) is none
  expect find([stream(1, [])]) is none
  expect find([stream(1, [(500, 0)])]) is none
}

test "the hour needn't start on the clock, or when a call does" {
  expect find([stream(1, [(0, 10), (5000, 77)])]) == 5077 - 3600
}

test "a wide call outweighs a longer narrow one" {
  expect find([stream(1, [(0, 3000)]), stream(6, [(10_000, 501)])]) == 10_501 - 3600
}

test "a tie goes to the earliest hour from the first call on, in any order of records" {
  expect find([stream(1, [(90_000, 60), (100, 60)])]) == 100
  expect find([stream(6, [(10_000, 500)]), stream(1, [(0, 3000)])]) == 0
  expect find([stream(1, [(100, 90_000)])]) == 100
}

test "the widest and longest calls at the ends of time don't overflow" {
  (first, last) = (-62_167_219_200, 253_402_300_799)
  expect find([stream(Int.max_value(), [(first, 1 << 56), (last, 1 << 56)])]) == last
}

// On a coarse grid, ties and calls that touch an edge are common.
test "agrees with trying every second" (calls: List<(u8, u16, u16)>, is_coarse: Bool) {
  grid = if is_coarse { 900 } else { 1 }
  var streams = [Stream { width: 1 }, Stream { width: 2 }, Stream { width: 6 }]
  for (kind, start, duration) in calls {
    streams[kind % 3].calls.push(Call {
      start: Int(start) * grid % 18_000,
      duration: Int(duration) * grid % 5400,
    })
  }

  expect find(streams) == model.busiest_hour(streams, 18_000 + 5400)
}
