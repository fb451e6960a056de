import ./model
import ./samples

fn stream(width: Width, calls: [(Int, Int)]) -> Stream {
  Stream { width, calls: calls.map(((start, duration)) => Call { start, duration }) }
}

test "there's no busiest hour without traffic" {
  expect find([]) is none
  expect find([stream(1, [])]) is none
  expect find([stream(1, [(500, 0)])]) is none
}

test "the hour needn't start on the clock, or when a call does" {
  expect find([stream(1, [(0, 10), (5000, 77)])]) == 5077 - 3600
}

test "a wide call outweighs a longer narrow one" {
  expect find([stream(1, [(0, 3000)]), stream(6, [(10_000, 501)])]) == 10_501 - 3600
}

test "a tie goes to the earliest hour from the first call on, in any order of records" {
  expect find([stream(1, [(90_000, 60), (100, 60)])]) == 100
  expect find([stream(6, [(10_000, 500)]), stream(1, [(0, 3000)])]) == 0
  expect find([stream(1, [(100, 90_000)])]) == 100
}

test "the widest and longest calls at the ends of time don't overflow" {
  (first, last) = (-62_167_219_200, 253_402_300_799)
  expect find([stream(Int.max_value(), [(first, 1 << 56), (last, 1 << 56)])]) == last
}

test "agrees with trying every second" (drawn: List<(u8, u16, u16)>, is_coarse: Bool) {
  calls = samples.calls_of(drawn, is_coarse, start_below: 18_000, duration_below: 5400)
  streams = samples.streams_of([1, 2, 6], calls)
  expect find(streams) == model.find_busiest_start(streams, 18_000 + 5400)
}
