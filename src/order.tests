import ./model
import ./period
import ./samples { percent }

fn trunks_for(hours: [Hour], targets: [Target], trunk_size: TrunkSize) -> Int {
  whole = period.make(hours, targets, sizing.smallest_link(hours[0].loads, targets), none, none)
  make(hours, targets, whole.smallest.capacity, trunk_size).trunks
}

// By the published Erlang B tables, 100 erlangs need 117 channels.
test "a part of a trunk takes a whole one, and an exact fit takes no more" {
  hours = samples.hours_of([1], [[100 * 3600]])
  (trunk_size, trunks) = each((1, 117), (24, 5), (30, 4), (39, 3), (116, 2), (117, 1), (118, 1))
  expect trunks_for(hours, [percent(1)], trunk_size) == trunks
}

test "no trunks are ordered if no channels are needed" {
  hours = samples.hours_of([1], [[60]])
  expect trunks_for(hours, [percent(100)], each(1, 30, Int.max_value())) == 0
}

// Eight channels are enough, but twelve let in a second video call, which leaves none for voice.
// Twenty-four let in a fourth, which does the same.
test "a trunk that's larger than the smallest link may not do" {
  hours = samples.hours_of([1, 6], [[360, 3600]])
  expect trunks_for(hours, [percent(1), percent(60)], 11) == 1
  expect trunks_for(hours, [percent(1), percent(60)], 12) == 3
}

// With room for two wide calls, one erlang of them is refused exactly one time in five. A second of
// voice adds less than 10^-100 to that, which no estimate sees.
test "odds that equal a target meet it, and odds that are barely above it don't" {
  targets = [percent(100), percent(20)]
  expect trunks_for(samples.hours_of([1, 50], [[0, 3600]]), targets, 140) == 1
  expect not serves(samples.hours_of([1, 50], [[1, 3600]])[0].loads, targets, 140)
}

// One channel serves every hour. A lone wide call fills 4 channels in one hour, and 8 in another.
test "a trunk that's added for one hour may break another, wherever they fall among the batches" {
  places = [0, batch_size - 1, batch_size, 2 * batch_size]
  (fills_four, fills_eight) = (each(places), each(places))
  if fills_four == fills_eight { return }

  var rows = List.filled(2 * batch_size + 1, List.filled(3, 0))
  rows[fills_four][1] = 360
  targets = [percent(1), percent(100), percent(100)]
  expect trunks_for(samples.hours_of([1, 4, 8], rows), targets, 4) == 2
  rows[fills_eight][2] = 360
  expect trunks_for(samples.hours_of([1, 4, 8], rows), targets, 4) == 3
}

test "by the model's odds, it's the first number of trunks to meet every target in every hour" (
  types: [(u8, u8); 2],
  seconds: [[u16; 2]; 3],
  drawn_size: u8,
) {
  (hours, targets) = samples.small_hours(types, seconds)
  trunk_size = 1 + Int(drawn_size) % 30
  found = trunks_for(hours, targets, trunk_size)
  for trunks in 0..=found {
    will_do = hours.all(hour => model.meets_all(hour.loads, targets, trunks * trunk_size))
    expect will_do == (trunks == found)
  }
}
