import ./model
import ./samples { percent }

fn smallest_survey(hours: [Hour], targets: [Target]) -> Survey {
  make(hours, targets, sizing.smallest_link(hours[0].loads, targets), none, none).smallest
}

// Twelve channels let in a second video call, which leaves none for voice.
test "the link for all hours may be larger than any one hour needs" {
  hours = samples.hours_of([1, 6], [[19_800, 0], [360, 3600]])
  targets = [percent(1), percent(60)]
  expect hours.map(hour => sizing.smallest_link(hour.loads, targets).capacity) == [12, 8]
  found = smallest_survey(hours, targets)
  expect found.capacity == 14 and found.first_miss_below == 1
}

test "a link of 0 channels has no smaller one to miss" {
  found = smallest_survey(samples.hours_of([1], [[60], [3600]]), [percent(100)])
  expect found.capacity == 0 and found.first_miss_below is none
}

test "by the model's odds, it's the first capacity to meet every target in every hour" (
  types: [(u8, u8); 2],
  seconds: [[u16; 2]; 4],
) {
  (hours, targets) = samples.small_hours(types, seconds)
  found = smallest_survey(hours, targets)
  for capacity in 0..=found.capacity {
    missed = hours.find_where(hour => not model.meets_all(hour.loads, targets, capacity))
    expect (missed is none) == (capacity == found.capacity)
    if capacity == found.capacity - 1 { expect found.first_miss_below == missed }
  }
}
