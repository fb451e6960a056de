// Why it's enough to look at the corners.
part of busy_hour

// The total at `time`, on the line that starts flat at 0 and bends at each corner.
spec fn height(corners: [Corner], time: Int) -> Int {
  corners.sum(corner => corner.bend * max(time - corner.at, 0))
}

spec fn slope_after(corners: [Corner]) -> Int { corners.sum(corner => corner.bend) }

spec fn offset_after(corners: [Corner]) -> Int { -corners.sum(corner => corner.bend * corner.at) }

spec fn are_sorted(corners: [Corner]) -> Bool {
  every i in 0..corners.size {
    every j in i..corners.size { corners[i].at <= corners[j].at }
  }
}

// Whether the times from `low` to `high` are after the first `passed` corners, and before the rest.
spec fn is_gap(corners: [Corner], passed: Int, low: Int, high: Int) -> Bool {
  0 <= passed <= corners.size
    and low <= high
    and (every i in 0..passed { corners[i].at <= low })
    and (every i in passed..corners.size { high <= corners[i].at })
}

proof fn straight_after(corners: [Corner], low: Int, high: Int) {
  require low <= high, every corner in corners { corner.at <= low }
  claim height(corners, high) == height(corners, low) + slope_after(corners) * (high - low)

  if corners.size > 0 { straight_after(corners[..corners.size - 1], low, high) }
}

proof fn straight_between(corners: [Corner], passed: Int, low: Int, high: Int) {
  require is_gap(corners, passed, low, high)
  claim height(corners, high)
    == height(corners, low) + slope_after(corners[..passed]) * (high - low)

  straight_after(corners[..passed], low, high)
}

proof fn on_the_last_line(corners: [Corner], time: Int) {
  require every corner in corners { corner.at <= time }
  claim height(corners, time) == slope_after(corners) * time + offset_after(corners)

  if corners.size > 0 { on_the_last_line(corners[..corners.size - 1], time) }
}

proof fn on_the_line(corners: [Corner], passed: Int, time: Int) {
  require is_gap(corners, passed, time, time)
  claim height(corners, time)
    == slope_after(corners[..passed]) * time + offset_after(corners[..passed])

  on_the_last_line(corners[..passed], time)
}

proof fn no_peak_between(corners: [Corner], passed: Int, low: Int, high: Int) {
  require is_gap(corners, passed, low, high)
  claim height(corners, high)
    == height(corners, low) + slope_after(corners[..passed]) * (high - low)
  claim every time: Int {
    if low <= time < high {
      height(corners, time) <= height(corners, low) or height(corners, time) < height(corners, high)
    }
  } by {
    straight_between(corners, passed, low, time)
  }
}

// An hour that starts before the first call holds no more than the one that starts with it.
proof fn waiting_loses_nothing(streams: [Stream], early: Int, first: Int) {
  require not has_begun(streams, first - 1)
  claim if early <= first {
    channel_seconds(streams, early) <= channel_seconds(streams, first)
  }
}
