// Finds the 3,600 seconds in a row that hold the most channel-seconds, and what other hours hold.
//
// As an hour slides over a call, the call's part in it rises, stays level and falls, in straight
// lines. So the total is made of straight lines too, and its peak is at one of their corners.
import ./traffic { Call, Stream, Time, Width, seconds_per_hour, overlap }

part proofs/busy_hour

// From the hour that starts `at`, the total gains `bend` more with each second than it did before.
data Corner { at: Int, bend: Int }

pub spec fn channel_seconds(streams: [Stream], hour_start: Int) -> Int {
  streams.sum(stream => stream.calls.sum(call => stream.width * overlap(call, hour_start)))
}

// Whether some call starts at `time` or before it.
pub spec fn has_begun(streams: [Stream], time: Int) -> Bool {
  any stream in streams {
    any call in stream.calls { call.start <= time }
  }
}

// Returns the start of the busiest hour, or none if no call lasts a second. A tie goes to the
// earliest hour that doesn't start before the first call.
pub fn find(streams: [Stream]) -> Time? {
  claim if result is none {
    every other: Int { channel_seconds(streams, other) <= 0 }
  }

  claim if result is some(start) {
    has_begun(streams, start) and channel_seconds(streams, start) > 0
  }

  claim if result is some(start) {
    every other: Int {
      channel_seconds(streams, other) <= channel_seconds(streams, start)
    }
  }

  claim if result is some(start) {
    every other: Int {
      if other < start and has_begun(streams, other) {
        channel_seconds(streams, other) < channel_seconds(streams, start)
      }
    }
  }

  var corners = corners_of(streams)
  corners.sort_by_int(corner => corner.at)

  peak = try first_peak(corners)
  first = first_start(streams) else panic("traffic comes from a call")
  proof waiting_loses_nothing(streams, peak, first)
  max(peak, first)
}

// Returns the seconds that the calls spend in each hour, given the hours' starts in order.
pub fn seconds_by_hour(calls: [Call], starts: [Time]) -> List<Int> {
  proved require every i in 1..starts.size { starts[i - 1] <= starts[i] }
  claim result.size == starts.size
  claim every i in 0..starts.size { result[i] == calls.sum(call => overlap(call, starts[i])) }

  var corners = corners_of([Stream { width: 1, calls }])
  corners.sort_by_int(corner => corner.at)

  prove every time: Int {
    height(corners, time) == calls.sum(call => overlap(call, time))
  }

  // Up to the next corner, the total is `slope * start + offset`.
  var totals = List<Int>(), passed = 0, slope: i128 = 0, offset: i128 = 0
  for done, start in starts {
    invariant totals.size == done and 0 <= passed <= corners.size
    invariant every i in 0..done { totals[i] == height(corners, starts[i]) }
    invariant slope == slope_after(corners[..passed]) and offset == offset_after(corners[..passed])

    while passed < corners.size and corners[passed].at < start {
      invariant every i in 0..passed { corners[i].at <= start }
      invariant slope == slope_after(corners[..passed])
      invariant offset == offset_after(corners[..passed])

      slope += corners[passed].bend
      offset -= i128(corners[passed].bend) * corners[passed].at
      passed += 1
    }

    proof on_the_line(corners, passed, start)
    totals.push(Int(slope * start + offset))
  }

  totals
}

fn first_start(streams: [Stream]) -> Time? {
  claim every time: Int {
    has_begun(streams, time) == (result is some(start) and start <= time)
  }

  var first: Time? = none
  for stream in streams {
    for call in stream.calls { first = min(first else call.start, call.start) }
  }

  first
}

fn corners_of(streams: [Stream]) -> List<Corner> {
  claim slope_after(result) == 0
  claim every time: Int { height(result, time) == channel_seconds(streams, time) }

  var corners = List<Corner>()
  for done, stream in streams {
    for seen, call in stream.calls {
      invariant every time: Int {
        height(corners, time)
          == channel_seconds(streams[..done], time)
            + stream.calls[..seen].sum(earlier => stream.width * overlap(earlier, time))
      }

      add_corners(edit corners, call, stream.width)
    }
  }

  corners
}

fn add_corners(edit corners: List<Corner>, call: Call, width: Width) {
  claim slope_after(corners) == slope_after(old corners)
  claim every time: Int {
    height(corners, time) == height(old corners, time) + width * overlap(call, time)
  }

  end = call.start + call.duration
  corners.push(Corner { at: call.start - seconds_per_hour, bend: width })
  corners.push(Corner { at: end - seconds_per_hour, bend: -width })
  corners.push(Corner { at: call.start, bend: -width })
  corners.push(Corner { at: end, bend: width })
}

// Returns where the total is first at its highest, or none if it never rises.
fn first_peak(corners: [Corner]) -> Int? {
  proved require are_sorted(corners)
  proved require slope_after(corners) == 0
  claim if result is none {
    every time: Int { height(corners, time) <= 0 }
  }

  claim if result is some(top) {
    height(corners, top) > 0 and every time: Int {
      height(corners, time) <= height(corners, top)
        and (time >= top or height(corners, time) < height(corners, top))
    }
  }

  var at = (try corners.first()).at, slope: i128 = 0, total: i128 = 0
  var peak: Int? = none, highest: i128 = 0

  for done, corner in corners {
    invariant at == corners[max(done - 1, 0)].at
    invariant slope == slope_after(corners[..done]) and total == height(corners, at)
    invariant every time: Int {
      if time <= at { height(corners, time) <= highest }
    }

    invariant if peak is some(top) {
      highest == height(corners, top) and highest > 0
    } else {
      highest == 0
    }

    invariant if peak is some(top) {
      every time: Int {
        if time < top { height(corners, time) < highest }
      }
    }

    proof no_peak_between(corners, done, at, corner.at)
    total += slope * (corner.at - at)
    at = corner.at
    slope += corner.bend
    if total > highest { (peak, highest) = (at, total) }
  }

  prove every time: Int {
    if time >= at { height(corners, time) == total }
  } by {
    straight_between(corners, corners.size, at, time)
  }

  peak
}
