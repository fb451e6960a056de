// Finds the 3,600 seconds in a row that hold the most channel-seconds.
//
// As an hour slides over a call, the call's part in it rises, stays level and falls, in straight
// lines. So the total is made of straight lines too, and its peak is at one of their corners.
import ./traffic { Call, Stream, Time, Width, hour }

// From the hour that starts `at`, the total gains `bend` more with each second than it did before.
data Corner { at: Int, bend: Int }

// Returns the start of the busiest hour, or none if no call lasts a second. A tie goes to the
// earliest hour that doesn't start before the first call.
pub fn find(streams: [Stream]) -> Time? {
  var corners = corners_of(streams)
  corners.sort_by_int(corner => corner.at)
  peak = try first_peak(corners)
  first = first_start(streams) else panic("traffic comes from a call")
  max(peak, first)
}

fn first_start(streams: [Stream]) -> Time? {
  var first: Time? = none
  for stream in streams {
    for call in stream.calls { first = min(first else call.start, call.start) }
  }

  first
}

fn corners_of(streams: [Stream]) -> List<Corner> {
  var corners = List<Corner>()
  for stream in streams {
    for call in stream.calls { add_corners(edit corners, call, stream.width) }
  }

  corners
}

fn add_corners(edit corners: List<Corner>, call: Call, width: Width) {
  end = call.start + call.duration
  corners.push(Corner { at: call.start - hour, bend: width })
  corners.push(Corner { at: end - hour, bend: -width })
  corners.push(Corner { at: call.start, bend: -width })
  corners.push(Corner { at: end, bend: width })
}

// Returns where the total is first at its highest, or none if it never rises. The corners have to
// be in order of time.
fn first_peak(corners: [Corner]) -> Int? {
  var at = (try corners.first()).at, slope: i128 = 0, total: i128 = 0
  var peak: Int? = none, highest: i128 = 0
  for corner in corners {
    total += slope * (corner.at - at)
    at = corner.at
    slope += corner.bend
    if total > highest { (peak, highest) = (at, total) }
  }

  peak
}
