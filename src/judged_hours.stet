// Lists the hours that --every-hour judges, with their loads.
import ./busy_hour
import ./traffic { Call, Load, Stream, Time }

const quarter = 900
const max_hours = 40_000

pub table Limit | message: LogLine {
  too_many      | "there are more than 40,000 hours to judge, which is the limit"
  out_of_range  | "an hour to judge starts outside the years 0 to 9999"
}

// There's one load for each call type, in the same order.
pub data Hour { start: Time, loads: List<Load> }

// Returns the hours, earliest first. `busiest` is the start of the busiest one.
pub fn list(streams: [Stream], busiest: Time) -> List<Hour> {
  starts = starts_of(streams, busiest)
  var hours = starts.map(start => Hour { start, loads: [] })
  for stream in streams {
    seconds = busy_hour.seconds_by_hour(stream.calls, starts)
    for i, edit hour in hours {
      hour.loads.push(Load { width: stream.width, seconds: seconds[i] })
    }
  }

  hours
}

fn starts_of(streams: [Stream], busiest: Time) -> List<Time> {
  var calls = streams.flat_map(stream => stream.calls)
  calls.sort_by_int(call => call.start)

  var starts = quarter_starts(calls)
  if not starts.has(busiest) {
    starts.insert(starts.partition_point(start => start < busiest), busiest)
  }

  if starts.size > max_hours { fail Limit.too_many }
  starts.map(start => Time.of(start) else fail Limit.out_of_range)
}

// Returns the quarter hours that start an hour with traffic, given calls in order of their starts.
// It stops once it's past the limit, since a single call can last for millions of years.
fn quarter_starts(calls: [Call]) -> List<Int> {
  var starts = List<Int>()
  for call in calls {
    if call.duration == 0 { continue }
    var next = ((call.start - traffic.hour).floor_div(quarter) + 1) * quarter
    if starts.last() is some(last) { next = max(next, last + quarter) }
    while next < call.start + call.duration {
      starts.push(next)
      if starts.size > max_hours { return starts }
      next += quarter
    }
  }

  starts
}
