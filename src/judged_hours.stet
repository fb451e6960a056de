// Lists the hours that --every-hour judges, with their loads.
import ./busy_hour
import ./traffic { Call, Load, Stream, Time, overlap }

const quarter = 900
const max_hours = 40_000

pub table Limit | message: LogLine {
  too_many      | "there are more than 40,000 hours to judge, which is the limit"
  out_of_range  | "an hour to judge starts outside the years 0 to 9999"
}

// There's one load for each call type, in the same order.
pub data Hour { start: Time, loads: List<Load> }

pub spec fn is_judged(streams: [Stream], busiest_start: Int, start: Int) -> Bool {
  start == busiest_start or any stream in streams { is_quarter_with_traffic(stream.calls, start) }
}

pub spec fn is_quarter_with_traffic(calls: [Call], start: Int) -> Bool {
  start % 900 == 0 and any call in calls { overlap(call, start) >= 1 }
}

// Each load has its stream's width, and the seconds that the stream's calls spend in the hour.
pub spec fn has_own_loads(hour: Hour, streams: [Stream]) -> Bool {
  hour.loads.size == streams.size and every i in 0..streams.size {
    hour.loads[i].width == streams[i].width
      and hour.loads[i].seconds == streams[i].calls.sum(call => overlap(call, hour.start))
  }
}

// No judged hour is left out or listed twice, and no other is listed.
pub spec fn are_hours_of(hours: [Hour], streams: [Stream], busiest_start: Int) -> Bool {
  (every start: Int {
    if is_judged(streams, busiest_start, start) {
      any hour in hours { hour.start == start }
    }
  })
    and (every hour in hours {
      is_judged(streams, busiest_start, hour.start) and has_own_loads(hour, streams)
    })
    and every i in 0..hours.size {
      every j in 0..i { hours[j].start < hours[i].start }
    }
}

pub spec fn is_rising(starts: [Int]) -> Bool {
  every i in 0..starts.size {
    every j in 0..i { starts[j] < starts[i] }
  }
}

pub spec fn has_too_many(streams: [Stream], busiest_start: Int) -> Bool {
  any starts: List<Int> {
    starts.size > 40_000
      and is_rising(starts)
      and every start in starts { is_judged(streams, busiest_start, start) }
  }
}

pub spec fn has_one_out_of_range(streams: [Stream], busiest_start: Int) -> Bool {
  any start: Int {
    is_judged(streams, busiest_start, start) and Time.of(start) is none
  }
}

// Returns the hours, earliest first.
pub fn list(streams: [Stream], busiest_start: Time) -> List<Hour> {
  claim if succeeds {
    are_hours_of(result, streams, busiest_start) and result.size <= 40_000
  }

  claim if fails Limit.too_many { has_too_many(streams, busiest_start) }
  claim if fails Limit.out_of_range { has_one_out_of_range(streams, busiest_start) }

  starts = starts_of(streams, busiest_start)
  var hours = starts.map(start => Hour { start, loads: [] })
  for done, stream in streams {
    invariant hours.size == starts.size
    invariant every i in 0..hours.size {
      hours[i].start == starts[i] and has_own_loads(hours[i], streams[..done])
    }

    seconds = busy_hour.seconds_by_hour(stream.calls, starts)
    for i, edit hour in hours {
      hour.loads.push(Load { width: stream.width, seconds: seconds[i] })
    }
  }

  hours
}

fn starts_of(streams: [Stream], busiest_start: Time) -> List<Time> {
  claim if succeeds { result.size <= 40_000 }
  claim if succeeds {
    every i in 0..result.size {
      every j in 0..i { result[j] < result[i] }
    }
  }

  claim if succeeds {
    every start in result { is_judged(streams, busiest_start, start) }
  }

  claim if succeeds {
    every start: Int {
      if is_judged(streams, busiest_start, start) {
        any listed in result { listed == start }
      }
    }
  }

  claim if fails Limit.too_many { has_too_many(streams, busiest_start) }
  claim if fails Limit.out_of_range { has_one_out_of_range(streams, busiest_start) }

  var calls = streams.flat_map(stream => stream.calls)
  calls.sort_by_int(call => call.start)
  prove every start: Int {
    is_judged(streams, busiest_start, start)
      == (start == busiest_start or is_quarter_with_traffic(calls, start))
  }

  var starts = quarter_starts(calls)
  if not starts.has(busiest_start) {
    starts.insert(starts.partition_point(start => start < busiest_start), busiest_start)
  }

  prove is_rising(starts)
  if starts.size > max_hours { fail Limit.too_many }
  starts.map(start => Time.of(start) else fail Limit.out_of_range)
}

// Returns the quarter hours that start an hour with traffic, given calls in order of their starts.
// It stops once it's past the limit, since a single call can last for millions of years.
fn quarter_starts(calls: [Call]) -> List<Int> {
  proved require every i in 0..calls.size {
    every j in 0..i { calls[j].start <= calls[i].start }
  }

  claim is_rising(result)
  claim every start in result { is_quarter_with_traffic(calls, start) }
  claim result.size > 40_000 or every start: Int {
    if is_quarter_with_traffic(calls, start) { result.has(start) }
  }

  var starts = List<Int>()
  for done, call in calls {
    invariant every start in starts { is_quarter_with_traffic(calls[..done], start) }

    if call.duration == 0 { continue }
    var next = ((call.start - traffic.seconds_per_hour).floor_div(quarter) + 1) * quarter
    if starts.last() is some(last) { next = max(next, last + quarter) }
    while next < call.start + call.duration {
      invariant every start: Int {
        if is_quarter_with_traffic(calls[..done], start) { starts.has(start) }
      }

      invariant every start: Int {
        if start % 900 == 0 and call.start - 3600 < start < next { starts.has(start) }
      }

      starts.push(next)
      if starts.size > max_hours { return starts }
      next += quarter
    }
  }

  starts
}
