// Sizes the link for the busiest hour of the records.
import ./busy_hour { channel_seconds, has_begun }
import ./link { Link }
import ./sizing { is_enough }
import ./traffic { Load, Stream, Time, overlap }

// The link has one load for each call type, in the same order.
pub data Plan { hour_start: Time, smallest: Link }

// No hour is busier, and a tie goes to the earliest hour that doesn't start before the first call.
pub spec fn is_busiest_hour(streams: [Stream], hour_start: Int) -> Bool {
  most = channel_seconds(streams, hour_start)
  most > 0
    and has_begun(streams, hour_start)
    and (every other: Int { channel_seconds(streams, other) <= most })
    and every other: Int {
      if other < hour_start and has_begun(streams, other) { channel_seconds(streams, other) < most }
    }
}

spec fn are_loads_of(loads: [Load], streams: [Stream], hour_start: Int) -> Bool {
  loads.size == streams.size and every i in 0..loads.size {
    loads[i].width == streams[i].width
      and loads[i].seconds == streams[i].calls.sum(call => overlap(call, hour_start))
  }
}

// Returns none if no call lasts a second.
pub fn make(streams: [Stream], targets: [sizing.Target]) -> Plan? {
  require targets.size == streams.size
  claim if result is some(plan) {
    is_busiest_hour(streams, plan.hour_start)
      and are_loads_of(plan.smallest.loads, streams, plan.hour_start)
      and is_enough(plan.smallest.loads, targets, plan.smallest.capacity)
      and every smaller in 0..plan.smallest.capacity {
        not is_enough(plan.smallest.loads, targets, smaller)
      }
  } else {
    every other: Int { channel_seconds(streams, other) <= 0 }
  }

  hour_start = try busy_hour.find(streams)
  loads = streams.map(stream => stream.load(hour_start))
  Plan { hour_start, smallest: sizing.smallest_link(loads, targets) }
}
