// Sizes the link for the busiest hour of the records, and weighs the one that the user asked about.
// On request, it does the same for every hour, and works out how many trunks to order.
import ./busy_hour { channel_seconds, has_begun }
import ./judged_hours { Hour, are_hours_of, has_one_out_of_range, has_own_loads, has_too_many }
import ./link { Link }
import ./order { Order, TrunkSize, is_order_for }
import ./period { Period, is_period_for }
import ./records { CallType }
import ./sizing { Target, is_enough }
import ./survey { serves_every_hour }
import ./traffic { Stream }

// Each link has one load for each call type, in the same order.
pub data Plan { busiest_hour: Hour, smallest: Link, asked: Link?, order: Order?, period: Period? }

pub spec fn streams_of(types: [CallType]) -> [Stream] { types.map(call_type => call_type.stream) }

pub spec fn targets_of(types: [CallType]) -> [Target] { types.map(call_type => call_type.target) }

// No hour is busier, and a tie goes to the earliest hour that doesn't start before the first call.
pub spec fn is_busiest_hour(streams: [Stream], hour_start: Int) -> Bool {
  most = channel_seconds(streams, hour_start)
  most > 0
    and has_begun(streams, hour_start)
    and (every other: Int { channel_seconds(streams, other) <= most })
    and every other: Int {
      if other < hour_start and has_begun(streams, other) { channel_seconds(streams, other) < most }
    }
}

pub spec fn is_plan_for(
  plan: Plan,
  types: [CallType],
  capacity: Size?,
  trunk_size: TrunkSize?,
) -> Bool {
  (streams, targets, loads) = (streams_of(types), targets_of(types), plan.busiest_hour.loads)
  is_busiest_hour(streams, plan.busiest_hour.start)
    and has_own_loads(plan.busiest_hour, streams)
    and plan.smallest.loads == loads
    and is_enough(loads, targets, plan.smallest.capacity)
    and (every smaller in 0..plan.smallest.capacity { not is_enough(loads, targets, smaller) })
    and is_order_for(plan.order, [plan.busiest_hour], targets, trunk_size)
    and (if plan.period is some(period) {
      are_hours_of(period.hours, streams, plan.busiest_hour.start)
        and period.hours.size <= 40_000
        and is_period_for(period, targets, capacity, trunk_size)
    })
    and if plan.asked is some(asked) {
      asked.loads == loads and capacity == asked.capacity
    } else {
      capacity is none
    }
}

// Asking about more hours never gets anyone a link that fails the busiest one.
pub proof fn every_hour_serves_the_busiest(
  types: [CallType],
  busiest_hour: Hour,
  hours: [Hour],
  capacity: Int,
) {
  require has_own_loads(busiest_hour, streams_of(types))
  require are_hours_of(hours, streams_of(types), busiest_hour.start)
  require serves_every_hour(hours, targets_of(types), capacity)
  claim is_enough(busiest_hour.loads, targets_of(types), capacity)

  prove judged_hours.is_judged(streams_of(types), busiest_hour.start, busiest_hour.start)

  if hours.first_where(hour => hour.start == busiest_hour.start) is some(found) {
    prove found.loads == busiest_hour.loads
  }
}

// Whoever buys an order gets at least the channels that are recommended above it, and asking about
// more hours never gets them fewer trunks.
pub proof fn no_order_falls_short(
  plan: Plan,
  types: [CallType],
  capacity: Size?,
  trunk_size: TrunkSize,
) {
  require is_plan_for(plan, types, capacity, trunk_size)
  claim plan.order is some(for_hour)
    and for_hour.trunks * trunk_size >= plan.smallest.capacity
    and if plan.period is some(period) {
      period.order is some(for_period)
        and for_period.trunks * trunk_size >= period.smallest.capacity
        and for_period.trunks >= for_hour.trunks
    }

  if plan.period is some(period) and period.order is some(for_period) {
    channels = for_period.trunks * trunk_size
    every_hour_serves_the_busiest(types, plan.busiest_hour, period.hours, channels)
    if plan.order is some(for_hour) {
      order.is_the_fewest(for_hour, for_period.trunks, [plan.busiest_hour], targets_of(types))
    }
  }
}

// `capacity` is the size of the link that the user asked about. Returns none if no call lasts a
// second.
pub fn make(
  types: [CallType],
  capacity: Size?,
  every_hour: Bool = false,
  trunk_size: TrunkSize? = none,
) -> Plan? {
  claim if succeeds and result is some(plan) {
    is_plan_for(plan, types, capacity, trunk_size) and (plan.period is not none) == every_hour
  }

  claim if succeeds and result is none {
    every other: Int { channel_seconds(streams_of(types), other) <= 0 }
  }

  claim if fails {
    every_hour and any start: Int {
      is_busiest_hour(streams_of(types), start)
        and (has_too_many(streams_of(types), start)
          or has_one_out_of_range(streams_of(types), start))
    }
  }

  streams = types.map(call_type => call_type.stream)
  busiest_start = try busy_hour.find(streams)

  // This comes before any sizing, which can be slow, so that a broken limit is refused promptly.
  hours = if every_hour { some(judged_hours.list(streams, busiest_start)) } else { none }

  loads = types.map(call_type => call_type.stream.load(busiest_start))
  targets = types.map(call_type => call_type.target)
  smallest = sizing.smallest_link(loads, targets)
  prove if hours is some(judged) {
    any hour in judged { hour.start == busiest_start }
  }

  prove if hours is some(judged) {
    every hour in judged {
      if hour.start == busiest_start { hour.loads == loads }
    }
  }

  busiest_hour = Hour { start: busiest_start, loads }
  Plan {
    busiest_hour,
    period: hours.map(judged => period.make(judged, targets, smallest, capacity, trunk_size)),
    order: trunk_size.map(
      size => order.make([copy busiest_hour], targets, smallest.capacity, size)
    ),
    smallest,
    asked: capacity.map(size => Link(loads, size)),
  }
}

pub spec fn without_orders(plan: Plan) -> Plan {
  Plan { ..plan, order: none, period: plan.period.map(period => Period { ..period, order: none }) }
}

// A trunk's size changes nothing in a plan but its orders.
pub proof fn trunks_only_add_orders(
  types: [CallType],
  capacity: Size?,
  every_hour: Bool,
  trunk_size: TrunkSize,
) {
  claim if make(types, capacity, every_hour, trunk_size) returns some(plan)
      and make(types, capacity, every_hour) returns some(usual) {
    identical(usual, without_orders(plan))
  }
}
