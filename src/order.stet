// Finds the fewest whole trunks that, pooled into one link, meet every target.
import parallel
import ./headroom
import ./judged_hours { Hour }
import ./link { Link }
import ./period { serves_every_hour }
import ./sizing { Target }
import ./survey { batch_size }
import ./traffic { Load }

// How many channels a trunk has.
pub type TrunkSize = Int where it >= 1

pub data Order { trunks: Size, trunk_size: TrunkSize }

pub fn Order.channels(self) -> Int { @trunks * @trunk_size }

// These trunks serve every hour, and no fewer do.
pub spec fn is_order_for(order: Order, hours: [Hour], targets: [Target]) -> Bool {
  serves_every_hour(hours, targets, order.trunks * order.trunk_size)
    and every fewer in 0..order.trunks {
      not serves_every_hour(hours, targets, fewer * order.trunk_size)
    }
}

// `smallest` is the capacity of the smallest link that serves all these hours.
pub fn make(hours: [Hour], targets: [Target], smallest: Size, trunk_size: TrunkSize) -> Order {
  var order = Order { trunks: smallest.ceil_div(trunk_size), trunk_size }
  if order.channels() == smallest { return order }

  // Rounding up isn't enough, since a link that's larger than the smallest can miss a target. And a
  // trunk that's added for one hour can break an earlier one, so the last pass has to add none.
  loop {
    tried = order.trunks
    for batch in hours.chunks(batch_size) {
      while not serves_hours(batch, targets, order.channels()) { order.trunks += 1 }
    }

    if order.trunks == tried { return order }
  }
}

fn serves_hours(hours: [Hour], targets: [Target], capacity: Int) -> Bool {
  parallel.map(hours, hour => serves(hour.loads, targets, capacity)).all(is_served => is_served)
}

// A trunk may be far larger than the traffic needs, and too large to weigh.
fn serves(loads: [Load], targets: [Target], capacity: Int) -> Bool {
  headroom.is_ample(loads, targets, capacity)
    or sizing.meets_all(Link.by_division(loads, capacity), targets)
}
