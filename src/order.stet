// Finds the fewest whole trunks that, pooled into one link, meet every target.
import parallel
import ./estimate
import ./headroom
import ./judged_hours { Hour }
import ./link { Link }
import ./sizing { Target, is_enough }
import ./survey { batch_size, no_smaller_link_serves, serves_every_hour }
import ./traffic { Load }

// How many channels a trunk has.
pub type TrunkSize = Int where it >= 1

pub data Order { trunks: Size, trunk_size: TrunkSize }

pub fn Order.channels(self) -> Int { @trunks * @trunk_size }

// There's an order exactly when a trunk's size is given. Its trunks serve every hour, and no fewer
// do.
pub spec fn is_order_for(
  ordered: Order?,
  hours: [Hour],
  targets: [Target],
  trunk_size: TrunkSize?,
) -> Bool {
  order = ordered else return trunk_size is none
  trunk_size == order.trunk_size
    and serves_every_hour(hours, targets, order.trunks * order.trunk_size)
    and no_fewer_serve(order, hours, targets)
}

pub spec fn no_fewer_serve(order: Order, hours: [Hour], targets: [Target]) -> Bool {
  every fewer in 0..order.trunks {
    not serves_every_hour(hours, targets, fewer * order.trunk_size)
  }
}

pub proof fn is_the_fewest(order: Order, trunks: Size, hours: [Hour], targets: [Target]) {
  require no_fewer_serve(order, hours, targets)
  require serves_every_hour(hours, targets, trunks * order.trunk_size)
  claim order.trunks <= trunks
}

// `smallest` is the capacity of the smallest link that serves all these hours.
pub fn make(hours: [Hour], targets: [Target], smallest: Size, trunk_size: TrunkSize) -> Order {
  proved require serves_every_hour(hours, targets, smallest)
  proved require no_smaller_link_serves(hours, targets, smallest)
  claim is_order_for(result, hours, targets, trunk_size)

  var order = Order { trunks: smallest.ceil_div(trunk_size), trunk_size }
  if order.channels() == smallest { return order }

  // Rounding up isn't enough, since a link that's larger than the smallest can miss a target. And a
  // trunk that's added for one hour can break an earlier one, so the last pass has to add none.
  loop {
    invariant order.trunk_size == trunk_size and no_fewer_serve(order, hours, targets)

    tried = order.trunks
    var done = 0
    while done < hours.size {
      invariant order.trunks > tried
        or serves_every_hour(hours[..done], targets, tried * trunk_size)

      batch = hours[done..].first_items(batch_size)
      if serves_hours(batch, targets, order.channels()) {
        done += batch.size
      } else {
        order.trunks += 1
      }
    }

    if order.trunks == tried { return order }
  }
}

fn serves_hours(hours: [Hour], targets: [Target], capacity: Int) -> Bool {
  claim result == serves_every_hour(hours, targets, capacity)

  parallel.map(hours, hour => serves(hour.loads, targets, capacity)).all(is_served => is_served)
}

// A trunk may be far larger than the traffic needs, and too large to weigh. Even a smaller one is
// slow to weigh exactly in every hour, so that's kept for odds that are too near a target to call.
// Even that can be every hour, so it always divides (see `Link.by_division`).
fn serves(loads: [Load], targets: [Target], capacity: Int) -> Bool {
  claim result == is_enough(loads, targets, capacity)

  if headroom.is_ample(loads, targets, capacity) { return true }
  estimate.verdict_if_clear(loads, targets, capacity)
    else sizing.meets_all(Link.by_division(loads, capacity), targets)
}
