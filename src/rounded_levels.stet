// Runs the recurrence in link.stet from any idle weight, and rounds each division down.
//
// So these weights aren't exact in general, and each caller proves what its own are worth.
// link.stet starts from a weight that leaves no remainders, and estimate.stet bounds what's lost.
import big { Integer }
import ./traffic { Load, seconds_per_hour }

// What the recurrence gives if the idle level weighs `idle`, and each division is rounded down.
pub spec fn rounded_weight(loads: [Load], idle: Int, busy: Int) -> Int {
  decreases (max(busy, 0), loads.size + 1)

  if busy < 0 { return 0 }
  if busy == 0 { return idle }
  rounded_inflow(loads, loads, idle, busy).floor_div(3600 * busy)
}

// What `terms`, which are some of the `loads`, add to the right side of the recurrence. With `sum`,
// the prover can't see that it ends.
pub spec fn rounded_inflow(terms: [Load], loads: [Load], idle: Int, busy: Int) -> Int {
  decreases (max(busy, 0), terms.size)

  if busy <= 0 { return 0 }
  last = terms.last() else return 0
  rounded_inflow(terms[..terms.size - 1], loads, idle, busy)
    + last.seconds * last.width * rounded_weight(loads, idle, busy - last.width)
}

// The sum of the weights, from the idle level up to and including `busy`.
pub spec fn rounded_total(loads: [Load], idle: Int, busy: Int) -> Int {
  if busy < 0 { return 0 }
  rounded_total(loads, idle, busy - 1) + rounded_weight(loads, idle, busy)
}

// `by_free` has the weights of having 0, 1, 2... channels free, for as long as some type would be
// blocked. `total` is the weight of all the levels.
pub data Levels { by_free: List<Integer>, total: Integer }

pub fn divide_levels(loads: [Load], capacity: Size, idle: Integer) -> Levels {
  claim result.by_free.size <= capacity + 1
  claim every load in loads { result.by_free.size >= min(load.width, capacity + 1) }
  claim every free in 0..result.by_free.size {
    result.by_free[free].value() == rounded_weight(loads, idle.value(), capacity - free)
  }

  claim result.total.value() == rounded_total(loads, idle.value(), capacity)

  var total = idle, latest = Deque.of([idle])
  for below in 0..capacity {
    // `latest` runs down from the level that was weighed last.
    invariant every i in 0..latest.size {
      latest[i].value() == rounded_weight(loads, idle.value(), below - i)
    }

    next = divided_weight(loads, proof_only(idle), latest, below + 1)
    if loads.all(load => load.width <= latest.size) { latest.pop_back() }
    total = total.add(next)
    latest.push_front(next)
  }

  Levels { by_free: latest.into_list(), total }
}

// Returns the weight of `busy` channels, given those of the levels just below it, highest first.
fn divided_weight(
  loads: [Load],
  idle: ProofOnly<Integer>,
  latest: Deque<Integer>,
  busy: Size,
) -> Integer {
  proved require busy >= 1
  proved require every i in 0..latest.size {
    latest[i].value() == rounded_weight(loads, idle.value(), busy - 1 - i)
  }

  claim result.value() == rounded_weight(loads, idle.value(), busy)

  var sum = Integer.from_int(0)
  for done, load in loads {
    invariant sum.value() == rounded_inflow(loads[..done], loads, idle.value(), busy)

    if load.width > busy { continue }
    sum = sum.add(latest[load.width - 1].mul_int(load.seconds * load.width))
  }

  parts =
    sum.div_rem_floor(Integer.from_int(seconds_per_hour * busy)) else panic("a channel is busy")
  parts.quotient
}
