// Why both ways of making a link are exact: scaling the weights keeps the recurrence, and dividing
// from the final idle weight rounds nothing. It also has the bounds on the weights and the odds.
part of link

// What `terms`, which are some of the `loads`, add to the right side of the recurrence.
pub spec fn inflow(terms: [Load], loads: [Load], capacity: Int, busy: Int) -> Int {
  terms.sum(load => load.seconds * load.width * weight(loads, capacity, busy - load.width))
}

proof fn inflow_scales(terms: [Load], loads: [Load], capacity: Int, busy: Int) {
  require capacity >= 1, busy <= capacity
  claim inflow(terms, loads, capacity, busy)
    == 3600 * capacity * inflow(terms, loads, capacity - 1, busy)

  if terms.last() is some(last) {
    prove weight(loads, capacity, busy - last.width)
      == 3600 * capacity * weight(loads, capacity - 1, busy - last.width)
    inflow_scales(terms[..terms.size - 1], loads, capacity, busy)
  }
}

proof fn scaling_keeps_recurrence(loads: [Load], capacity: Int, busy: Int) {
  require 0 <= busy <= capacity
  claim 3600 * busy * weight(loads, capacity, busy) == inflow(loads, loads, capacity, busy)

  if capacity > 0 { inflow_scales(loads, loads, capacity, busy) }
  if busy < capacity { scaling_keeps_recurrence(loads, capacity - 1, busy) }
}

proof fn idle_has_weight(loads: [Load], capacity: Int) {
  require capacity >= 0
  claim weight(loads, capacity, 0) > 0
}

proof fn no_weight_is_negative(loads: [Load], capacity: Int) {
  claim every busy in 0..capacity + 1 { weight(loads, capacity, busy) >= 0 }

  if capacity > 0 { no_weight_is_negative(loads, capacity - 1) }
}

proof fn shortage_grows(loads: [Load], capacity: Int, narrow: Int, wide: Int) {
  claim if narrow <= wide {
    weight_short_of(loads, capacity, narrow) <= weight_short_of(loads, capacity, wide)
  }

  no_weight_is_negative(loads, capacity)
  if wide > 0 { shortage_grows(loads, capacity, narrow, wide - 1) }
}

proof fn too_wide_is_always_short(loads: [Load], capacity: Int, width: Int) {
  claim if width > capacity {
    weight_short_of(loads, capacity, width) == total_weight(loads, capacity)
  }

  if width > 0 { too_wide_is_always_short(loads, capacity, width - 1) }
}

proof fn shortage_after_growth(loads: [Load], capacity: Int, needed: Int) {
  require capacity >= 0, needed >= 0
  claim weight_short_of(loads, capacity + 1, needed + 1)
    == 3600 * (capacity + 1) * weight_short_of(loads, capacity, needed)
      + weight(loads, capacity + 1, capacity + 1)

  if needed > 0 { shortage_after_growth(loads, capacity, needed - 1) }
}

spec fn is_exact_below(loads: [Load], capacity: Int, level: Int) -> Bool {
  every busy in 0..level {
    rounded_weight(loads, weight(loads, capacity, 0), busy) == weight(loads, capacity, busy)
  }
}

proof fn inflow_is_exact(terms: [Load], loads: [Load], capacity: Int, busy: Int) {
  require busy > 0, is_exact_below(loads, capacity, busy)
  claim rounded_inflow(terms, loads, weight(loads, capacity, 0), busy)
    == inflow(terms, loads, capacity, busy)

  if terms.size > 0 {
    inflow_is_exact(terms[..terms.size - 1], loads, capacity, busy)
  }
}

// If the idle level starts with its final weight, no division leaves a remainder.
proof fn nothing_is_rounded(loads: [Load], capacity: Int, top: Int) {
  require 0 <= top <= capacity
  claim is_exact_below(loads, capacity, top + 1)
  claim rounded_total(loads, weight(loads, capacity, 0), top)
    == total_weight(loads, capacity) - weight_short_of(loads, capacity, capacity - top)

  if top > 0 {
    nothing_is_rounded(loads, capacity, top - 1)
    scaling_keeps_recurrence(loads, capacity, top)
    inflow_is_exact(loads, loads, capacity, top)
    prove rounded_weight(loads, weight(loads, capacity, 0), top) == weight(loads, capacity, top)
  }
}
