// Why the weights fall away above the offered load, and what that means for the odds.
part of headroom

spec fn offered(loads: [Load]) -> Int { loads.sum(load => load.seconds * load.width) }

// The level has at most 1 / `parts` of all the weight.
spec fn is_light(loads: [Load], capacity: Int, busy: Int, parts: Int) -> Bool {
  weight(loads, capacity, busy) * parts <= total_weight(loads, capacity)
}

spec fn is_light_from(loads: [Load], capacity: Int, level: Int, parts: Int) -> Bool {
  every busy in level..capacity + 1 { is_light(loads, capacity, busy, parts) }
}

proof fn no_level_outweighs_all(loads: [Load], capacity: Int, level: i128) {
  require capacity >= 0, level > 0
  claim is_light_from(loads, capacity, level, 1)

  prove every busy in level..capacity + 1 { is_light(loads, capacity, busy, 1) } by {
    link.odds_make_sense(loads, capacity, capacity - busy, capacity - busy + 1)
  }
}

proof fn inflow_is_light(terms: [Load], loads: [Load], capacity: Int, busy: Int, parts: Int) {
  require every load in terms { is_light(loads, capacity, busy - load.width, parts) }
  claim inflow(terms, loads, capacity, busy) * parts
    <= offered(terms) * total_weight(loads, capacity)

  if terms.size > 0 {
    inflow_is_light(terms[..terms.size - 1], loads, capacity, busy, parts)
  }
}

proof fn weights_halve(loads: [Load], capacity: Int, level: Int, parts: Integer, widest: Int) {
  require level > 0, widest > 0, 2 * offered(loads) <= 3600 * level
  require is_light_from(loads, capacity, level, parts.value())
  require every load in loads { load.width <= widest }
  claim is_light_from(loads, capacity, level + widest, 2 * parts.value())
  decreases capacity - level

  if level + widest <= capacity {
    link.odds_make_sense(loads, capacity, 0, 0)
    link.follows_kaufman_roberts(loads, capacity, level + widest)
    inflow_is_light(loads, loads, capacity, level + widest, parts.value())
    prove is_light(loads, capacity, level + widest, 2 * parts.value())
    weights_halve(loads, capacity, level + 1, parts, widest)
  }
}

proof fn shortage_is_light(loads: [Load], capacity: Int, level: Int, parts: Int, needed: Int) {
  require is_light_from(loads, capacity, level, parts), 0 <= needed <= capacity - level
  claim weight_short_of(loads, capacity, needed) * parts <= needed * total_weight(loads, capacity)

  if needed > 0 { shortage_is_light(loads, capacity, level, parts, needed - 1) }
}

spec fn is_no_more(low: Fraction, high: Fraction) -> Bool {
  low.numerator.value() * high.denominator.value()
    <= high.numerator.value() * low.denominator.value()
}

proof fn light_link_is_enough(
  loads: [Load],
  targets: [Target],
  capacity: Int,
  level: Int,
  bound: Fraction,
) {
  require capacity >= 0, loads.size == targets.size, level + bound.numerator.value() <= capacity
  require is_light_from(loads, capacity, level, bound.denominator.value())
  require every load in loads { load.width <= bound.numerator.value() }
  require every target in targets { is_no_more(bound, target) }
  claim is_enough(loads, targets, capacity)

  link.odds_make_sense(loads, capacity, 0, 0)
  prove every i in 0..loads.size { is_within(loads, capacity, loads[i].width, targets[i]) } by {
    shortage_is_light(loads, capacity, level, bound.denominator.value(), loads[i].width)
  }
}
