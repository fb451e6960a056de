// Why rounding each weight down moves the odds by at most (capacity + 1) / idle.
part of estimate

spec fn weight_up_to(loads: [Load], capacity: Int, busy: Int) -> Int {
  if busy < 0 { return 0 }
  weight_up_to(loads, capacity, busy - 1) + weight(loads, capacity, busy)
}

spec fn inflow_up_to(terms: [Load], loads: [Load], capacity: Int, busy: Int) -> Int {
  terms.sum(load => load.seconds * load.width * weight_up_to(loads, capacity, busy - load.width))
}

proof fn levels_add_up(loads: [Load], capacity: Int, busy: Int) {
  require capacity >= 0, busy <= capacity
  claim weight_up_to(loads, capacity, busy)
    == total_weight(loads, capacity) - weight_short_of(loads, capacity, capacity - busy)
  claim weight_up_to(loads, capacity, busy) <= total_weight(loads, capacity)
  claim if busy >= 0 {
    weight_up_to(loads, capacity, busy) >= weight(loads, capacity, 0)
  }

  link.odds_make_sense(loads, capacity, capacity - busy, capacity - busy + 1)
  if busy >= 0 { levels_add_up(loads, capacity, busy - 1) }
}

proof fn inflows_add_up(terms: [Load], loads: [Load], capacity: Int, busy: Int) {
  claim inflow_up_to(terms, loads, capacity, busy)
    == if busy <= 0 {
      0
    } else {
      inflow_up_to(terms, loads, capacity, busy - 1) + inflow(terms, loads, capacity, busy)
    }

  if terms.last() is some(last) {
    prove weight_up_to(loads, capacity, busy - last.width)
      == weight_up_to(loads, capacity, busy - 1 - last.width)
        + weight(loads, capacity, busy - last.width)
    inflows_add_up(terms[..terms.size - 1], loads, capacity, busy)
  }
}

// The running totals outgrow the recurrence by the idle weight, which leaves room for one rounding.
proof fn totals_leave_room(loads: [Load], capacity: Int, busy: Int) {
  require 0 <= busy <= capacity
  claim inflow_up_to(loads, loads, capacity, busy)
    <= 3600 * busy * (weight_up_to(loads, capacity, busy) - weight(loads, capacity, 0))

  inflows_add_up(loads, loads, capacity, busy)
  if busy > 0 {
    totals_leave_room(loads, capacity, busy - 1)
    levels_add_up(loads, capacity, busy - 1)
    link.follows_kaufman_roberts(loads, capacity, busy)
  }
}

// What rounding takes from a level, with the exact and the rounded weights put on one scale.
spec fn loss(loads: [Load], capacity: Int, idle: Int, busy: Int) -> Int {
  idle * weight(loads, capacity, busy)
    - weight(loads, capacity, 0) * rounded_weight(loads, idle, busy)
}

spec fn loses_little(loads: [Load], capacity: Int, idle: Int, busy: Int) -> Bool {
  rounded_weight(loads, idle, busy) >= 0
    and 0 <= loss(loads, capacity, idle, busy) <= weight_up_to(loads, capacity, busy)
}

proof fn inflow_loses_little(terms: [Load], loads: [Load], capacity: Int, idle: Int, busy: Int) {
  require busy > 0, every below in 0..busy { loses_little(loads, capacity, idle, below) }
  claim rounded_inflow(terms, loads, idle, busy) >= 0
  claim 0
    <= idle * inflow(terms, loads, capacity, busy)
      - weight(loads, capacity, 0) * rounded_inflow(terms, loads, idle, busy)
    <= inflow_up_to(terms, loads, capacity, busy)

  if terms.last() is some(last) {
    (factor, below) = (last.seconds * last.width, busy - last.width)
    prove loses_little(loads, capacity, idle, below)
    prove 0
      <= factor * loss(loads, capacity, idle, below)
      <= factor * weight_up_to(loads, capacity, below)
    inflow_loses_little(terms[..terms.size - 1], loads, capacity, idle, busy)
  }
}

// This is plain arithmetic, which is much quicker to prove apart from the recurrence.
proof fn division_loses_little(exact: Int, sum: Int, divisor: Int, unit: Int, limit: Int) {
  require divisor > 0, unit > 0
  require 0 <= divisor * exact - unit * sum <= divisor * (limit - unit)
  claim 0 <= exact - unit * sum.floor_div(divisor) <= limit
}

proof fn levels_lose_little(loads: [Load], capacity: Int, idle: Int, top: Int) {
  require 0 <= top <= capacity, idle > 0
  claim every busy in 0..top + 1 { loses_little(loads, capacity, idle, busy) }

  link.follows_kaufman_roberts(loads, capacity, top)
  if top > 0 {
    levels_lose_little(loads, capacity, idle, top - 1)
    inflow_loses_little(loads, loads, capacity, idle, top)
    totals_leave_room(loads, capacity, top)
    division_loses_little(
      idle * weight(loads, capacity, top),
      rounded_inflow(loads, loads, idle, top),
      3600 * top,
      weight(loads, capacity, 0),
      weight_up_to(loads, capacity, top),
    )
  }
}

spec fn loss_up_to(loads: [Load], capacity: Int, idle: Int, busy: Int) -> Int {
  idle * weight_up_to(loads, capacity, busy)
    - weight(loads, capacity, 0) * rounded_total(loads, idle, busy)
}

proof fn totals_lose_little(loads: [Load], capacity: Int, idle: Int, top: Int) {
  require capacity >= 0, top <= capacity, idle > 0
  claim rounded_total(loads, idle, top) >= 0
  claim 0
    <= loss_up_to(loads, capacity, idle, top)
    <= max(top + 1, 0) * total_weight(loads, capacity)

  if top >= 0 {
    totals_lose_little(loads, capacity, idle, top - 1)
    levels_lose_little(loads, capacity, idle, top)
    levels_add_up(loads, capacity, top)
  }
}

// If a part and its whole each lose little, their ratio hardly moves.
proof fn ratio_moves_little(
  share: Int,
  whole: Int,
  rounded_share: Int,
  rounded_whole: Int,
  unit: Int,
  levels: Int,
  parts: Int,
) {
  require levels > 0, 0 <= rounded_share <= rounded_whole
  require 0 <= parts * levels * share - unit * rounded_share <= levels * whole
  require 0 <= parts * levels * whole - unit * rounded_whole <= levels * whole
  claim -whole * rounded_whole
    <= (share * rounded_whole - rounded_share * whole) * parts
    <= whole * rounded_whole

  // The gap in the claim, times `levels`, is the difference of these two products.
  most = levels * whole * rounded_whole
  prove 0 <= (parts * levels * share - unit * rounded_share) * rounded_whole <= most

  // The second has the same bounds, so their difference is within `most` of 0.
  prove 0 <= (parts * levels * whole - unit * rounded_whole) * rounded_share <= most
}

proof fn rounded_odds_are_close(
  odds: Fraction,
  loads: [Load],
  capacity: Int,
  width: Int,
  parts: Int,
  idle: Int,
) {
  require capacity >= 0, width >= 1, parts > 0, idle == parts * (capacity + 1)
  require odds.denominator.value() == rounded_total(loads, idle, capacity)
  require odds.numerator.value()
    == odds.denominator.value() - rounded_total(loads, idle, capacity - width)
  claim is_close(odds, loads, capacity, width, parts)

  link.odds_make_sense(loads, capacity, 0, 0)
  levels_add_up(loads, capacity, capacity)
  levels_add_up(loads, capacity, capacity - width)
  totals_lose_little(loads, capacity, idle, capacity)
  totals_lose_little(loads, capacity, idle, capacity - width)
  ratio_moves_little(
    weight_up_to(loads, capacity, capacity - width),
    total_weight(loads, capacity),
    rounded_total(loads, idle, capacity - width),
    odds.denominator.value(),
    weight(loads, capacity, 0),
    capacity + 1,
    parts,
  )
}

spec fn are_apart(low: Fraction, high: Fraction, parts: Int) -> Bool {
  gap = high.numerator.value() * low.denominator.value()
    - low.numerator.value() * high.denominator.value()
  gap * parts > low.denominator.value() * high.denominator.value()
}

proof fn margin_keeps_comparison(
  refused: Int,
  total: Int,
  odds: Fraction,
  parts: Int,
  target: Fraction,
) {
  require total > 0, parts > 0
  require -total * odds.denominator.value()
    <= (odds.numerator.value() * total - refused * odds.denominator.value()) * parts
    <= total * odds.denominator.value()
  claim if are_apart(target, odds, parts) {
    refused * target.denominator.value() > target.numerator.value() * total
  }

  claim if are_apart(odds, target, parts) {
    refused * target.denominator.value() < target.numerator.value() * total
  }
}

proof fn margin_decides(
  odds: Fraction,
  loads: [Load],
  capacity: Int,
  width: Int,
  parts: Int,
  target: Fraction,
) {
  require capacity >= 0, parts > 0, is_close(odds, loads, capacity, width, parts)
  claim if are_apart(target, odds, parts) { not is_within(loads, capacity, width, target) }
  claim if are_apart(odds, target, parts)
      or target.numerator.value() >= target.denominator.value() {
    is_within(loads, capacity, width, target)
  }

  link.odds_make_sense(loads, capacity, 0, 0)
  link.odds_make_sense(loads, capacity, width, width)
  (refused, total) = (weight_short_of(loads, capacity, width), total_weight(loads, capacity))
  margin_keeps_comparison(refused, total, odds, parts, target)
}
