// Judges a link by odds that are known to be very close to the exact ones, and are far quicker.
//
// An exact weight has several digits for every channel of the link. Here the idle level starts with
// a short weight, and each division is rounded down. What that loses is bounded, so an estimate
// that's further from its target than the bound is on the same side as the exact odds.
import big { Integer }
import ./fraction { Fraction }
import ./link { inflow, total_weight, weight, weight_short_of }
import ./rounded_levels { divide_levels, rounded_inflow, rounded_total, rounded_weight }
import ./sizing { Target, is_enough, is_within }
import ./traffic { Load }

part proofs/estimate

// The estimate differs from the exact odds for this width by at most 1 / `parts`.
pub spec fn is_close(odds: Fraction, loads: [Load], capacity: Int, width: Int, parts: Int) -> Bool {
  (refused, total) = (weight_short_of(loads, capacity, width), total_weight(loads, capacity))
  gap = odds.numerator.value() * total - refused * odds.denominator.value()
  -total * odds.denominator.value() <= gap * parts <= total * odds.denominator.value()
}

// Returns whether the link meets every target, or none if it takes the exact odds to tell.
pub fn verdict_if_clear(loads: [Load], targets: [Target], capacity: Size) -> Bool? {
  require loads.size == targets.size
  claim if result is some(verdict) { verdict == is_enough(loads, targets, capacity) }

  parts = precision_for(targets)
  var is_clear = true
  for i, odds in odds_within(loads, capacity, parts) {
    invariant if is_clear {
      every k in 0..i { is_within(loads, capacity, loads[k].width, targets[k]) }
    }

    proof margin_decides(odds, loads, capacity, loads[i].width, parts.value(), targets[i])
    if is_clearly_below(targets[i], odds, parts) { return false }

    // Certain refusal ties with a target of 100%, but no odds can miss that.
    is_met = is_clearly_below(odds, targets[i], parts) or Fraction(1, 1).is_at_most(targets[i])
    if not is_met { is_clear = false }
  }

  if is_clear { true } else { none }
}

// Allows an error of a billionth of the last digit of the most precise target.
fn precision_for(targets: [Target]) -> Integer {
  claim result.value() > 0

  var finest = Integer.from_int(1)
  for target in targets {
    if target.denominator.compare(finest) > 0 { finest = target.denominator }
  }

  finest.mul_int(1_000_000_000)
}

// Returns each type's odds, to within 1 / `parts`.
fn odds_within(loads: [Load], capacity: Size, parts: Integer) -> List<Fraction> {
  proved require parts.value() > 0
  claim result.size == loads.size
  claim every i in 0..loads.size {
    is_close(result[i], loads, capacity, loads[i].width, parts.value())
  }

  idle = parts.mul_int(capacity + 1)
  levels = divide_levels(loads, capacity, idle)
  var estimates = List<Fraction>()
  for done, load in loads {
    invariant estimates.size == done

    var blocked = Integer.from_int(0)
    for free, level in levels.by_free.first_items(load.width) {
      invariant blocked.value()
        == levels.total.value() - rounded_total(loads, idle.value(), capacity - free)

      blocked = blocked.add(level)
    }

    odds = Fraction { numerator: blocked, denominator: levels.total }
    proof rounded_odds_are_close(odds, loads, capacity, load.width, parts.value(), idle.value())
    estimates.push(odds)
  }

  estimates
}

// Whether `low` is more than 1 / `parts` below `high`.
fn is_clearly_below(low: Fraction, high: Fraction, parts: Integer) -> Bool {
  claim result == are_apart(low, high, parts.value())

  gap = high.numerator.mul(low.denominator).sub(low.numerator.mul(high.denominator))
  gap.mul(parts).compare(low.denominator.mul(high.denominator)) > 0
}
