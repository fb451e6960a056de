// Why it's enough to compare each hour with the worst one so far.
part of survey

spec fn is_above(high: Fraction, low: Fraction) -> Bool {
  low.numerator.value() * high.denominator.value()
    < high.numerator.value() * low.denominator.value()
}

spec fn is_next_outcome(
  before: Outcome,
  after: Outcome,
  at: Int,
  odds: Fraction,
  is_met: Bool,
) -> Bool {
  after.hours_missed == before.hours_missed + (if is_met { 0 } else { 1 })
    and if at == 0 or is_above(odds, before.worst_odds) {
      identical(after.worst_odds, odds) and after.worst_hour == at
    } else {
      identical(after.worst_odds, before.worst_odds) and after.worst_hour == before.worst_hour
    }
}

proof fn comparison_is_transitive(refused: Int, total: Int, low: Fraction, high: Fraction) {
  require total > 0, is_above(high, low)
  require refused * low.denominator.value() <= low.numerator.value() * total
  claim refused * high.denominator.value() < high.numerator.value() * total
}

proof fn better_than_higher_odds(
  hour: Hour,
  capacity: Int,
  index: Int,
  low: Fraction,
  high: Fraction,
) {
  require capacity >= 0, is_no_worse(hour, capacity, index, low), is_above(high, low)
  claim is_better(hour, capacity, index, high) and is_no_worse(hour, capacity, index, high)

  link.odds_make_sense(hour.loads, capacity, 0, 0)
  refused = weight_short_of(hour.loads, capacity, hour.loads[index].width)

  // The rest is plain arithmetic, which is much quicker to prove apart from the recurrence.
  comparison_is_transitive(refused, total_weight(hour.loads, capacity), low, high)
}

proof fn outcome_takes_an_hour(
  before: Outcome,
  after: Outcome,
  hours: [Hour],
  at: Int,
  odds: Fraction,
  capacity: Int,
  index: Int,
  target: Fraction,
) {
  require 0 <= at < hours.size, capacity >= 0, are_odds_of(odds, hours[at].loads, capacity, index)
  require if at == 0 {
    before.hours_missed == 0
  } else {
    is_outcome_of(before, hours[..at], capacity, index, target)
  }

  require is_next_outcome(before, after, at, odds, is_no_worse(hours[at], capacity, index, target))
  claim is_outcome_of(after, hours[..at + 1], capacity, index, target)

  if at > 0 and is_above(odds, before.worst_odds) {
    prove every k in 0..at {
      is_better(hours[k], capacity, index, odds) and is_no_worse(hours[k], capacity, index, odds)
    } by {
      better_than_higher_odds(hours[k], capacity, index, before.worst_odds, odds)
    }
  }
}
