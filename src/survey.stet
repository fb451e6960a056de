// Judges one link in many hours.
import parallel
import ./fraction { Fraction }
import ./judged_hours { Hour }
import ./link { Link, total_weight, weight_short_of }
import ./sizing { Target, is_enough, is_within }
import ./traffic { Load }

part proofs/survey

// How many hours are weighed at once. It's enough to keep the cores busy, in little memory.
pub const batch_size = 64

// How one call type fares. `worst_hour` is the index of the earliest hour with its highest odds.
pub data Outcome { worst_odds: Fraction, worst_hour: Size, hours_missed: Size }

pub data Survey {
  capacity: Size,
  // There's one for each call type, in the same order.
  outcomes: List<Outcome>,
  // An hour counts once, however many types miss in it.
  hours_missed: Size = 0,
  // The index of the first hour in which a link with one channel fewer misses a target.
  first_miss_below: Size? = none,
}

// Each type's odds in one hour, and whether a link with one channel fewer misses a target in it.
data Weighed { odds: List<Fraction>, misses_below: Bool }

pub spec fn serves_every_hour(hours: [Hour], targets: [Target], capacity: Int) -> Bool {
  every hour in hours { is_enough(hour.loads, targets, capacity) }
}

pub spec fn no_smaller_link_serves(hours: [Hour], targets: [Target], capacity: Int) -> Bool {
  every smaller in 0..capacity { not serves_every_hour(hours, targets, smaller) }
}

// Whether these are the odds of the type with this index.
pub spec fn are_odds_of(odds: Fraction, loads: [Load], capacity: Int, index: Int) -> Bool {
  0 <= index < loads.size
    and odds.numerator.value() == weight_short_of(loads, capacity, loads[index].width)
    and odds.denominator.value() == total_weight(loads, capacity)
}

// Whether the odds of the type with this index are at most `limit`.
pub spec fn is_no_worse(hour: Hour, capacity: Int, index: Int, limit: Fraction) -> Bool {
  0 <= index < hour.loads.size and is_within(hour.loads, capacity, hour.loads[index].width, limit)
}

// The odds are those of the worst hour. No hour's are higher, and every earlier hour's are lower.
pub spec fn is_outcome_of(
  outcome: Outcome,
  hours: [Hour],
  capacity: Int,
  index: Int,
  target: Fraction,
) -> Bool {
  outcome.worst_hour < hours.size
    and are_odds_of(outcome.worst_odds, hours[outcome.worst_hour].loads, capacity, index)
    and (every at in 0..hours.size { is_no_worse(hours[at], capacity, index, outcome.worst_odds) })
    and (every at in 0..outcome.worst_hour {
      is_better(hours[at], capacity, index, outcome.worst_odds)
    })
    and outcome.hours_missed == hours.count(hour => not is_no_worse(hour, capacity, index, target))
}

pub spec fn is_better(hour: Hour, capacity: Int, index: Int, limit: Fraction) -> Bool {
  0 <= index < hour.loads.size
    and weight_short_of(hour.loads, capacity, hour.loads[index].width) * limit.denominator.value()
      < limit.numerator.value() * total_weight(hour.loads, capacity)
}

pub spec fn is_survey_of(survey: Survey, hours: [Hour], targets: [Target]) -> Bool {
  capacity = survey.capacity
  survey.outcomes.size == targets.size
    and (every i in 0..targets.size {
      if hours.size == 0 {
        survey.outcomes[i].hours_missed == 0
      } else {
        is_outcome_of(survey.outcomes[i], hours, capacity, i, targets[i])
      }
    })
    and survey.hours_missed == hours.count(hour => not is_enough(hour.loads, targets, capacity))
    and survey.first_miss_below
      == hours.find_where(hour => capacity > 0 and not is_enough(hour.loads, targets, capacity - 1))
}

// No miss is hidden: the total and some type's own count both show it.
pub proof fn counts_agree(survey: Survey, hours: [Hour], targets: [Target]) {
  require is_survey_of(survey, hours, targets)
  require every hour in hours { hour.loads.size == targets.size }
  claim (survey.hours_missed == 0)
    == every hour in hours { is_enough(hour.loads, targets, survey.capacity) }
  claim (survey.hours_missed == 0)
    == every i in 0..targets.size { survey.outcomes[i].hours_missed == 0 }

  prove every i in 0..targets.size {
    (survey.outcomes[i].hours_missed == 0)
      == every hour in hours { is_no_worse(hour, survey.capacity, i, targets[i]) }
  }
}

spec fn is_weighing_of(weighed: Weighed, loads: [Load], targets: [Target], capacity: Int) -> Bool {
  weighed.odds.size == targets.size
    and loads.size == targets.size
    and (every i in 0..targets.size { are_odds_of(weighed.odds[i], loads, capacity, i) })
    and weighed.misses_below == (capacity > 0 and not is_enough(loads, targets, capacity - 1))
}

pub fn make(hours: [Hour], targets: [Target], capacity: Size) -> Survey {
  proved require every hour in hours { hour.loads.size == targets.size }
  claim result.capacity == capacity and is_survey_of(result, hours, targets)

  blank = Outcome { worst_odds: Fraction(0, 1), worst_hour: 0, hours_missed: 0 }
  var survey = Survey { capacity, outcomes: List.filled(targets.size, blank) }, done = 0
  while done < hours.size {
    invariant 0 <= done <= hours.size and survey.capacity == capacity
    invariant is_survey_of(survey, hours[..done], targets)

    batch = hours[done..].first_items(batch_size)
    results = parallel.map(batch, hour => weigh(hour.loads, targets, capacity))
    for i, weighed in results {
      invariant survey.capacity == capacity and is_survey_of(survey, hours[..done + i], targets)

      survey.add_hour(hours, done + i, weighed, targets)
    }

    done += batch.size
  }

  survey
}

// The link with one channel fewer comes almost free, if it's weighed on the way. This runs for
// every hour, so it always divides (see `Link.by_division`).
fn weigh(loads: [Load], targets: [Target], capacity: Size) -> Weighed {
  proved require loads.size == targets.size
  claim is_weighing_of(result, loads, targets, capacity)

  var loaded = Link.by_division(loads, max(capacity - 1, 0))
  misses_below = capacity > 0 and not sizing.meets_all(loaded, targets)
  if capacity > 0 { loaded.add_channel() }
  Weighed { odds: loads.map(load => loaded.blocking(load.width)), misses_below }
}

// Counts `hours[at]`, after the ones before it. Only the claims read `hours`.
fn Survey.add_hour(edit self, hours: [Hour], at: Size, weighed: Weighed, targets: [Target]) {
  proved require at < hours.size and is_survey_of(self, hours[..at], targets)
  proved require is_weighing_of(weighed, hours[at].loads, targets, @capacity)
  claim @capacity == old @capacity and is_survey_of(self, hours[..at + 1], targets)

  spec capacity = @capacity
  var is_missed = false
  for i, odds in weighed.odds {
    invariant every k in 0..i {
      is_outcome_of(@outcomes[k], hours[..at + 1], capacity, k, targets[k])
    }

    invariant is_missed == any k in 0..i { not is_no_worse(hours[at], capacity, k, targets[k]) }

    is_met = odds.is_at_most(targets[i])
    spec before = @outcomes[i]
    @outcomes[i].add_hour(at, odds, is_met)
    proof outcome_takes_an_hour(before, @outcomes[i], hours, at, odds, capacity, i, targets[i])
    if not is_met { is_missed = true }
  }

  prove is_missed == not is_enough(hours[at].loads, targets, capacity)
  if is_missed { @hours_missed += 1 }
  if weighed.misses_below and @first_miss_below is none { @first_miss_below = at }
}

fn Outcome.add_hour(edit self, at: Size, odds: Fraction, is_met: Bool) {
  claim is_next_outcome(old self, self, at, odds, is_met)

  if not is_met { @hours_missed += 1 }
  if at == 0 or not odds.is_at_most(@worst_odds) { (@worst_odds, @worst_hour) = (odds, at) }
}
