// Judges one link in many hours.
import parallel
import ./fraction { Fraction }
import ./judged_hours { Hour }
import ./link { Link }
import ./sizing { Target }
import ./traffic { Load }

// How many hours are weighed at once. It's enough to keep the cores busy, in little memory.
const batch_size = 64

// How one call type fares. `worst_hour` is the index of the earliest hour with its highest odds.
pub data Outcome { worst_odds: Fraction, worst_hour: Size, hours_missed: Size }

pub data Survey {
  capacity: Size,
  // There's one for each call type, in the same order.
  outcomes: List<Outcome>,
  // An hour counts once, however many types miss in it.
  hours_missed: Size = 0,
  // The index of the first hour in which a link with one channel fewer misses a target.
  first_miss_below: Size? = none,
}

// Each type's odds in one hour, and whether a link with one channel fewer misses a target in it.
data Weighed { odds: List<Fraction>, misses_below: Bool }

pub fn make(hours: [Hour], targets: [Target], capacity: Size) -> Survey {
  blank = Outcome { worst_odds: Fraction(0, 1), worst_hour: 0, hours_missed: 0 }
  var survey = Survey { capacity, outcomes: List.filled(targets.size, blank) }, done = 0
  while done < hours.size {
    batch = hours[done..].first_items(batch_size)
    results = parallel.map(batch, hour => weigh(hour.loads, targets, capacity))
    for i, weighed in results { survey.add_hour(done + i, weighed, targets) }
    done += batch.size
  }

  survey
}

// The link with one channel fewer comes almost free, if it's weighed on the way.
fn weigh(loads: [Load], targets: [Target], capacity: Size) -> Weighed {
  var loaded = Link.by_division(loads, max(capacity - 1, 0))
  misses_below = capacity > 0 and not sizing.meets_all(loaded, targets)
  if capacity > 0 { loaded.add_channel() }
  Weighed { odds: loads.map(load => loaded.blocking(load.width)), misses_below }
}

fn Survey.add_hour(edit self, at: Size, weighed: Weighed, targets: [Target]) {
  var is_missed = false
  for i, edit outcome in @outcomes {
    is_met = weighed.odds[i].is_at_most(targets[i])
    outcome.add_hour(at, weighed.odds[i], is_met)
    if not is_met { is_missed = true }
  }

  if is_missed { @hours_missed += 1 }
  if weighed.misses_below and @first_miss_below is none { @first_miss_below = at }
}

fn Outcome.add_hour(edit self, at: Size, odds: Fraction, is_met: Bool) {
  if not is_met { @hours_missed += 1 }
  if at == 0 or not odds.is_at_most(@worst_odds) { (@worst_odds, @worst_hour) = (odds, at) }
}
