// Judges one link in many hours.
import parallel
import ./fraction { Fraction }
import ./judged_hours { Hour }
import ./link { Link }
import ./sizing { Target }

// How many hours are weighed at once. It's enough to keep the cores busy, in little memory.
const batch_size = 64

// How one call type fares. `worst_hour` is the index of the earliest hour with its highest odds.
pub data Outcome { worst_odds: Fraction, worst_hour: Size, hours_missed: Size }

// There's one outcome for each call type. An hour is missed once, however many types miss in it.
pub data Survey { capacity: Size, hours_missed: Size, outcomes: List<Outcome> }

pub fn make(hours: [Hour], targets: [Target], capacity: Size) -> Survey {
  blank = Outcome { worst_odds: Fraction(0, 1), worst_hour: 0, hours_missed: 0 }
  var survey = Survey { capacity, hours_missed: 0, outcomes: List.filled(targets.size, blank) }
  var done = 0
  while done < hours.size {
    batch = hours[done..].first_items(batch_size)
    links = parallel.map(batch, hour => Link.by_division(hour.loads, capacity))
    for i, loaded in links { survey.add_hour(done + i, loaded, targets) }
    done += batch.size
  }

  survey
}

fn Survey.add_hour(edit self, at: Size, loaded: Link, targets: [Target]) {
  var is_missed = false
  for i, edit outcome in @outcomes {
    odds = loaded.blocking(loaded.loads[i].width)
    is_met = odds.is_at_most(targets[i])
    outcome.add_hour(at, odds, is_met)
    if not is_met { is_missed = true }
  }

  if is_missed { @hours_missed += 1 }
}

fn Outcome.add_hour(edit self, at: Size, take odds: Fraction, is_met: Bool) {
  if not is_met { @hours_missed += 1 }
  if at == 0 or not odds.is_at_most(@worst_odds) { (@worst_odds, @worst_hour) = (odds, at) }
}
