// Sizes the link for every judged hour at once, and judges the one that the user asked about.
import parallel
import ./judged_hours { Hour }
import ./link { Link }
import ./sizing { Target, meets_all }
import ./survey { Survey }

pub data Period {
  hours: List<Hour>,
  smallest: Survey,
  asked: Survey?,
  // The index of the first hour that one channel fewer would miss, unless there are 0 channels.
  first_miss: Int?,
}

// `busiest` is the smallest link for the busiest of the hours.
pub fn make(hours: [Hour], targets: [Target], busiest: Link, capacity: Size?) -> Period {
  smallest = smallest_link(hours, targets, busiest)
  Period {
    hours,
    smallest,
    asked: capacity.map(size => survey.make(hours, targets, size)),
    first_miss: if smallest.capacity > 0 {
      first_miss(hours, targets, smallest.capacity - 1)
    } else {
      none
    },
  }
}

// One more channel can break an hour that was served, so the largest of the hours' own smallest
// links may not do. But trying every capacity in every hour is slow. So only a few hard hours are
// tried at each capacity, and the rest are surveyed when those are all served.
fn smallest_link(hours: [Hour], targets: [Target], busiest: Link) -> Survey {
  var hard: List<Link> = [busiest], capacity = busiest.capacity
  loop {
    if hard.all(loaded => meets_all(loaded, targets)) {
      found = survey.make(hours, targets, capacity)
      if found.hours_missed == 0 { return found }
      add_worst_hours(edit hard, hours, found)
    }

    for edit loaded in hard { loaded.add_channel() }
    capacity += 1
  }
}

// Adds the worst hour of each type that misses its target.
fn add_worst_hours(edit hard: List<Link>, hours: [Hour], found: Survey) {
  for outcome in found.outcomes {
    loads = hours[outcome.worst_hour].loads
    if outcome.hours_missed > 0 and not hard.any(loaded => loaded.loads == loads) {
      hard.push(Link(loads, found.capacity))
    }
  }
}

fn first_miss(hours: [Hour], targets: [Target], capacity: Size) -> Int? {
  parallel.find_where(hours, hour => not meets_all(Link.by_division(hour.loads, capacity), targets))
}
