// Sizes the link for every judged hour at once, and judges the one that the user asked about.
import ./judged_hours { Hour }
import ./link { Link }
import ./sizing { Target, meets_all }
import ./survey { Survey }

pub data Period { hours: List<Hour>, smallest: Survey, asked: Survey? }

// `busiest` is the smallest link for the busiest of the hours.
pub fn make(hours: [Hour], targets: [Target], busiest: Link, capacity: Size?) -> Period {
  asked = capacity.map(size => survey.make(hours, targets, size))
  Period { hours, smallest: smallest_link(hours, targets, busiest, asked), asked }
}

// One more channel can break an hour that was served, so the largest of the hours' own smallest
// links may not do. But trying every capacity in every hour is slow. So only a few hard hours are
// tried at each capacity, and the rest are surveyed when those are all served. An `earlier` survey
// only saves time, by showing which hours are hard.
fn smallest_link(hours: [Hour], targets: [Target], busiest: Link, earlier: Survey?) -> Survey {
  var hard: List<Link> = [busiest], capacity = busiest.capacity
  if earlier is some(found) { add_worst_hours(edit hard, capacity, hours, found) }
  loop {
    if hard.all(loaded => meets_all(loaded, targets)) {
      found = survey.make(hours, targets, capacity)
      if found.hours_missed == 0 { return found }
      add_worst_hours(edit hard, capacity, hours, found)
    }

    for edit loaded in hard { loaded.add_channel() }
    capacity += 1
  }
}

fn add_worst_hours(edit hard: List<Link>, capacity: Size, hours: [Hour], found: Survey) {
  for outcome in found.outcomes {
    loads = hours[outcome.worst_hour].loads
    if not hard.any(loaded => loaded.loads == loads) {
      hard.push(Link.by_division(loads, capacity))
    }
  }
}
