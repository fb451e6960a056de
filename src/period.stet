// Sizes the link and the order for every judged hour at once, and judges the link that the user
// asked about.
import ./judged_hours { Hour }
import ./link { Link }
import ./order { Order, TrunkSize, is_order_for }
import ./sizing { Target, meets_all }
import ./survey { Survey, is_survey_of, no_smaller_link_serves, serves_every_hour }

pub data Period { hours: List<Hour>, smallest: Survey, asked: Survey?, order: Order? }

pub spec fn is_period_for(
  period: Period,
  targets: [Target],
  capacity: Size?,
  trunk_size: TrunkSize?,
) -> Bool {
  serves_every_hour(period.hours, targets, period.smallest.capacity)
    and no_smaller_link_serves(period.hours, targets, period.smallest.capacity)
    and is_survey_of(period.smallest, period.hours, targets)
    and is_order_for(period.order, period.hours, targets, trunk_size)
    and if period.asked is some(asked) {
      capacity == asked.capacity and is_survey_of(asked, period.hours, targets)
    } else {
      capacity is none
    }
}

// Each link has this capacity, and the loads of one of the hours.
spec fn are_links_of(links: [Link], hours: [Hour], capacity: Int) -> Bool {
  every loaded in links {
    loaded.capacity == capacity and any hour in hours { hour.loads == loaded.loads }
  }
}

// `busiest_link` is the smallest link for the busiest of the hours.
pub fn make(
  hours: [Hour],
  targets: [Target],
  busiest_link: Link,
  capacity: Size?,
  trunk_size: TrunkSize?,
) -> Period {
  proved require every hour in hours { hour.loads.size == targets.size }
  proved require any hour in hours { hour.loads == busiest_link.loads }
  proved require no_smaller_link_serves(hours, targets, busiest_link.capacity)
  claim result.hours == hours and is_period_for(result, targets, capacity, trunk_size)

  asked = capacity.map(size => survey.make(hours, targets, size))
  smallest = survey_smallest_link(hours, targets, busiest_link, asked)
  ordered = trunk_size.map(size => order.make(hours, targets, smallest.capacity, size))
  Period { hours, smallest, asked, order: ordered }
}

// One more channel can break an hour that was served, so the largest of the hours' own smallest
// links may not do. But trying every capacity in every hour is slow. So only a few hard hours are
// tried at each capacity, and the rest are surveyed when those are all served. An `earlier` survey
// only saves time, by showing which hours are hard.
fn survey_smallest_link(
  hours: [Hour],
  targets: [Target],
  busiest_link: Link,
  earlier: Survey?,
) -> Survey {
  proved require every hour in hours { hour.loads.size == targets.size }
  proved require any hour in hours { hour.loads == busiest_link.loads }
  proved require no_smaller_link_serves(hours, targets, busiest_link.capacity)
  claim is_survey_of(result, hours, targets)
  claim serves_every_hour(hours, targets, result.capacity)
  claim no_smaller_link_serves(hours, targets, result.capacity)

  var hard: List<Link> = [busiest_link], capacity = busiest_link.capacity
  if earlier is some(found) { add_worst_hours(edit hard, capacity, hours, found) }
  loop {
    // A capacity is only passed over when some hour has missed a target on it.
    invariant no_smaller_link_serves(hours, targets, capacity)
    invariant are_links_of(hard, hours, capacity)

    if hard.all(loaded => meets_all(loaded, targets)) {
      found = survey.make(hours, targets, capacity)
      if found.hours_missed == 0 { return found }
      add_worst_hours(edit hard, capacity, hours, found)
    }

    for edit loaded in hard { loaded.add_channel() }
    capacity += 1
  }
}

// This may add an hour for every type, so it divides, as the survey did (see `Link.by_division`).
fn add_worst_hours(edit hard: List<Link>, capacity: Size, hours: [Hour], found: Survey) {
  claim if are_links_of(old hard, hours, capacity) { are_links_of(hard, hours, capacity) }

  for outcome in found.outcomes {
    loads = hours[outcome.worst_hour].loads
    if not hard.any(loaded => loaded.loads == loads) {
      hard.push(Link.by_division(loads, capacity))
    }
  }
}
