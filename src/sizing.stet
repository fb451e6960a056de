// Finds the smallest link that meets every type's target.
import ./fraction { Fraction }
import ./link { Link, total_weight, weight_short_of }
import ./traffic { Load }

// The highest chance of being refused that a type accepts. No link with traffic could meet 0.
pub type Target = Fraction where it.numerator.sign() > 0

pub spec fn is_within(loads: [Load], capacity: Int, width: Int, target: Fraction) -> Bool {
  weight_short_of(loads, capacity, width) * target.denominator.value()
    <= target.numerator.value() * total_weight(loads, capacity)
}

pub spec fn is_enough(loads: [Load], targets: [Target], capacity: Int) -> Bool {
  loads.size == targets.size
    and every i in 0..loads.size { is_within(loads, capacity, loads[i].width, targets[i]) }
}

// There's one target for each of the link's loads, in the same order.
pub fn meets_all(candidate: Link, targets: [Target]) -> Bool {
  require targets.size == candidate.loads.size
  claim result == is_enough(candidate.loads, targets, candidate.capacity)

  for i, load in candidate.loads {
    if not candidate.blocking(load.width).is_at_most(targets[i]) { return false }
  }

  true
}

pub fn smallest_link(loads: [Load], targets: [Target]) -> Link {
  require targets.size == loads.size
  claim result.loads == loads
  claim is_enough(loads, targets, result.capacity)
  claim every smaller in 0..result.capacity { not is_enough(loads, targets, smaller) }

  // This can't be a binary search. One more channel may let in another call of one width, and so
  // make the odds worse for a narrower type or a wider one.
  var candidate = Link(loads, 0)
  while not meets_all(candidate, targets) { candidate.add_channel() }
  candidate
}
