// Recognizes a link that's far larger than its traffic needs, without weighing its levels.
//
// Above twice the offered load, the recurrence gives a level at most half the largest weight that
// it's made from. So the weights at least halve with each further width of the widest call.
import big { Integer }
import ./fraction { Fraction }
import ./link { inflow, total_weight, weight, weight_short_of }
import ./sizing { Target, is_enough, is_within }
import ./traffic { Load, seconds_per_hour }

part proofs/headroom

// Returns true only if the link meets every target. If it returns false, the link may still do so.
pub fn is_ample(loads: [Load], targets: [Target], capacity: Int) -> Bool {
  require capacity >= 0, loads.size == targets.size
  claim if result { is_enough(loads, targets, capacity) }

  widest = loads.map(load => load.width).max() else return true
  channel_seconds = loads.sum(load => i128(load.seconds) * load.width)
  var level = 2 * channel_seconds / seconds_per_hour + 1, parts = Integer.from_int(1)
  proof no_level_outweighs_all(loads, capacity, level)
  while level + widest <= capacity {
    // No level from this one up has more than 1 / `parts` of all the weight.
    invariant is_light_from(loads, capacity, level, parts.value())

    odds_at_worst = Fraction { numerator: Integer.from_int(widest), denominator: copy parts }
    if targets.all(target => odds_at_worst.is_at_most(target)) {
      proof light_link_is_enough(loads, targets, capacity, level, odds_at_worst)
      return true
    }

    proof weights_halve(loads, capacity, level, parts, widest)
    level += widest
    parts = parts.mul_int(2)
  }

  false
}
