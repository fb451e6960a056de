// A link's exact odds. The Kaufman-Roberts recurrence weighs each number of busy channels j:
//
//     j * q(j) = the sum, over the call types, of erlangs * width * q(j - width)
//
// Only the weights' ratios matter, so the idle level weighs 3600^capacity * capacity!, which makes
// them all whole numbers. There are two ways to reach those same weights, and both are exact:
//
// - Growing adds a channel at a time. Where the recurrence would divide the new weight by 3600 * j,
//   it multiplies the older ones by that instead.
// - Dividing starts from the idle level's final weight, so that no division leaves a remainder.
import big { Integer }
import ./fraction { Fraction }
import ./rounded_levels { Levels, divide_levels, rounded_inflow, rounded_total, rounded_weight }
import ./traffic { Load, seconds_per_hour }

part proofs/link

// The weight of having `busy` channels in use. `follows_kaufman_roberts` says why it's the right
// one.
pub spec fn weight(loads: [Load], capacity: Int, busy: Int) -> Int {
  decreases capacity

  if busy < 0 or busy > capacity { return 0 }
  if capacity == 0 { return 1 }
  if busy < capacity { return 3600 * capacity * weight(loads, capacity - 1, busy) }
  loads.sum(load => load.seconds * load.width * weight(loads, capacity - 1, busy - load.width))
}

// The weight of all the levels at which fewer than `needed` channels are free.
pub spec fn weight_short_of(loads: [Load], capacity: Int, needed: Int) -> Int {
  if needed <= 0 { return 0 }
  free = needed - 1
  weight_short_of(loads, capacity, free) + weight(loads, capacity, capacity - free)
}

pub spec fn total_weight(loads: [Load], capacity: Int) -> Int {
  weight_short_of(loads, capacity, capacity + 1)
}

pub proof fn follows_kaufman_roberts(loads: [Load], capacity: Int, busy: Int) {
  require 0 <= busy <= capacity
  claim weight(loads, capacity, 0) > 0
  claim 3600 * busy * weight(loads, capacity, busy)
    == loads.sum(load => load.seconds * load.width * weight(loads, capacity, busy - load.width))

  idle_has_weight(loads, capacity)
  scaling_keeps_recurrence(loads, capacity, busy)
}

// Odds are between 0 and 1, a wider call is never better off, and one that can't fit never gets in.
pub proof fn odds_make_sense(loads: [Load], capacity: Int, narrow: Int, wide: Int) {
  require capacity >= 0, narrow <= wide
  claim 0 <= weight_short_of(loads, capacity, narrow) <= weight_short_of(loads, capacity, wide)
  claim weight_short_of(loads, capacity, wide) <= total_weight(loads, capacity)
  claim (weight_short_of(loads, capacity, wide) == total_weight(loads, capacity))
    == (wide > capacity)

  idle_has_weight(loads, capacity)
  shortage_grows(loads, capacity, narrow, wide)
  shortage_grows(loads, capacity, wide, capacity)
}

pub type Link {
  pub readonly loads: List<Load>,
  pub readonly capacity: Size,
  // The weights of having 0, 1, 2... channels free, for as long as some type would be blocked.
  by_free: List<Integer>,
  // The weight of all the levels, including those that have left `by_free`.
  total: Integer,
}
  claim @by_free.size <= @capacity + 1
  claim every load in @loads { @by_free.size >= min(load.width, @capacity + 1) }
  claim every free in 0..@by_free.size {
    @by_free[free].value() == weight(@loads, @capacity, @capacity - free)
  }
  claim @total.value() == total_weight(@loads, @capacity)

pub fn Link.new(loads: [Load], capacity: Size) -> Link {
  claim result.loads == loads and result.capacity == capacity

  // Each step of growing scales a weight for every channel of the widest call. By measurement on
  // large links, dividing is quicker once there are about 16 of those, plus one for each type.
  if loads.any(load => load.width > 16 + loads.size) {
    Link.by_division(loads, capacity)
  } else {
    Link.by_growing(loads, capacity)
  }
}

fn Link.by_growing(loads: [Load], capacity: Size) -> Link {
  claim result.loads == loads and result.capacity == capacity

  one = Integer.from_int(1)
  var link = Link { loads, capacity: 0, by_free: [one], total: one }
  while link.capacity < capacity { link.add_channel() }
  link
}

// Code that weighs many hours calls this in place of `new`, whose choice is tuned for one large
// link. Over many hours, small links take time too, and there dividing pays off at narrower widths.
// By measurement, `new` makes --every-hour take up to 1.5 times as long if the widest calls have 12
// to 18 channels, though it's quicker if they're all much narrower.
pub fn Link.by_division(loads: [Load], capacity: Size) -> Link {
  claim result.loads == loads and result.capacity == capacity

  proof nothing_is_rounded(loads, capacity, capacity)
  Levels { by_free, total } =
    take divide_levels(loads, capacity, idle_weight(proof_only(loads), capacity))
  Link { loads, capacity, by_free, total }
}

fn idle_weight(loads: ProofOnly<List<Load>>, capacity: Size) -> Integer {
  claim result.value() == weight(loads, capacity, 0)

  var product = Integer.from_int(1)
  for done in 0..capacity { product = product.mul_int(seconds_per_hour * (done + 1)) }
  product
}

pub fn Link.add_channel(edit self) {
  claim @loads == old @loads and @capacity == old @capacity + 1

  proof shortage_after_growth(@loads, @capacity, @capacity + 1)
  full = @next_weight()
  scale = seconds_per_hour * (@capacity + 1)
  if @loads.all(load => load.width <= @by_free.size) { _ = @by_free.pop() }
  for edit older in @by_free { older = older.mul_int(scale) }
  @total = @total.mul_int(scale).add(full)
  @by_free.insert(0, full)
  @capacity += 1
}

// Returns the weight that a full link will have, once it has one more channel.
fn Link.next_weight(self) -> Integer {
  claim result.value() == weight(@loads, @capacity + 1, @capacity + 1)

  var sum = Integer.from_int(0)
  for done, load in @loads {
    invariant sum.value() == inflow(@loads[..done], @loads, @capacity, @capacity + 1)

    if load.width > @capacity + 1 { continue }
    sum = sum.add(@by_free[load.width - 1].mul_int(load.seconds).mul_int(load.width))
  }

  sum
}

// Returns the chance that a call of this width finds too few channels free.
pub fn Link.blocking(self, width: Int) -> Fraction {
  require @loads.any(load => load.width == width)
  claim result.numerator.value() == weight_short_of(@loads, @capacity, width)
  claim result.denominator.value() == total_weight(@loads, @capacity)

  var blocked = Integer.from_int(0)
  for level in @by_free.first_items(width) { blocked = blocked.add(level) }

  proof too_wide_is_always_short(@loads, @capacity, width)
  Fraction { numerator: blocked, denominator: @total }
}
