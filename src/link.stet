// The Kaufman-Roberts recurrence, which weighs each number of busy channels j:
//
//     j * q(j) = the sum, over the call types, of erlangs * width * q(j - width)
//
// Only the weights' ratios matter. So where the recurrence would divide a new weight by 3600 * j,
// the older ones are multiplied by that instead, and they all stay whole numbers.
import big { Integer }
import ./fraction { Fraction }
import ./traffic { Load, hour }

pub type Link {
  pub readonly loads: List<Load>,
  pub readonly capacity: Size,
  // The weights of having 0, 1, 2... channels free, for as long as some type would be blocked.
  by_free: List<Integer>,
  // The weight of all the levels, including those that have left `by_free`.
  total: Integer,
}

pub fn Link.new(loads: [Load], capacity: Size) -> Link {
  one = Integer.from_int(1)
  var link = Link { loads, capacity: 0, by_free: [one], total: one }
  while link.capacity < capacity { link.add_channel() }
  link
}

pub fn Link.add_channel(edit self) {
  full = @next_weight()
  scale = hour * (@capacity + 1)
  if @loads.all(load => load.width <= @by_free.size) { _ = @by_free.pop() }
  for edit older in @by_free { older = older.mul_int(scale) }
  @total = @total.mul_int(scale).add(full)
  @by_free.insert(0, full)
  @capacity += 1
}

// Returns the weight that a full link will have, once it has one more channel.
fn Link.next_weight(self) -> Integer {
  var sum = Integer.from_int(0)
  for load in @loads {
    if load.width > @capacity + 1 { continue }
    sum = sum.add(@by_free[load.width - 1].mul_int(load.seconds).mul_int(load.width))
  }

  sum
}

// Returns the chance that a call of this width finds too few channels free.
pub fn Link.blocking(self, width: Int) -> Fraction {
  require @loads.any(load => load.width == width)

  var blocked = Integer.from_int(0)
  for level in @by_free.first_items(width) { blocked = blocked.add(level) }
  Fraction { numerator: blocked, denominator: @total }
}
