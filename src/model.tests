// Slow models of the hours and of the odds. The odds don't use the recurrence: they list
// every mix of calls that fits, and weigh it by the product of erlangs^n / n! for each type.
import big { Integer }
import ./fraction { Fraction }
import ./judged_hours { Hour }
import ./sizing { Target }
import ./traffic { Load, Stream }

// Tries every hour, and counts its busy channels second by second. All calls end by `end`.
pub fn find_busiest_start(streams: [Stream], end: Int) -> Int? {
  var busy = List.filled(end + 3600, 0), first = end
  for each_stream in streams {
    for call in each_stream.calls {
      first = min(first, call.start)
      for second in 0..call.duration { busy[call.start + second] += each_stream.width }
    }
  }

  var best: Int? = none, most = 0, total = busy[first..first + 3600].sum()
  for start in first..end {
    if total > most { (best, most) = (start, total) }
    total += busy[start + 3600] - busy[start]
  }

  best
}

// Tries every second as the start of a judged hour. All calls are between 0 and `end`.
pub fn hours_to_judge(streams: [Stream], busiest_start: Int, end: Int) -> List<Hour> {
  in_progress = streams.map(stream => calls_by_second(stream, end + 3600))
  var hours = List<Hour>()
  for start in -3600..end {
    if start % 900 != 0 and start != busiest_start { continue }
    loads = List.filled_by(streams.size, i => Load {
      width: streams[i].width,
      seconds: in_progress[i][max(start, 0)..start + 3600].sum(),
    })

    if loads.any(load => load.seconds > 0) { hours.push(Hour { start, loads }) }
  }

  hours
}

fn calls_by_second(stream: Stream, end: Int) -> List<Int> {
  var counts = List.filled(end, 0)
  for call in stream.calls {
    for second in 0..call.duration { counts[call.start + second] += 1 }
  }

  counts
}

// Returns the weight of the mixes that fit in `room` channels. To keep it whole, it's multiplied by
// 3600^most * most! for each type.
fn weight_of_mixes(loads: [Load], room: Int, most: Int) -> Integer {
  if room < 0 { return Integer.from_int(0) }
  load = loads.first() else return Integer.from_int(1)
  var sum = Integer.from_int(0)
  for count in 0..=room / load.width {
    var term = Integer.from_int(load.seconds).pow(count)
    for unused in count + 1..=most { term = term.mul_int(3600 * unused) }
    sum = sum.add(term.mul(weight_of_mixes(loads[1..], room - count * load.width, most)))
  }

  sum
}

pub fn blocking(loads: [Load], capacity: Int, width: Int) -> Fraction {
  every_mix = weight_of_mixes(loads, capacity, capacity)
  with_room = weight_of_mixes(loads, capacity - width, capacity)
  Fraction { numerator: every_mix.sub(with_room), denominator: every_mix }
}

pub fn meets_all(loads: [Load], targets: [Target], capacity: Int) -> Bool {
  for i, load in loads {
    if not blocking(loads, capacity, load.width).is_at_most(targets[i]) { return false }
  }

  true
}
