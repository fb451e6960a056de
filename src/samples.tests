// Makes the inputs that several modules' tests share, from plain or generated numbers.
import ./fraction { Fraction }
import ./judged_hours { Hour }
import ./sizing { Target }
import ./traffic { Call, Load, Stream }

pub fn percent(n: Int) -> Target { Fraction(n, 100) }

// Makes up to three loads, each at most 6 channels wide and under 3 erlangs.
pub fn small_loads(drawn: [(u8, u16)]) -> List<Load> {
  drawn.first_items(3)
    .map(((width, seconds)) => Load { width: 1 + width % 6, seconds: seconds % 10_800 })
}

// Makes an hour from each row, which has the seconds for each width.
pub fn hours_of(widths: [Int], rows: [List<Int>]) -> List<Hour> {
  List.filled_by(rows.size, at => Hour {
    start: 900 * at,
    loads: List.filled_by(widths.size, i => Load { width: widths[i], seconds: rows[at][i] }),
  })
}

// Makes hours and targets for two types, each at most 6 channels wide and under 2 erlangs.
pub fn small_hours(types: [(u8, u8); 2], seconds: [[u16; 2]]) -> (List<Hour>, List<Target>) {
  widths = types.map(((width, _)) => 1 + Int(width) % 6)
  hours = hours_of(widths, seconds.map(row => row.map(drawn => Int(drawn) % 7200)))
  (hours, types.map(((_, limit)) => percent(1 + limit % 100)))
}

// A call, and which of three types it has.
pub data TypedCall { kind: Int, call: Call }

// On a coarse grid, ties and calls that touch an hour's edge are common.
pub fn calls_of(
  drawn: [(u8, u16, u16)],
  is_coarse: Bool,
  start_below: Int,
  duration_below: Int,
) -> List<TypedCall> {
  grid = if is_coarse { 900 } else { 1 }
  drawn.map(((kind, start, duration)) => TypedCall {
    kind: kind % 3,
    call: Call {
      start: Int(start) * grid % start_below,
      duration: Int(duration) * grid % duration_below,
    },
  })
}

pub fn streams_of(widths: [Int], calls: [TypedCall]) -> List<Stream> {
  var streams = widths.map(width => Stream { width })
  for typed in calls { streams[typed.kind].calls.push(typed.call) }
  streams
}
