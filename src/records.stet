// Reads the two CSV files: the call types, and the calls.
import csv
import time
import ./fraction
import ./sizing { Target }
import ./traffic { Call, Stream, Time, Width }

pub data CallType { name: Text, target: Target, target_as_written: Text, stream: Stream }

pub data BadRecord { line: Int, reason: Text }

// Returns the types in the file's order, with no calls yet.
pub fn read_types(text: Str) -> List<CallType> {
  var types = List<CallType>()
  each_row(text, ["type", "channels", "target"], row => {
    name = cell(row, "type")
    if name.is_empty() { fail bad_cell(row, "type", "is blank") }
    if types.any(earlier => earlier.name == name) { fail bad_cell(row, "type", "is listed twice") }
    stream = Stream { width: read_width(row) }
    types.push(CallType {
      name,
      target: read_target(row),
      target_as_written: cell(row, "target"),
      stream,
    })
  })

  types
}

// Adds each call to its type's stream.
pub fn read_calls(text: Str, edit types: [CallType]) {
  each_row(text, ["type", "start", "duration"], row => {
    name = cell(row, "type")
    edit call_type = types.first_where(listed => listed.name == name)
      else fail bad_cell(row, "type", "isn't one of the call types")
    call_type.stream.calls.push(Call {
      start: read_start(row),
      duration: read_count(row, "duration"),
    })
  })
}

fn read_width(row: csv.Reader) -> Width {
  Width.of(read_count(row, "channels")) else fail bad_cell(row, "channels", "has to be at least 1")
}

fn read_target(row: csv.Reader) -> Target {
  chance = fraction.parse_percent(cell(row, "target"))
    else fail bad_cell(row, "target", "isn't a percentage, such as 1% or 0.5%")
  if not chance.is_at_most(fraction.Fraction(1, 1)) {
    fail bad_cell(row, "target", "is above 100%")
  }

  Target.of(chance) else fail bad_cell(row, "target", "can't be met by a link of any size")
}

fn read_start(row: csv.Reader) -> Time {
  start = time.Timestamp.parse(cell(row, "start")) catch _ {
    fail bad_cell(row, "start", "isn't a time with a zone, such as 2027-01-04T09:30:00Z")
  }

  (seconds, nanoseconds) = start.to_parts()
  if nanoseconds != 0 or has_fraction(cell(row, "start")) {
    fail bad_cell(row, "start", "isn't on a whole second")
  }

  seconds
}

// A Timestamp drops the digits after the ninth, so this looks at the text.
fn has_fraction(timestamp: Str) -> Bool {
  after_point = timestamp.cut('.').1 else return false
  after_point.get(after_point.skip(0, "0")) is some(digit) and digit.is_digit()
}

fn read_count(row: csv.Reader, column: Str) -> Size {
  number = cell(row, column).parse_int() catch e {
    fail bad_cell(
      row,
      column,
      if e is :too_large { "is too large" } else { "isn't a whole number" },
    )
  }

  if number < 0 { fail bad_cell(row, column, "is negative") }
  Size.of(number) else fail bad_cell(row, column, "is too large")
}

fn each_row(text: Str, columns: [Str], handle: fn(csv.Reader) fails BadRecord) fails BadRecord {
  {
    var rows = csv.named_reader(text, ',')
    rows.rename_columns(name => name.trim().lower_ascii())
    for column in columns {
      if not rows.names.has(column) {
        fail BadRecord { line: rows.line, reason: "the header has no column named {column}" }
      }
    }

    while rows.next() { handle(rows) }
  } catch csv.ParseError(e) {
    fail BadRecord { line: e.line, reason: "{e.kind.message()}" }
  }
}

fn cell(row: csv.Reader, column: Str) -> Str {
  (row.get(column) else panic("each_row checked the header")).trim()
}

fn bad_cell(row: csv.Reader, column: Str, complaint: Str) -> BadRecord {
  BadRecord { line: row.line, reason: "{column} \"{cell(row, column)}\" {complaint}" }
}
