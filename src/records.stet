// Reads the two CSV files: the call types, and the calls.
import time
import ./fraction { is_percent, percent_value }
import ./sheet { Row, Sheet, is_sheet, rows_in }
import ./sizing { Target }
import ./traffic { Call, Stream, Time, Width }

part proofs/records

pub data CallType { name: Text, target: Target, target_as_written: Text, stream: Stream }

// Both files are valid, and the types hold just what they say. proofs/records.stet has the details.
pub spec fn are_read_from(types: [CallType], types_text: [u8], calls_text: [u8]) -> Bool {
  is_types_file(types_text)
    and is_calls_file(calls_text, types)
    and are_types_in(types, rows_in(types_text))
    and are_calls_in(types, rows_in(calls_text))
}

// Returns the types in the file's order, with no calls yet.
pub fn read_types(text: Str) -> List<CallType> {
  claim succeeds == is_types_file(text)
  claim if succeeds { are_types_in(result, rows_in(text)) }
  claim if succeeds {
    every call_type in result { call_type.stream.calls.size == 0 }
  }

  var types = List<CallType>()
  var row = sheet.open(text, ["type", "channels", "target"])
  spec rows = rows_in(text)
  while row.next() {
    invariant row.is_ready() and types.size <= rows.size and row.rows_left() == rows[types.size..]
    invariant is_sheet(text, ["type", "channels", "target"]) == row.is_rest_valid()
    invariant are_types_in(types, rows[..types.size]) and are_type_rows(rows[..types.size])
    invariant every call_type in types { call_type.stream.calls.size == 0 }

    prove row.current() == rows[types.size]
    name = row.cell("type")
    if types.any(earlier => earlier.name == name) { fail row.bad_cell("type", "is listed twice") }
    types.push(read_type(row))
  }

  types
}

// Adds each call to its type's stream.
pub fn read_calls(text: Str, edit types: [CallType]) {
  proved require have_distinct_names(types)
  proved require every call_type in types { call_type.stream.calls.size == 0 }
  claim succeeds == is_calls_file(text, old types)
  claim if succeeds {
    differ_only_in_calls(types, old types) and are_calls_in(types, rows_in(text))
  }

  var row = sheet.open(text, ["type", "start", "duration"])
  spec rows = rows_in(text)
  spec var done = 0
  while row.next() {
    invariant row.is_ready() and 0 <= done <= rows.size and row.rows_left() == rows[done..]
    invariant is_sheet(text, ["type", "start", "duration"]) == row.is_rest_valid()
    invariant every earlier in rows[..done] { is_call_row(earlier, old types) }
    invariant differ_only_in_calls(types, old types) and are_calls_in(types, rows[..done])

    prove row.current() == rows[done]
    name = row.cell("type")
    edit call_type = types.first_where(listed => listed.name == name)
      else fail row.bad_cell("type", "isn't one of the call types")
    call_type.stream.calls.push(Call {
      start: read_start(row),
      duration: read_count(row, "duration"),
    })

    spec done += 1
  }
}

fn read_type(row: Sheet) -> CallType {
  claim succeeds == is_type_row(row.current())
  claim if succeeds {
    is_type_in(result, row.current()) and result.stream.calls.size == 0
  }

  name = row.cell("type")
  if name.is_empty() { fail row.bad_cell("type", "is blank") }
  stream = Stream { width: read_width(row) }
  CallType { name, target: read_target(row), target_as_written: row.cell("target"), stream }
}

fn read_width(row: Sheet) -> Width {
  Width.of(read_count(row, "channels")) else fail row.bad_cell("channels", "has to be at least 1")
}

fn read_target(row: Sheet) -> Target {
  claim succeeds == is_target(row.current().cell("target"))
  claim if succeeds {
    (result.numerator.value(), result.denominator.value())
      == percent_value(row.current().cell("target"))
  }

  chance = fraction.parse_percent(row.cell("target"))
    else fail row.bad_cell("target", "isn't a percentage, such as 1% or 0.5%")
  if not chance.is_at_most(fraction.Fraction(1, 1)) { fail row.bad_cell("target", "is above 100%") }

  Target.of(chance) else fail row.bad_cell("target", "can't be met by a link of any size")
}

fn read_start(row: Sheet) -> Time {
  claim succeeds == is_start(row.current().cell("start"))
  claim if succeeds { result == timing_in(row.current()).0 }

  start = time.Timestamp.parse(row.cell("start")) catch _ {
    fail row.bad_cell("start", "isn't a time with a zone, such as 2027-01-04T09:30:00Z")
  }

  (seconds, nanoseconds) = start.to_parts()
  if nanoseconds != 0 or has_fraction(row.cell("start")) {
    fail row.bad_cell("start", "isn't on a whole second")
  }

  seconds
}

// A Timestamp drops the digits after the ninth, so this looks at the text.
fn has_fraction(timestamp: Str) -> Bool {
  claim result == not is_on_whole_second(timestamp)

  after_point = timestamp.cut('.').1 else return false
  after_point.get(after_point.skip(0, "0")) is some(digit) and digit.is_digit()
}

fn read_count(row: Sheet, column: Str) -> Size {
  claim succeeds == is_count(row.current().cell(column), 0)
  claim if succeeds { parsed_int(row.current().cell(column)) == result }

  number = row.cell(column).parse_int() catch e {
    complaint = if e is :too_large { "is too large" } else { "isn't a whole number" }
    fail row.bad_cell(column, complaint)
  }

  if number < 0 { fail row.bad_cell(column, "is negative") }
  Size.of(number) else fail row.bad_cell(column, "is too large")
}
