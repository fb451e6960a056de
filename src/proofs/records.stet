// Which files are valid, and what they mean.
part of records

pub spec fn is_types_file(text: [u8]) -> Bool {
  is_sheet(text, ["type", "channels", "target"]) and are_type_rows(rows_in(text))
}

// Each row is valid, and no name is listed twice.
spec fn are_type_rows(rows: [Row]) -> Bool {
  every i in 0..rows.size {
    is_type_row(rows[i]) and every j in 0..i { rows[j].cell("type") != rows[i].cell("type") }
  }
}

spec fn is_type_row(row: Row) -> Bool {
  row.cell("type") != "" and is_count(row.cell("channels"), 1) and is_target(row.cell("target"))
}

spec fn is_count(text: [u8], least: Int) -> Bool {
  parsed_int(text) is some(count) and least <= count <= 1 << 56
}

// A percentage that's above 0% and at most 100%.
spec fn is_target(text: [u8]) -> Bool {
  (numerator, denominator) = percent_value(text)
  is_percent(text) and 0 < numerator <= denominator
}

// There's one type for each row, in order.
pub spec fn are_types_in(types: [CallType], rows: [Row]) -> Bool {
  types.size == rows.size and every i in 0..rows.size { is_type_in(types[i], rows[i]) }
}

spec fn is_type_in(call_type: CallType, row: Row) -> Bool {
  call_type.name == row.cell("type")
    and parsed_int(row.cell("channels")) == call_type.stream.width
    and call_type.target_as_written == row.cell("target")
    and (call_type.target.numerator.value(), call_type.target.denominator.value())
      == percent_value(row.cell("target"))
}

pub spec fn have_distinct_names(types: [CallType]) -> Bool {
  every i in 0..types.size {
    every j in 0..i { types[j].name != types[i].name }
  }
}

pub spec fn is_calls_file(text: [u8], types: [CallType]) -> Bool {
  is_sheet(text, ["type", "start", "duration"])
    and every row in rows_in(text) { is_call_row(row, types) }
}

spec fn is_call_row(row: Row, types: [CallType]) -> Bool {
  (any call_type in types { call_type.name == row.cell("type") })
    and is_start(row.cell("start"))
    and is_count(row.cell("duration"), 0)
}

spec fn is_start(text: [u8]) -> Bool {
  time.is_valid_timestamp(text)
    and time.parsed_timestamp(text) is some((_, 0, _))
    and is_on_whole_second(text)
}

// The digits that follow the point are all zeros, however many there are.
spec fn is_on_whole_second(timestamp: [u8]) -> Bool {
  after_point = timestamp.cut('.').1 else return true
  every i in 0..after_point.size {
    if (every j in 0..=i { '0' <= after_point[j] <= '9' }) { after_point[i] == '0' }
  }
}

// A valid row's start and duration.
spec fn timing_in(row: Row) -> (Int, Int) {
  (start, _, _) = time.parsed_timestamp(row.cell("start")) else (0, 0, 0)
  (start, parsed_int(row.cell("duration")) else 0)
}

// Each type has one call for each row that names it, and no others.
pub spec fn are_calls_in(types: [CallType], rows: [Row]) -> Bool {
  every call_type in types {
    call_type.stream.calls.map(call => timing_of(call))
      == rows.filter(row => row.cell("type") == call_type.name).map(row => timing_in(row))
  }
}

spec fn timing_of(call: Call) -> (Int, Int) { (call.start, call.duration) }

pub spec fn differ_only_in_calls(types: [CallType], before: [CallType]) -> Bool {
  types.size == before.size and every i in 0..types.size {
    types[i].name == before[i].name
      and types[i].target == before[i].target
      and types[i].target_as_written == before[i].target_as_written
      and types[i].stream.width == before[i].stream.width
  }
}
