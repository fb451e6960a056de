// Which files are valid, and what they mean.
part of records

pub spec fn is_types_file(text: [u8]) -> Bool {
  is_sheet(text, ["type", "channels", "target"]) and are_type_rows(rows_in(text))
}

// Each row is valid, and no name is listed twice.
spec fn are_type_rows(rows: [Row]) -> Bool {
  every i in 0..rows.size {
    is_type_row(rows[i]) and every j in 0..i { rows[j].cell("type") != rows[i].cell("type") }
  }
}

spec fn is_type_row(row: Row) -> Bool {
  row.cell("type") != "" and is_count(row.cell("channels"), 1) and is_target(row.cell("target"))
}

spec fn is_count(text: [u8], least: Int) -> Bool {
  parsed_int(text) is some(count) and least <= count <= 1 << 56
}

// A percentage that's above 0% and at most 100%.
spec fn is_target(text: [u8]) -> Bool {
  (numerator, denominator) = percent_value(text)
  is_percent(text) and 0 < numerator <= denominator
}

// There's one type for each row, in order.
pub spec fn are_types_in(types: [CallType], rows: [Row]) -> Bool {
  types.size == rows.size and every i in 0..rows.size { is_type_in(types[i], rows[i]) }
}

spec fn is_type_in(call_type: CallType, row: Row) -> Bool {
  call_type.name == row.cell("type")
    and parsed_int(row.cell("channels")) == call_type.stream.width
    and call_type.target_as_written == row.cell("target")
    and (call_type.target.numerator.value(), call_type.target.denominator.value())
      == percent_value(row.cell("target"))
}
