// Where a reader has got to, in terms of the text's rows.
part of sheet

spec fn as_bytes(cells: [Text]) -> List<List<u8>> { cells.map(cell => cell.bytes) }

// The reader is as `csv.reader` made it, and hasn't failed.
spec fn is_plain(reader: csv.Reader) -> Bool {
  reader.separator_byte() == ','
    and not reader.is_exact()
    and not reader.has_failed()
    and reader.names.size == 0
    and reader.max_cells == no_limit
}

spec fn lines_left(reader: csv.Reader) -> List<List<List<u8>>> {
  csv.table_of(reader.remaining(), ',')
}

spec fn is_valid_from(reader: csv.Reader) -> Bool {
  csv.is_table(reader.remaining(), ',', no_limit)
}

pub spec fn Sheet.is_ready(self) -> Bool { is_plain(@reader) }

pub spec fn Sheet.current(self) -> Row {
  Row { names: as_bytes(@names), cells: as_bytes(@reader.row) }
}

pub spec fn Sheet.rows_left(self) -> List<Row> {
  lines_left(@reader).map(cells => Row { names: as_bytes(@names), cells })
}

pub spec fn Sheet.is_rest_valid(self) -> Bool {
  is_valid_from(@reader) and every row in @rows_left() { row.cells.size == row.names.size }
}
