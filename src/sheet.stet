// Reads a CSV file a row at a time, and finds its cells by the names in its header.
//
// `csv.named_reader` won't do, since it refuses a repeated name even in the columns that we ignore.
import csv
import system { no_limit }

part proofs/sheet

pub data BadRecord { line: Int, reason: Text }

// A row, with the names of the file's columns.
pub spec data Row { names: List<List<u8>>, cells: List<List<u8>> }

pub spec fn Row.cell(self, column: [u8]) -> [u8] {
  position = @names.find_where(name => name == column) else return []
  (@cells.get(position) else []).trim()
}

// The header's names, without case or surrounding spaces.
pub spec fn names_in(text: [u8]) -> List<List<u8>> {
  header = csv.table_of(csv.without_bom(text, true), ',').first() else return []
  header.map(name => name.trim().lower_ascii())
}

// All the rows below the header.
pub spec fn rows_in(text: [u8]) -> List<Row> {
  lines = csv.table_of(csv.without_bom(text, true), ',')
  lines[min(1, lines.size)..].map(cells => Row { names: names_in(text), cells })
}

// The text is valid CSV, its header names each column once, and its rows are as long as the header.
pub spec fn is_sheet(text: [u8], columns: [Str]) -> Bool {
  csv.is_table(csv.without_bom(text, true), ',', no_limit)
    and (every column in columns { names_in(text).count(name => name == column) == 1 })
    and every row in rows_in(text) { row.cells.size == row.names.size }
}

pub type Sheet { reader: csv.Reader, names: List<Text> }

// Reads the header, which has to name each of `columns` exactly once.
pub fn open(text: Str, columns: [Str]) -> Sheet {
  claim is_sheet(text, columns) == (succeeds and result.is_rest_valid())
  claim if succeeds { result.is_ready() and result.rows_left() == rows_in(text) }

  var reader = csv.reader(text, ','), names = List<Text>()
  if next_row(edit reader) { names = reader.row.map(name => name.trim().lower_ascii()) }
  prove as_bytes(names) == names_in(text)
  for column in columns {
    count = names.count(name => name == column)
    if count != 1 {
      how_many = if count == 0 { "no" } else { "more than one" }
      fail BadRecord {
        line: reader.line,
        reason: "the header has {how_many} column named {column}",
      }
    }
  }

  Sheet { reader, names }
}

// Moves to the next row, or returns false if there are no more.
pub fn Sheet.next(edit self) -> Bool {
  proved require @is_ready()
  claim (old self).is_rest_valid() == (succeeds and @is_rest_valid())
  claim if succeeds { @is_ready() }
  claim if succeeds and result { (old self).rows_left() == [@current()] + @rows_left() }
  claim if succeeds and not result { (old self).rows_left().size == 0 and @is_rest_valid() }

  if not next_row(edit @reader) { return false }
  if @reader.row.size != @names.size {
    fail BadRecord {
      line: @reader.line,
      reason: "a row has a different number of cells than the header",
    }
  }

  true
}

pub fn Sheet.cell(self, column: Str) -> Str {
  claim result == @current().cell(column)

  position = @names.find_where(name => name == column) else panic("open checked the header")
  @reader.row[position].trim()
}

pub fn Sheet.bad_cell(self, column: Str, complaint: Str) -> BadRecord {
  BadRecord { line: @reader.line, reason: "{column} \"{@cell(column)}\" {complaint}" }
}

fn next_row(edit reader: csv.Reader) -> Bool {
  proved require is_plain(reader)
  claim is_valid_from(old reader) == (succeeds and is_valid_from(reader))
  claim if succeeds { is_plain(reader) }
  claim if succeeds and result {
    lines_left(old reader) == [as_bytes(reader.row)] + lines_left(reader)
  }

  claim if succeeds and not result {
    lines_left(old reader).size == 0 and lines_left(reader).size == 0 and is_valid_from(reader)
  }

  reader.next() catch e {
    fail BadRecord { line: e.line, reason: "{e.kind.message()}" }
  }
}
