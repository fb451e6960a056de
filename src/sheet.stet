// Reads a CSV file a row at a time, and finds its cells by the names in its header.
//
// `csv.named_reader` won't do, since it refuses a repeated name even in the columns that we ignore.
import csv

pub data BadRecord { line: Int, reason: Text }

pub type Sheet { reader: csv.Reader, names: List<Text> }

// Reads the header, which has to name each of `columns` exactly once.
pub fn open(text: Str, columns: [Str]) -> Sheet {
  var reader = csv.reader(text, ','), names = List<Text>()
  if next_row(edit reader) { names = reader.row.map(name => name.trim().lower_ascii()) }
  for column in columns {
    count = names.count(name => name == column)
    if count != 1 {
      how_many = if count == 0 { "no" } else { "more than one" }
      fail BadRecord {
        line: reader.line,
        reason: "the header has {how_many} column named {column}",
      }
    }
  }

  Sheet { reader, names }
}

// Moves to the next row, or returns false if there are no more.
pub fn Sheet.next(edit self) -> Bool {
  if not next_row(edit @reader) { return false }
  if @reader.row.size != @names.size {
    fail BadRecord {
      line: @reader.line,
      reason: "a row has a different number of cells than the header",
    }
  }

  true
}

pub fn Sheet.cell(self, column: Str) -> Str {
  position = @names.find_where(name => name == column) else panic("open checked the header")
  @reader.row[position].trim()
}

pub fn Sheet.bad_cell(self, column: Str, complaint: Str) -> BadRecord {
  BadRecord { line: @reader.line, reason: "{column} \"{@cell(column)}\" {complaint}" }
}

fn next_row(edit reader: csv.Reader) -> Bool {
  reader.next() catch e {
    fail BadRecord { line: e.line, reason: "{e.kind.message()}" }
  }
}
