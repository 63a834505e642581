// Reads the CSV files that all input comes in, and says where a mistake is.
import csv
import unicode

// A line of an input file.
pub data Place { file: Text, line: Int }

pub fn Place.text(self) -> Text { "{@file}:{@line}" }

// Input that's malformed, or that contradicts other input.
pub data InvalidInput { place: Place, message: Text }

pub fn InvalidInput.text(self) -> Text { "{@place.text()}: {@message}" }

// An input file, and the name that messages use for it.
pub data Sheet { name: Text, contents: Text }

// A cursor over a sheet's rows.
pub type Rows { file: Str, reader: csv.Reader, header: List<Text> = [] }

// Fails unless the header has each `required` column once, and each `optional` one at most once. It
// may have any others, even twice, which `csv.named_reader` wouldn't allow.
pub fn Sheet.rows(self, required: [Str], optional: [Str] = []) -> Rows {
  var rows = Rows { file: @name, reader: csv.reader(@contents, ',') }
  if rows.read_row() {
    rows.header = rows.reader.row.map(name => unicode.trim(name).lower_ascii())
  }

  for column in required + optional {
    count = rows.header.count(name => name == column)
    if count > 1 { fail rows.invalid("two columns have the same name") }
    if count == 0 and required.has(column) {
      fail rows.invalid("the header has no {column} column")
    }
  }

  rows
}

fn Rows.read_row(edit self) -> Bool {
  @reader.next() catch e {
    fail InvalidInput { place: Place { file: @file, line: e.line }, message: "{e.kind.message()}" }
  }
}

// Moves to the next row, and returns false if there's none.
pub fn Rows.next(edit self) -> Bool {
  if not @read_row() { return false }
  if @reader.row.size != @header.size {
    fail @invalid("a row has a different number of cells than the header")
  }

  true
}

pub fn Rows.line(self) -> Int { @reader.line }

// Returns none if the cell is blank, or the sheet has no such column.
pub fn Rows.optional(self, column: Str) -> Str? {
  cell = unicode.trim(@reader.row[try @header.find_where(name => name == column)])
  if cell.is_empty() { none } else { cell }
}

pub fn Rows.required(self, column: Str) -> Str {
  @optional(column) else fail @invalid("the {column} is missing")
}

// Returns a failure that points to the current row.
pub fn Rows.invalid(self, message: Str) -> InvalidInput {
  InvalidInput { place: Place { file: @file, line: @line() }, message }
}
