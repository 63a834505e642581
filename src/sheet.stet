// Reads the CSV files that all input comes in, and says where a mistake is.
import csv
import unicode

// A line of an input file.
pub data Place { file: Text, line: Int }

pub fn Place.text(self) -> Text { "{@file}:{@line}" }

// Input that's malformed, or that contradicts other input.
pub data InvalidInput { place: Place, message: Text }

pub fn InvalidInput.text(self) -> Text { "{@place.text()}: {@message}" }

// An input file, and the name that messages use for it.
pub data Sheet { name: Text, contents: Text }

// A cursor over a sheet's rows.
pub type Rows { file: Str, reader: csv.Reader }

// Fails unless the header has all of `columns`. It may have others too.
pub fn Sheet.rows(self, columns: [Str]) -> Rows {
  var reader = csv.named_reader(@contents, ',') catch e { fail malformed(@name, e) }
  reader.rename_columns(name => unicode.trim(name).lower_ascii()) catch e {
    fail malformed(@name, e)
  }

  rows = Rows { file: @name, reader }
  for column in columns {
    if not rows.reader.names.any(name => name == column) {
      fail rows.invalid("the header has no {column} column")
    }
  }

  rows
}

fn malformed(file: Str, error: csv.ParseError) -> InvalidInput {
  InvalidInput { place: Place { file, line: error.line }, message: "{error.kind.message()}" }
}

// Moves to the next row, and returns false if there's none.
pub fn Rows.next(edit self) -> Bool {
  @reader.next() catch e { fail malformed(@file, e) }
}

pub fn Rows.line(self) -> Int { @reader.line }

// Returns none if the cell is blank, or the sheet has no such column.
pub fn Rows.optional(self, column: Str) -> Str? {
  cell = unicode.trim(try @reader.get(column))
  if cell.is_empty() { none } else { cell }
}

pub fn Rows.required(self, column: Str) -> Str {
  @optional(column) else fail @invalid("the {column} is missing")
}

// Returns a failure that points to the current row.
pub fn Rows.invalid(self, message: Str) -> InvalidInput {
  InvalidInput { place: Place { file: @file, line: @line() }, message }
}
