// Finds the blocks that the logs create, and the malformed lines that may hide a creation.
//
// Any line of any log may name a created block, so creations are read before all else. If one were
// missed, a good record about its block would be refused in place of the bad line. Two searches
// prevent that, and they divide the work by whether the word `created` is intact:
// - If it is, the log is known to matter at once. So `names_in` refuses that log's broken header or
//   row, before any record is read.
// - If it isn't, only its block's name can mark the row as a creation. So `row_to_blame` looks for
//   it once a record has been refused that names an unknown block.
// Any other mistake is left to be refused in its turn.
import unicode
import ./cluster { Cluster }
import ./log_rows { Kind, read_kind, read_time, rows_of }
import ./sheet { InvalidInput, Rows, Sheet }

// In order of creation.
pub fn names_in(sheets: [Sheet]) -> List<Text> {
  var creations = List<((Moment, Int), Text)>()
  for sheet in sheets {
    if not may_have_creation(sheet) { continue }

    var rows = rows_of(sheet)
    while next_creation(edit rows) { creations.push((read_time(rows), rows.required("block"))) }
  }

  creations.sort_by(creation => creation.0)
  creations.map(creation => creation.1)
}

fn may_have_creation(sheet: Sheet) -> Bool {
  if not sheet.contents.contains("created") { return false }  // This saves reading most logs twice.

  reaches_creation(sheet) catch _ {
    // The log is broken ahead of any creation, so the rest can only be judged by its text.
    lines = sheet.contents.lines()
    header = lines.first_where(line => not line.is_empty()) else return false
    commas = header.count(",")
    lines.any(line => seems_to_say_created(line, commas))
  }
}

fn reaches_creation(sheet: Sheet) -> Bool {
  var rows = rows_of(sheet)
  next_creation(edit rows)
}

fn next_creation(edit rows: Rows) -> Bool {
  while rows.next() {
    if rows.optional("event") == "created" { return true }
  }

  false
}

// If the refused row names an unknown block, this looks for a row that would have created it but
// for its event, and returns that row's refusal.
pub fn row_to_blame(cluster: Cluster, refused: Rows, sheets: [Sheet]) -> InvalidInput? {
  block = try refused.optional("block")
  if cluster.find_block(block) is not none { return none }

  for sheet in sheets {
    mistake = misspelled_creation_in(sheet, block) catch e {
      // The row that can't be read may be that one.
      line = sheet.contents.lines().get(e.place.line - 1) else continue
      if seems_to_lack_its_event(line, block) { e } else { none }
    }

    if mistake is not none { return mistake }
  }

  none
}

fn misspelled_creation_in(sheet: Sheet, block: Str) -> InvalidInput? {
  var rows = rows_of(sheet)
  while rows.next() {
    if rows.optional("block") == block and rows.optional("disk") is not none {
      _ = read_kind(rows) catch e { return e }
    }
  }

  none
}

// The rest judge a line that may not be valid CSV. Its columns aren't known, so each search asks
// whether any of its likely cells is the one that it's looking for.

// A line that has lost a comma may have the word joined to another cell.
fn seems_to_say_created(line: Str, commas_in_header: Size) -> Bool {
  line.contains("created")
    and (line.count(",") != commas_in_header or likely_cells(line).has("created"))
}

fn seems_to_lack_its_event(line: Str, block: Str) -> Bool {
  cells = likely_cells(line)
  cells.has(block) and cells.all(cell => Kind.from_name(cell) is none)
}

// A cell ends at a comma, or at a semicolon or a tab if the log was saved with the wrong separator.
// It also ends at a lone carriage return, which `lines` doesn't take for a line break, and at a
// quote, which may be around the cell or be the mistake itself.
const cell_edges = ascii_set(",;\t\r\"")

fn likely_cells(line: Str) -> List<Str> {
  line.split_in(cell_edges).map(cell => unicode.trim(cell))
}
