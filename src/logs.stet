// Reads the logs, and merges them into one list in time order.
import time
import unicode
import ./cluster { BlockId, Cluster, DiskId }
import ./sheet { InvalidInput, Place, Rows, Sheet }

pub type Event =
  | down(DiskId)
  | destroyed(DiskId)
  | returned(DiskId)
  | created(block: BlockId, disks: List<DiskId>)
  | deleted(BlockId)
  | write(BlockId)
  | removed(block: BlockId, disk: DiskId, why: Removal)
  | queued(repair: Text, block: BlockId)
  | started(repair: Text, job: Job)
  | finished(repair: Text, details: Details)
  | canceled(repair: Text, details: Details)

// The words that a log's event column can have.
type Kind =
  | down
  | destroyed
  | returned
  | created
  | deleted
  | write
  | dropped
  | corrupt
  | queued
  | started
  | finished
  | canceled

// Why one copy is gone. The two differ only in the word that's shown.
pub type Removal = dropped | corrupt

// What a repair copies, and where to.
pub data Job { block: BlockId, target: DiskId, source: DiskId? }

// As much of a repair's job as a record gives. The record that ends it needn't give any.
pub data Details { block: BlockId?, target: DiskId?, source: DiskId? }

pub data Record {
  at: Moment,
  nanos: Int,  // Within the second. This orders records that are too close for `at` to tell apart.
  event: Event,
  file: Size,  // A position in the list of log files.
  line: Int,
}

// A record that can't follow the ones before it.
pub data Contradiction { message: Text }

// The whole of its time, fraction included.
fn Record.time(self) -> (Moment, Int) { (@at, @nanos) }

// The second that the report prints for it.
pub fn Record.second(self) -> Int { @at.seconds() }

pub type Logs { files: List<Text>, pub readonly records: List<Record> }
  claim every later in 0..@records.size {
    every earlier in 0..later { @records[earlier].at <= @records[later].at }
  }

  claim is_in_exact_order(@records)

// Even within a microsecond.
pub spec fn is_in_exact_order(records: [Record]) -> Bool {
  every later in 0..records.size {
    every earlier in 0..later {
      (records[earlier].at, records[earlier].nanos) <= (records[later].at, records[later].nanos)
    }
  }
}

// Records with the same time stay in the order of their sheets and lines. The blocks that the logs
// create are added to the cluster.
pub fn Logs.read(edit cluster: Cluster, sheets: [Sheet]) -> Logs {
  for name in created_names(sheets) { _ = cluster.add_block(name) }

  var records = List<Record>()
  for file, sheet in sheets {
    var rows = rows_of(sheet)
    while rows.next() {
      (at, nanos) = read_time(rows)
      event = read_event(cluster, rows) catch e {
        fail misspelled_creation(cluster, rows, sheets) else e
      }

      records.push(Record { at, nanos, event, file, line: rows.line() })
    }
  }

  records.sort_by(record => record.time())
  Logs { files: sheets.map(sheet => sheet.name), records }
}

pub fn Logs.place_of(self, record: Record) -> Place {
  Place { file: @files[record.file], line: record.line }
}

fn rows_of(sheet: Sheet) -> Rows {
  sheet.rows(["time", "event"], optional: ["disk", "block", "repair", "source"])
}

// In order of creation. These are read first, since any line of any log may name one of them.
fn created_names(sheets: [Sheet]) -> List<Text> {
  var creations = List<((Moment, Int), Text)>()
  for sheet in sheets {
    if not may_have_creation(sheet) { continue }

    var rows = rows_of(sheet)
    while next_creation(edit rows) { creations.push((read_time(rows), rows.required("block"))) }
  }

  creations.sort_by(creation => creation.0)
  creations.map(creation => creation.1)
}

// A mistake that can't be hiding a creation is left to be refused in its turn, after any earlier
// one.
fn may_have_creation(sheet: Sheet) -> Bool {
  if not sheet.contents.contains("created") { return false }  // This saves reading most logs twice.

  var rows = rows_of(sheet) catch _ { return has_line_like_creation(sheet) }
  next_creation(edit rows) catch _ { has_line_like_creation(sheet) }
}

const cell_edges = ascii_set(",;\t\r\"")

// The likely cells of a line that may not be valid CSV.
fn cells_in(line: Str) -> List<Str> { line.split_in(cell_edges).map(cell => unicode.trim(cell)) }

// This is for a log that can't be read, so it goes by the text alone.
fn has_line_like_creation(sheet: Sheet) -> Bool {
  lines = sheet.contents.lines()
  header = lines.first_where(line => not line.is_empty()) else return false
  commas = header.count(",")
  lines.any(line => {
    // A line that has lost a comma may have the word joined to another cell.
    line.contains("created") and (line.count(",") != commas or cells_in(line).has("created"))
  })
}

// If the refused row names an unknown block, this looks for a row that would have created it but
// for its event, and returns that row's refusal.
fn misspelled_creation(cluster: Cluster, refused: Rows, sheets: [Sheet]) -> InvalidInput? {
  name = try refused.optional("block")
  if cluster.find_block(name) is not none { return none }

  for sheet in sheets {
    mistake = misspelled_creation_in(sheet, name) catch e {
      // The row that can't be read may be that one.
      cells = cells_in(sheet.contents.lines().get(e.place.line - 1) else continue)
      if cells.has(name) and cells.all(cell => Kind.from_name(cell) is none) { e } else { none }
    }

    if mistake is not none { return mistake }
  }

  none
}

fn misspelled_creation_in(sheet: Sheet, name: Str) -> InvalidInput? {
  var rows = rows_of(sheet)
  while rows.next() {
    if rows.optional("block") == name and rows.optional("disk") is not none {
      _ = read_kind(rows) catch e { return e }
    }
  }

  none
}

fn next_creation(edit rows: Rows) -> Bool {
  while rows.next() {
    if rows.optional("event") == "created" { return true }
  }

  false
}

fn read_time(rows: Rows) -> (Moment, Int) {
  text = rows.required("time")
  written = time.Timestamp.parse(text) catch _ {
    fail rows.invalid("{text} isn't a time such as 2026-12-09T02:10:00Z")
  }

  (_, nanos) = written.to_parts()
  (written.moment(), nanos)
}

fn read_kind(rows: Rows) -> Kind {
  word = rows.required("event")
  Kind.from_name(word) else fail rows.invalid("{word} isn't a known event")
}

fn read_event(cluster: Cluster, rows: Rows) -> Event {
  match read_kind(rows) {
    :down => :down(read_whole_disk(cluster, rows))
    :destroyed => :destroyed(read_whole_disk(cluster, rows))
    :returned => :returned(read_whole_disk(cluster, rows))
    :created => :created(cluster.block_in(rows), cluster.disks_in(rows))
    :deleted => :deleted(read_whole_block(cluster, rows))
    :write => :write(cluster.block_in(rows))
    :dropped => :removed(cluster.block_in(rows), cluster.disk_in(rows, "disk"), :dropped)
    :corrupt => :removed(cluster.block_in(rows), cluster.disk_in(rows, "disk"), :corrupt)
    :queued => :queued(rows.required("repair"), cluster.block_in(rows))
    :started => :started(rows.required("repair"), read_job(cluster, rows))
    :finished => :finished(rows.required("repair"), read_details(cluster, rows))
    :canceled => :canceled(rows.required("repair"), read_details(cluster, rows))
  }
}

// A record that names a block most likely means one copy, so it mustn't be applied to all of them.
fn read_whole_disk(cluster: Cluster, rows: Rows) -> DiskId {
  if rows.optional("block") is not none {
    fail rows.invalid("down, destroyed and returned are about a whole disk, and can't name a block")
  }

  cluster.disk_in(rows, "disk")
}

fn read_whole_block(cluster: Cluster, rows: Rows) -> BlockId {
  if rows.optional("disk") is not none {
    fail rows.invalid("deleted is about a whole block, and can't name a disk")
  }

  cluster.block_in(rows)
}

fn read_job(cluster: Cluster, rows: Rows) -> Job {
  Job {
    block: cluster.block_in(rows),
    target: cluster.disk_in(rows, "disk"),
    source: optional_disk(cluster, rows, "source"),
  }
}

fn read_details(cluster: Cluster, rows: Rows) -> Details {
  Details {
    block: if rows.optional("block") is none { none } else { cluster.block_in(rows) },
    target: optional_disk(cluster, rows, "disk"),
    source: optional_disk(cluster, rows, "source"),
  }
}

fn optional_disk(cluster: Cluster, rows: Rows, column: Str) -> DiskId? {
  if rows.optional(column) is none { none } else { cluster.disk_in(rows, column) }
}
