// Reads the logs, and merges them into one list in time order.
import ./cluster { BlockId, Cluster, DiskId }
import ./creations
import ./log_rows { read_kind, read_time, rows_of }
import ./sheet { Place, Rows, Sheet }

pub type Event =
  | down(DiskId)
  | destroyed(DiskId)
  | returned(DiskId)
  | created(block: BlockId, disks: List<DiskId>)
  | deleted(BlockId)
  | write(BlockId)
  | removed(block: BlockId, disk: DiskId, why: Removal)
  | queued(repair: Text, block: BlockId)
  | started(repair: Text, job: Job)
  | finished(repair: Text, details: Details)
  | canceled(repair: Text, details: Details)

// Why one copy is gone. The two differ only in the word that's shown.
pub type Removal = dropped | corrupt

// What a repair copies, and where to.
pub data Job { block: BlockId, target: DiskId, source: DiskId? }

// As much of a repair's job as a record gives. The record that ends it needn't give any.
pub data Details { block: BlockId?, target: DiskId?, source: DiskId? }

pub data Record {
  at: Moment,
  nanos: Int,  // Within the second. This orders records that are too close for `at` to tell apart.
  event: Event,
  file: Size,  // A position in the list of log files.
  line: Int,
}

// A record that can't follow the ones before it.
pub data Contradiction { message: Text }

// The whole of its time, fraction included.
fn Record.time(self) -> (Moment, Int) { (@at, @nanos) }

// The second that the report prints for it.
pub fn Record.second(self) -> Int { @at.seconds() }

pub type Logs { files: List<Text>, pub readonly records: List<Record> }
  claim is_in_exact_order(@records)

// Even within a microsecond.
pub spec fn is_in_exact_order(records: [Record]) -> Bool {
  every later in 0..records.size {
    every earlier in 0..later {
      (records[earlier].at, records[earlier].nanos) <= (records[later].at, records[later].nanos)
    }
  }
}

// Records with the same time stay in the order of their sheets and lines. The blocks that the logs
// create are added to the cluster.
pub fn Logs.read(edit cluster: Cluster, sheets: [Sheet]) -> Logs {
  for name in creations.names_in(sheets) { _ = cluster.add_block(name) }

  var records = List<Record>()
  for file, sheet in sheets {
    var rows = rows_of(sheet)
    while rows.next() {
      (at, nanos) = read_time(rows)
      event = read_event(cluster, rows) catch e {
        fail creations.row_to_blame(cluster, rows, sheets) else e
      }

      records.push(Record { at, nanos, event, file, line: rows.line() })
    }
  }

  records.sort_by(record => record.time())
  Logs { files: sheets.map(sheet => sheet.name), records }
}

pub fn Logs.place_of(self, record: Record) -> Place {
  Place { file: @files[record.file], line: record.line }
}

fn read_event(cluster: Cluster, rows: Rows) -> Event {
  match read_kind(rows) {
    :down => :down(read_whole_disk(cluster, rows))
    :destroyed => :destroyed(read_whole_disk(cluster, rows))
    :returned => :returned(read_whole_disk(cluster, rows))
    :created => :created(cluster.block_in(rows), cluster.disks_in(rows))
    :deleted => :deleted(read_whole_block(cluster, rows))
    :write => :write(cluster.block_in(rows))
    :dropped => :removed(cluster.block_in(rows), cluster.disk_in(rows, "disk"), :dropped)
    :corrupt => :removed(cluster.block_in(rows), cluster.disk_in(rows, "disk"), :corrupt)
    :queued => :queued(rows.required("repair"), cluster.block_in(rows))
    :started => :started(rows.required("repair"), read_job(cluster, rows))
    :finished => :finished(rows.required("repair"), read_details(cluster, rows))
    :canceled => :canceled(rows.required("repair"), read_details(cluster, rows))
  }
}

// A record that names a block most likely means one copy, so it mustn't be applied to all of them.
fn read_whole_disk(cluster: Cluster, rows: Rows) -> DiskId {
  if rows.optional("block") is not none {
    fail rows.invalid("down, destroyed and returned are about a whole disk, and can't name a block")
  }

  cluster.disk_in(rows, "disk")
}

fn read_whole_block(cluster: Cluster, rows: Rows) -> BlockId {
  if rows.optional("disk") is not none {
    fail rows.invalid("deleted is about a whole block, and can't name a disk")
  }

  cluster.block_in(rows)
}

fn read_job(cluster: Cluster, rows: Rows) -> Job {
  Job {
    block: cluster.block_in(rows),
    target: cluster.disk_in(rows, "disk"),
    source: optional_disk(cluster, rows, "source"),
  }
}

fn read_details(cluster: Cluster, rows: Rows) -> Details {
  Details {
    block: if rows.optional("block") is none { none } else { cluster.block_in(rows) },
    target: optional_disk(cluster, rows, "disk"),
    source: optional_disk(cluster, rows, "source"),
  }
}

fn optional_disk(cluster: Cluster, rows: Rows, column: Str) -> DiskId? {
  if rows.optional(column) is none { none } else { cluster.disk_in(rows, column) }
}
