// The columns of a log, and the two cells that each of its rows has.
import time
import ./sheet { Rows, Sheet }

// The words that a log's event column can have.
pub type Kind =
  | down
  | destroyed
  | returned
  | created
  | deleted
  | write
  | dropped
  | corrupt
  | queued
  | started
  | finished
  | canceled

pub fn rows_of(sheet: Sheet) -> Rows {
  sheet.rows(["time", "event"], optional: ["disk", "block", "repair", "source"])
}

pub fn read_time(rows: Rows) -> (Moment, Int) {
  text = rows.required("time")
  written = time.Timestamp.parse(text) catch _ {
    fail rows.invalid("{text} isn't a time such as 2026-12-09T02:10:00Z")
  }

  (_, nanos) = written.to_parts()
  (written.moment(), nanos)
}

pub fn read_kind(rows: Rows) -> Kind {
  word = rows.required("event")
  Kind.from_name(word) else fail rows.invalid("{word} isn't a known event")
}
