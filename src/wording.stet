// How the report writes times, margins and tables.
import printf
import time
import unicode
import ./margin { Margin }
import ./policy { Count }

// Such as "2026-12-09 02:10:00", in UTC.
pub fn moment(at: Moment) -> Text {
  clock = time.time_of_day(at)
  "{time.date(at)} {clock.hour.zero_pad(2)}:{clock.minute.zero_pad(2)}:{clock.second.zero_pad(2)}"
}

// Such as "1d 2h 5s". A fraction is only shown below a second.
pub fn duration(length: Duration) -> Text {
  if length == 0s { return "0s" }
  if length < 1s { return "{length}" }

  var parts = List<Text>(), rest = length.seconds()
  for (seconds, unit) in [(86_400, "d"), (3600, "h"), (60, "m"), (1, "s")] {
    if rest >= seconds { parts.push("{rest / seconds}{unit}") }
    rest %= seconds
  }

  parts.join(" ")
}

pub fn count(number: Int, one: Str, many: Str) -> Text {
  "{number.with_commas()} {if number == 1 { one } else { many }}"
}

// Such as "2 usable in 1 rack, 1 unreachable".
pub fn copies_left(margin: Margin) -> Text {
  if margin.surviving == 0 { return "none survive" }

  var text = "{margin.usable} usable"
  if margin.usable > 1 { text.add(" in {count(margin.racks, "rack", "racks")}") }
  if margin.surviving > margin.usable {
    text.add(", {margin.surviving - margin.usable} unreachable")
  }

  text
}

// Text for a terminal, built a line at a time. No list on it is longer than `top`.
pub type Page { pub readonly text: Text = "", pub readonly top: Count }

pub fn Page.new(top: Count) -> Page { Page { top } }

// Names come from the input, so they mustn't be able to control the terminal.
pub fn Page.line(edit self, line: Str) { @text.add("{printf.replace_control_chars(line)}\n") }

pub fn Page.heading(edit self, title: Str) { @text.add("\n{title}\n{"-".repeat(title.size)}\n") }

pub fn Page.table(edit self, indent: Str, rows: [List<Text>]) {
  for line in unicode.format_table(rows, []).lines() { @line("{indent}{line}") }
}

// Ends a list that had `total` items before it was cut.
pub fn Page.note_omitted(edit self, indent: Str, total: Size) {
  if total > @top { @line("{indent}... and {(total - @top).with_commas()} more") }
}

pub fn Page.list(self, names: [Str]) -> Text {
  shown = names.first_items(@top).join(", ")
  if names.size > @top { "{shown} and {(names.size - @top).with_commas()} more" } else { shown }
}

expect duration(0s) == "0s" and duration(250ms) == "250ms" and duration(26h + 5.5s) == "1d 2h 5s"
expect moment(Moment.epoch() + 1h + 2m + 3.5s) == "1970-01-01 01:02:03"
expect Page.new(2).list(["a", "b"]) == "a, b" and Page.new(1).list(["a", "b"]) == "a and 1 more"
