import ./helpers { cluster_of, log_of, refusal_of }
import ./logs { Logs }
import ./model

test "a broken row is only refused out of turn if it might hide a creation" {
  at = "2026-12-09T02:10:00Z"
  start = "time,event,block,disk,created_by\n{at},write,y,,\n"
  expect refusal_of([Sheet { name: "log.csv", contents: "{start}broken" }])
    == "log.csv:2: block y isn't in the placement"

  contents = "{start}{at},created,z,a1,\nbroken\n{at},created,y,a1,"
  expect refusal_of([Sheet { name: "log.csv", contents }])
    == "log.csv:4: a row has a different number of cells than the header"
}

const write_n = "time,event,block\n2026-12-02T00:00:00Z,write,n\n"

// Names a log that writes block n both before and after this one.
fn refusal_beside_write(contents: Str) -> Text {
  (writes, blocks) =
    (Sheet { name: "writes.csv", contents: write_n }, Sheet { name: "blocks.csv", contents })
  refusal_of(if each(true, false) { [writes, blocks] } else { [blocks, writes] })
}

test "a malformed line that hides a creation is named, and not a write to that block" {
  creation = "2026-12-01T01:00:00Z,created,n,a1;b1\n"
  expect refusal_beside_write("time,event,block,disk\n2026-12-01T00:00:00Z,deleted,x\n{creation}")
    == "blocks.csv:2: a row has a different number of cells than the header"
  expect refusal_beside_write("tme,event,block,disk\n{creation}")
    == "blocks.csv:1: the header has no time column"
}

test "a creation that's malformed itself is named, and not a write to its block" {
  row = each(
    "created,n",
    "createdn,a1",
    "created,na1",
    "created",
    "craeted,n,a1",
    "cr,eated,n,a1",
    ",n,a1",
  )
  expect refusal_beside_write("time,event,block,disk\n2026-12-01T01:00:00Z,{row}\n")
    .starts_with("blocks.csv:2: ")
  expect refusal_beside_write("2026-12-01T01:00:00Z,created,n,a1\n")
    == "blocks.csv:1: the header has no time column"
}

test "a malformed line that hides no creation waits its turn" {
  at = "2026-12-01T01:00:00Z"
  contents = each(
    "tme,event,block,created_by\n{at},write,x,me",
    "time,event,block,note\n{at},write,x\n{at},write,x,created last year",
    "time,event,block,disk\n{at},wrte,n,\n{at},droped,x,a1",
  )
  expect refusal_of([
    Sheet { name: "writes.csv", contents: write_n },
    Sheet { name: "other.csv", contents },
  ]) == "writes.csv:2: block n isn't in the placement"
}

type Damage = lose_comma | add_comma | change_comma | add_quote | misspell_time | misspell_event

// Each of these is a mistake in a header too.
fn damaged(line: Str, damage: Damage) -> Text {
  [when, event, ..] = line.split(',').list() else panic("a line has a time and an event")
  rest = line["{when},{event}".size..]
  match damage {
    :lose_comma => "{when}{event}{rest}"
    :add_comma => "{when},{event[..2]},{event[2..]}{rest}"
    :change_comma => line.replace(",", ";")
    :add_quote => "{when},\"{event}{rest}"
    :misspell_time => line[1..]
    :misspell_event => "{when},{event[1..]}{rest}"
  }
}

test "the one malformed line is named, in any order of the logs" (
  seed: u64,
  position: u8,
  damage: Damage,
) {
  story = model.make_story_with(seed, 20, has_churn: true)
  logs = story.split(seed, tick: 1).logs.map(lines => log_of(lines).contents)
  var lines = logs[0].lines().map(line => copy line)
  at = Int(position) % lines.size
  lines[at] = damaged(lines[at], damage)

  var sheets = logs[1..].map(contents => Sheet { name: "good", contents })
  sheets.insert(each(0..3), Sheet { name: "bad", contents: lines.join("\n") })
  var cluster = cluster_of(story.blocks)
  _ = Logs.read(edit cluster, sheets) catch e {
    expect e.place.text() == "bad:{at + 1}"
    return
  }

  panic("the logs were accepted")
}
