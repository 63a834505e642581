// A small cluster, and a short way to write its logs.
import time
import ./cluster { Cluster }
import ./history { History }
import ./logs { Logs }
import ./margin { Margin }
import ./model { Story }
import ./replay
import ./sheet { Sheet }

// Each disk's first letter is its rack.
pub const layout = "disk,rack\na1,a\na2,a\nb1,b\nb2,b\nc1,c\nc2,c\n"

// A target of copies or racks that this cluster's blocks may or may not meet.
pub type Small = Int where 1 <= it <= 4

// Takes lines such as "x a1 b1 c1", for block x on three disks.
pub fn placement_of(blocks: [Text]) -> Text {
  var text = "block,disk\n"
  for block in blocks {
    words = block.words().list()
    for disk in words[1..] { text.add("{words[0]},{disk}\n") }
  }

  text
}

pub fn cluster_of(blocks: [Text], forwards_writes: Bool = false) -> Cluster {
  Cluster.read(
    Sheet { name: "racks.csv", contents: layout },
    Sheet { name: "placement.csv", contents: placement_of(blocks) },
    forwards_writes,
  )
}

pub fn minute(number: Int) -> Moment { Moment.epoch() + 1m * number }

// Takes a time such as "5" for minute 5, "1h05" for minute 65, or "5:00.4" to give seconds too.
fn time_of(written: Str) -> Text {
  (clock, seconds) = written.cut(':')
  var minutes = 0
  for part in clock.split('h') {
    minutes = 60 * minutes + (part.to_int() else panic("a line begins with its time"))
  }

  "{time.format(minute(minutes))[.."1970-01-01T00:00:".size]}{seconds else "00"}Z"
}

// Takes lines such as "5 down disk=a1" or "1h05 write block=x", which begin with their time.
pub fn named_log(name: Str, lines: [Text]) -> Sheet {
  columns = ["disk", "block", "repair", "source"]
  var contents = "time,event,{columns.join(",")}\n"
  for line in lines {
    words = line.words().list()
    cells = columns.map(column => words.filter_map(word => word.strip_prefix("{column}=")).join(""))
    contents.add("{time_of(words[0])},{words[1]},{cells.join(",")}\n")
  }

  Sheet { name, contents }
}

pub fn log_of(lines: [Text]) -> Sheet { named_log("log.csv", lines) }

// Reads these logs of a cluster whose one block is x.
pub fn read_logs(sheets: [Sheet]) -> Logs {
  var cluster = cluster_of(["x a1"])
  Logs.read(edit cluster, sheets)
}

pub fn refusal_of(sheets: [Sheet]) -> Text {
  _ = read_logs(sheets) catch e { return e.text() }

  "accepted"
}

// A history, and the input that it came from.
pub data Replayed { cluster: Cluster, logs: Logs, history: History }

pub fn replay_sheets(blocks: [Text], sheets: [Sheet], forwards_writes: Bool = false) -> Replayed {
  var cluster = cluster_of(blocks, forwards_writes)
  logs = Logs.read(edit cluster, sheets)
  history = replay.replay(cluster, logs)
  Replayed { cluster, logs, history }
}

pub fn replayed(blocks: [Text], lines: [Text], forwards_writes: Bool = false) -> History {
  replay_sheets(blocks, [log_of(lines)], forwards_writes).history
}

pub fn replayed_story(story: Story) -> History {
  replayed(story.blocks, story.lines, story.forwards_writes)
}

pub fn counts_of(margin: Margin) -> (Int, Int, Int) {
  (margin.racks, margin.usable, margin.surviving)
}
