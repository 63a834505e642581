import ./helpers { cluster_of, log_of, minute, named_log, read_logs, refusal_of }

fn refusal(contents: Str) -> Text { refusal_of([Sheet { name: "log.csv", contents }]) }

test "logs are merged by time, and ties keep the order of files and lines" {
  disks = log_of(["9 returned disk=a1", "2 down disk=a1", "2 destroyed disk=a1"])
  writes = named_log("writes.csv", ["2 write block=x", "1 write block=x"])
  logs = read_logs([disks, writes])
  expect logs.records.map(record => logs.place_of(record).text())
    == ["writes.csv:3", "log.csv:3", "log.csv:4", "writes.csv:2", "log.csv:2"]
}

test "a write that came a few nanoseconds before a return is applied first" {
  contents = """
    time,event,disk,block
    2026-12-09T02:10:00.000000900Z,returned,a1,
    2026-12-09T02:10:00.000000100Z,write,,x
    """
  logs = read_logs([Sheet { name: "log.csv", contents }])
  expect logs.records.map(record => record.line) == [3, 2]
}

type DecimalPlace = Int where 0 <= it <= 8
type Digit = Int where 0 <= it <= 9

// A time whose fraction has `digit` at one of its nine places, and is written in one of two zones.
data Written { is_later_second: Bool, place: DecimalPlace, digit: Digit, has_offset: Bool }

fn Written.fraction(self) -> Int { @digit * 10.pow(@place) }

fn Written.text(self) -> Text {
  (hour, zone) = if @has_offset { ("03", "+01:00") } else { ("02", "Z") }
  second = if @is_later_second { "01" } else { "00" }
  "2026-12-09T{hour}:10:{second}.{@fraction().zero_pad(9)}{zone}"
}

test "records are in the order of their times as written" (files: List<List<Written>>) {
  var sheets = List<Sheet>(), expected = List<(Bool, Int, Int, Int)>()
  for file, times in files {
    var contents = "time,event,block\n"
    for at, written in times {
      contents.add("{written.text()},write,x\n")
      expected.push((written.is_later_second, written.fraction(), file, at + 2))
    }

    sheets.push(Sheet { name: "log.csv", contents })
  }

  expect read_logs(sheets).records.map(each => (Int(each.file), each.line))
    == expected.sorted().map(each => (each.2, each.3))
}

test "a time's offset is taken into account, and unused columns can be left out" {
  contents = "time,event,disk\n1970-01-01T01:05:00+01:00,down,a1\n"
  logs = read_logs([Sheet { name: "log.csv", contents }])
  expect logs.records[0].at == minute(5) and logs.records[0].event is :down(_)
}

test "a record that can't be read is refused with its line" {
  expect refusal("when,event\n") == "log.csv:1: the header has no time column"
  expect refusal("time,event\n2026-12-09 02:10,down")
    == "log.csv:2: 2026-12-09 02:10 isn't a time such as 2026-12-09T02:10:00Z"
  expect refusal("time,event\n2026-12-09T02:10:00Z,melted")
    == "log.csv:2: melted isn't a known event"
  expect refusal("time,event\n2026-12-09T02:10:00Z,down") == "log.csv:2: the disk is missing"
  expect refusal("time,event,block\n2026-12-09T02:10:00Z,write,y")
    == "log.csv:2: block y isn't in the placement"
}

test "a disk's record is refused unless its block is blank" {
  event = each("down", "destroyed", "returned")
  start = "time,event,disk,block\n2026-12-09T02:10:00Z,{event}"
  for cells in ["a1,x", "b1,x", "a1,unknown", ",x"] {
    expect refusal("{start},{cells}")
      == "log.csv:2: down, destroyed and returned are about a whole disk, and can't name a block"
  }

  expect refusal("{start},a1,") == "accepted" and refusal("{start},a1, \u{a0}") == "accepted"
}

test "the loss of one copy needs both its block and its disk" {
  start = "time,event,disk,block\n2026-12-09T02:10:00Z,{each("dropped", "corrupt")}"
  expect refusal("{start},a1,") == "log.csv:2: the block is missing"
  expect refusal("{start},,x") == "log.csv:2: the disk is missing"
  expect refusal("{start},a1,y") == "log.csv:2: block y isn't in the placement"
  expect refusal("{start},d1,x") == "log.csv:2: disk d1 isn't in the rack layout"
}

test "a deletion is refused unless its disk is blank" {
  start = "time,event,disk,block\n2026-12-09T02:10:00Z,deleted"
  expect refusal("{start},{each("a1", "b1", "unknown")},x")
    == "log.csv:2: deleted is about a whole block, and can't name a disk"
  expect refusal("{start},,") == "log.csv:2: the block is missing"
  expect refusal("{start}, ,x") == "accepted"
}

test "created blocks follow placed ones, in order of creation" {
  var cluster = cluster_of(["x a1"])
  first = log_of(["9 write block=w", "5 created block=y disk=a1", "5 created block=v disk=a1"])
  second = log_of(["5 created block=w disk=a1", "1 created block=z disk=a1"])
  _ = Logs.read(edit cluster, [first, second])
  expect cluster.blocks.map(block => block.name) == ["x", "z", "y", "v", "w"]
}

test "a creation lists known disks, once each, with any white space around them" {
  start = "time,event,block,disk\n2026-12-09T02:10:00Z,created"
  records = read_logs([Sheet { name: "log.csv", contents: "{start},y,b1 ;\u{a0}a1;\tc1" }]).records
  expect records[0].event is :created(_, disks) and disks.map(disk => Int(disk)) == [2, 0, 4]
  expect refusal("{start},y,a1;b1; a1") == "log.csv:2: disk a1 is listed twice"
  expect refusal("{start},y,a1;d1") == "log.csv:2: disk d1 isn't in the rack layout"
  expect refusal("{start},y,{each("a1;", ";", "a1; ;b1")}")
    == "log.csv:2: the list of disks has a blank"
  expect refusal("{start},y,") == "log.csv:2: the disk is missing"
  expect refusal("{start},,a1") == "log.csv:2: the block is missing"
}

type Extra = id | note | blank | disk | source

test "only a column that's read has to be unique" (before: List<Extra>, after: List<Extra>) {
  columns = before.map(each => each.name) + ["time", "event", "disk"] + after.map(each => each.name)
  cells = columns.map(column => match column {
    "time" => "2026-12-09T02:10:00Z"
    "event" => "down"
    "disk" => "b1"
    else => "a2"
  })

  header = columns.map(column => if column == "blank" { "" } else { column }).join(",")
  contents = "{header}\n{cells.join(",")}\n"
  if ["disk", "source"].any(name => columns.count(column => column == name) > 1) {
    expect refusal(contents) == "log.csv:1: two columns have the same name"
  } else {
    var cluster = cluster_of([])
    records = Logs.read(edit cluster, [Sheet { name: "log.csv", contents }]).records
    expect records is [record] and record.event is :down(disk) and cluster.disks[disk].name == "b1"
  }
}
