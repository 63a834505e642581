import ./helpers { cluster_of, log_of, minute }

fn refusal(contents: Str) -> Text {
  _ = Logs.read(cluster_of(["x a1"]), [Sheet { name: "log.csv", contents }]) catch e {
    return e.text()
  }

  "accepted"
}

test "logs are merged by time, and ties keep the order of files and lines" {
  disks = log_of(["9 returned disk=a1", "2 down disk=a1", "2 destroyed disk=a1"])
  writes = Sheet { ..log_of(["2 write block=x", "1 write block=x"]), name: "writes.csv" }
  logs = Logs.read(cluster_of(["x a1"]), [disks, writes])
  expect logs.records.map(record => logs.place_of(record).text())
    == ["writes.csv:3", "log.csv:3", "log.csv:4", "writes.csv:2", "log.csv:2"]
}

test "a write that came a few nanoseconds before a return is applied first" {
  contents = """
    time,event,disk,block
    2026-12-09T02:10:00.000000900Z,returned,a1,
    2026-12-09T02:10:00.000000100Z,write,,x
    """
  logs = Logs.read(cluster_of(["x a1"]), [Sheet { name: "log.csv", contents }])
  expect logs.records.map(record => record.line) == [3, 2]
}

test "a time's offset is taken into account, and unused columns can be left out" {
  contents = "time,event,disk\n1970-01-01T01:05:00+01:00,down,a1\n"
  logs = Logs.read(cluster_of([]), [Sheet { name: "log.csv", contents }])
  expect logs.records[0].at == minute(5) and logs.records[0].event is :down(_)
}

test "a record that can't be read is refused with its line" {
  expect refusal("when,event\n") == "log.csv:1: the header has no time column"
  expect refusal("time,event\n2026-12-09 02:10,down")
    == "log.csv:2: 2026-12-09 02:10 isn't a time such as 2026-12-09T02:10:00Z"
  expect refusal("time,event\n2026-12-09T02:10:00Z,melted")
    == "log.csv:2: melted isn't a known event"
  expect refusal("time,event\n2026-12-09T02:10:00Z,down") == "log.csv:2: the disk is missing"
  expect refusal("time,event,block\n2026-12-09T02:10:00Z,write,y")
    == "log.csv:2: block y isn't in the placement"
}
