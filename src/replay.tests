import ./helpers { cluster_of, log_of, minute }

// Block x starts with a copy in each rack.
fn history_of(lines: [Str]) -> History {
  cluster = cluster_of(["x a1 b1 c1"])
  replay(cluster, Logs.read(cluster, [log_of(lines)]))
}

// Returns "usable/surviving" after each change to x.
fn counts(lines: [Str]) -> Text {
  x = cluster_of(["x a1"]).find_block("x") else panic("x is placed")
  changes = history_of(lines).timelines[x].changes
  changes.map(change => "{change.margin.usable}/{change.margin.surviving}").join(" ")
}

fn refusal(lines: [Str]) -> Text {
  _ = history_of(lines) catch InvalidInput(e) { return e.text() }
  "accepted"
}

test "a returning copy counts if it missed no write" {
  expect counts(["1 write block=x", "2 down disk=a1", "3 returned disk=a1"]) == "2/3 3/3"
  expect counts(["1 down disk=a1", "2 write block=x", "3 returned disk=a1"]) == "2/3 2/2"
}

test "a stale copy doesn't fail a second time" {
  expect counts(["1 down disk=a1", "2 write block=x", "3 returned disk=a1", "4 down disk=a1"])
    == "2/3 2/2"
}

test "a disk that's down and then destroyed has one failure, and returns empty" {
  lines = [
    "1 down disk=a1",
    "2 down disk=a1",
    "3 destroyed disk=a1",
    "4 destroyed disk=a1",
    "5 returned disk=a1",
  ]
  expect counts(lines) == "2/3 2/2"
  expect history_of(lines).failures.map(each => (each.began, each.destroyed, each.returned))
    == [(minute(1), some(minute(3)), some(minute(5)))]
}

test "a write that reaches no copy is discounted, and destroys nothing" {
  lines = [
    "1 down disk=a1",
    "1 down disk=b1",
    "1 down disk=c1",
    "2 write block=x",
    "3 returned disk=a1",
  ]
  expect counts(lines) == "2/3 1/3 0/3 1/3"
  expect history_of(lines).discounted.map(each => each.reason) == [:nowhere_to_write]
}

test "a return with no failure is refused, since the outage would go unseen" {
  expect refusal(["1 returned disk=a1"])
    == "log.csv:2: disk a1 returns, but no earlier record has it failing"
}
