import ./helpers { counts_of, minute, replayed, replayed_story }
import ./history { FailureKind }
import ./model

// Block x starts with a copy in each rack.
const x_and_y: List<Text> = ["x a1 b1 c1", "y c2"]

fn history_of(lines: [Text], forwards_writes: Bool = false) -> History {
  replayed(x_and_y, lines, forwards_writes)
}

// Returns "usable/surviving" after each change to x.
fn counts(lines: [Text], forwards_writes: Bool = false) -> Text {
  changes = history_of(lines, forwards_writes).timelines.items[0].changes
  changes.map(change => "{change.margin.usable}/{change.margin.surviving}").join(" ")
}

fn refusal(lines: [Text], blocks: [Text] = x_and_y) -> Text {
  _ = replayed(blocks, lines) catch InvalidInput(e) { return e.text() }
  "accepted"
}

test "a returning copy counts if it missed no write" {
  expect counts(["1 write block=x", "2 down disk=a1", "3 returned disk=a1"]) == "2/3 3/3"
  expect counts(["1 down disk=a1", "2 write block=x", "3 returned disk=a1"]) == "2/3 2/2"
}

test "a stale copy doesn't fail a second time" {
  expect counts(["1 down disk=a1", "2 write block=x", "3 returned disk=a1", "4 down disk=a1"])
    == "2/3 2/2"
}

test "a disk that's down and then destroyed has one failure, and returns empty" {
  lines: List<Text> = [
    "1 down disk=a1",
    "2 down disk=a1",
    "3 destroyed disk=a1",
    "4 destroyed disk=a1",
    "5 returned disk=a1",
  ]
  expect counts(lines) == "2/3 2/2"
  expect history_of(lines).failures.map(each => (each.began, each.kind))
    == [(minute(1), FailureKind.outage(Outage { destroyed: minute(3), returned: minute(5) }))]
}

test "a write that reaches no copy is discounted, and destroys nothing" {
  lines: List<Text> = [
    "1 down disk=a1",
    "1 down disk=b1",
    "1 down disk=c1",
    "2 write block=x",
    "3 returned disk=a1",
  ]
  expect counts(lines) == "2/3 1/3 0/3 1/3"
  expect history_of(lines).discounted.map(each => each.reason) == [:nowhere_to_write]
}

test "a write to a destroyed block doesn't call it unreachable" {
  discounted = history_of(["1 destroyed disk=c2", "2 write block=y"]).discounted
  expect discounted.map(each => each.reason.message) == ["the block had been destroyed"]
}

test "a return with no failure is refused, since the outage would go unseen" {
  expect refusal(["1 returned disk=a1"])
    == "log.csv:2: disk a1 returns, but no earlier record has it failing"
}

test "a second return isn't told that its disk never failed" {
  expect refusal(["1 down disk=a1", "2 returned disk=a1", "3 returned disk=a1"])
    == "log.csv:4: disk a1 returns, but hasn't failed since it returned at 1970-01-01T00:02:00.000Z"
}

const lose_a1 = "1 destroyed disk=a1"
const start_copy = "3 started repair=r block=x disk=a2 source=b1"
const finish_copy = "9 finished repair=r"

fn reasons(lines: [Text], forwards_writes: Bool = false) -> List<Text> {
  history_of(lines, forwards_writes).discounted.map(each => each.reason.name)
}

test "a copy counts only after it finishes" {
  expect counts([lose_a1, "2 queued repair=r block=x", start_copy]) == "2/2"
  expect counts([lose_a1, start_copy, "4 canceled repair=r"]) == "2/2"
  expect counts([lose_a1, start_copy, "4 down disk=c1", finish_copy]) == "2/2 1/2 2/3"
}

test "a repaired copy can fail in its turn" {
  expect counts([lose_a1, start_copy, finish_copy, "10 down disk=a2"]) == "2/2 3/3 2/3"
}

test "a repair outlasts a short outage of either disk" {
  name = each("a2", "b1")
  lines: List<Text> = [
    lose_a1,
    start_copy,
    "4 down disk={name}",
    "5 returned disk={name}",
    finish_copy,
  ]
  expect counts(lines).ends_with("3/3")
}

test "a repair isn't spoiled by what happens to other copies, or other blocks" {
  other = each("down disk=c1", "destroyed disk=c1", "write block=y", "destroyed disk=c2")
  expect reasons([start_copy, "4 {other}", finish_copy]).is_empty()
}

test "a spoiled repair is discounted, with the reason" {
  expect reasons(["2 down disk=a2", start_copy, "4 returned disk=a2", finish_copy])
    == ["target_down"]
  expect reasons(["2 down disk=b1", start_copy, "4 returned disk=b1", finish_copy]) == ["no_source"]
  expect counts([lose_a1, start_copy, "4 write block=x", finish_copy]) == "2/2"
  expect reasons([start_copy, "4 write block=x", finish_copy]) == ["overtaken_by_write"]
  expect reasons([start_copy, "4 destroyed disk=b1", finish_copy]) == ["source_destroyed"]
  expect reasons([start_copy, "4 down disk=a2", finish_copy]) == ["target_down"]
  expect reasons([start_copy, "4 destroyed disk=a2", "5 returned disk=a2", finish_copy])
    == ["target_destroyed"]
}

test "a copy of a stale copy is stale" {
  lines: List<Text> = [
    "0 down disk=b1",
    "1 write block=x",
    "2 returned disk=b1",
    start_copy,
    finish_copy,
  ]
  expect counts(lines) == "2/3 2/2" and reasons(lines) == ["no_source"]
}

test "a repair that names no source can't bring back a destroyed block" {
  lines: List<Text> = [
    lose_a1,
    "2 started repair=r block=x disk=a2",
    "3 destroyed disk=b1",
    "4 destroyed disk=c1",
    finish_copy,
  ]
  expect counts(lines) == "2/2 1/1 0/0"
}

test "a repair that names no source is spoiled once all that it could have read is destroyed" {
  start: List<Text> = [
    "1 down disk=c1",
    "2 started repair=r block=x disk=a2",
    "3 destroyed disk=a1",
  ]
  expect counts(start + [finish_copy]) == "2/3 1/2 2/3"

  // The copy on c1 survives, but was out of reach, so the block is still unreachable.
  lines = start + ["4 destroyed disk=b1", finish_copy]
  expect counts(lines) == "2/3 1/2 0/1" and reasons(lines) == ["source_destroyed"]
}

test "a copy that's dropped or corrupt doesn't return with its disk, but can be repaired" {
  gone = "2 {each("dropped", "corrupt")} block=x disk=a1"
  expect counts([gone, "3 down disk=a1", "4 returned disk=a1"]) == "2/2"
  expect counts(["1 down disk=a1", gone, "3 returned disk=a1"]) == "2/3 2/2"
  expect counts([gone, "3 started repair=r block=x disk=a1", finish_copy]) == "2/2 3/3"
}

test "dropping a copy that doesn't survive is no failure" {
  drop = "3 dropped block=x disk=a1"
  expect history_of(["1 dropped block=x disk=a2"]).failures.is_empty()
  expect history_of([drop, drop]).failures.size == 1
  expect history_of(["1 down disk=a1", "2 write block=x", drop]).failures.size == 1
}

test "the loss of one copy isn't a failure that its disk can return from" {
  expect refusal(["1 corrupt block=x disk=a1", "2 returned disk=a1"])
    == "log.csv:3: disk a1 returns, but no earlier record has it failing"
}

test "a dropped copy spoils a repair that reads it, even if it's put back" {
  drop = "4 dropped block=x disk=b1"
  put_back = ["5 started repair=s block=x disk=b1", "6 finished repair=s"]
  expect reasons([start_copy, drop, finish_copy]) == ["source_destroyed"]
  expect reasons([start_copy, drop, put_back[0], put_back[1], finish_copy]) == ["source_destroyed"]
  expect reasons([start_copy, "3 down disk=b1", "3 write block=x", drop, finish_copy])
    == ["source_destroyed"]
}

test "a dropped copy spoils no other repair" {
  other = each("block=x disk=a2", "block=x disk=c1", "block=y disk=b1")
  expect reasons([start_copy, "4 dropped {other}", finish_copy]).is_empty()
  expect counts(["3 started repair=r block=x disk=a1", "4 corrupt block=x disk=a1", finish_copy])
    == "2/2 3/3"
}

const write_x = "write block=x"

// Returns why records didn't count, if writes are forwarded and these events come while x is being
// copied from b1 to a2.
fn forwarded_reasons(events: [Text]) -> List<Text> {
  lines: List<Text> = [start_copy] + events.map(event => "4 {event}") + [finish_copy]
  reasons(lines, forwards_writes: true)
}

test "a copy that takes forwarded writes still counts only after it finishes" {
  lines: List<Text> = [lose_a1, start_copy, "4 write block=x", "5 down disk=c1"]
  expect counts(lines, forwards_writes: true) == "2/2 1/2"
  expect counts(lines + [finish_copy], forwards_writes: true) == "2/2 1/2 2/3"
}

test "a forwarded write spoils a repair only if its target is down and misses it" {
  (down, back) = ("down disk=a2", "returned disk=a2")
  expect forwarded_reasons([down, write_x, back]) == ["overtaken_by_write"]
  expect forwarded_reasons([write_x, down, write_x, back, write_x]) == ["overtaken_by_write"]
  expect forwarded_reasons([write_x, down, back, write_x]).is_empty()
  expect forwarded_reasons([down, "write block=y", back]).is_empty()
  expect forwarded_reasons([down, "down disk=a1", "down disk=b1", "down disk=c1", write_x, back])
    == ["nowhere_to_write"]
}

test "a missed write spoils no repair onto another disk, or that starts later" {
  lines: List<Text> = [
    start_copy,
    "3 started repair=other block=x disk=b2",
    "4 down disk=a2",
    "5 write block=x",
    "6 returned disk=a2",
    "7 started repair=later block=x disk=a2",
    "8 write block=x",
    finish_copy,
    "10 finished repair=other",
    "11 finished repair=later",
  ]
  history = history_of(lines, forwards_writes: true)
  expect history.discounted.map(each => each.record.at) == [minute(9)]
  expect history.timelines.items[0].changes.map(change => change.at) == [minute(10), minute(11)]
}

test "a repair that takes the write that its source misses counts, unless the block is destroyed" {
  stale: List<Text> = ["destroyed disk=a1", "down disk=b1", write_x, "returned disk=b1"]
  expect forwarded_reasons(stale).is_empty()
  expect forwarded_reasons(stale + ["down disk=c1"]).is_empty()
  expect forwarded_reasons(stale + ["destroyed disk=c1"]) == ["block_destroyed"]
}

test "forwarding leaves the other reasons that a repair doesn't count" {
  (event, reason) = each(
    ("destroyed disk=b1", "source_destroyed"),
    ("corrupt block=x disk=b1", "source_destroyed"),
    ("destroyed disk=a2", "target_destroyed"),
    ("down disk=a2", "target_down"),
  )
  expect forwarded_reasons([write_x, event, write_x]) == [reason]
  expect forwarded_reasons([write_x, "deleted block=x"]) == ["block_deleted"]

  lines: List<Text> = [
    "0 down disk=b1",
    "1 write block=x",
    "2 returned disk=b1",
    start_copy,
    "4 write block=x",
    finish_copy,
  ]
  expect reasons(lines, forwards_writes: true) == ["no_source"]
}

test "a block can only be created under a new name, and on a disk that's in service" {
  create_z = "3 created block=z disk=a1;b1"
  used = "is created, but that name has been used before"
  expect refusal(["1 created block=x disk=a2"]) == "log.csv:2: block x {used}"
  expect refusal(["4 created block=z disk=a2", create_z]) == "log.csv:2: block z {used}"
  expect refusal([create_z, "3 deleted block=z", create_z]) == "log.csv:4: block z {used}"
  expect refusal(["1 down disk=a1", "2 destroyed disk=b1", create_z])
    == "log.csv:4: block z is created, but none of its disks is in service"
}

test "a record is refused if it's applied before its block's creation" {
  event =
    each("write", "deleted", "dropped disk=a1", "corrupt disk=a1", "queued", "started disk=a2")
  (record, create_z) = ("3 {event} block=z repair=r", "3 created block=z disk=a1")
  expect refusal([record, create_z]) == "log.csv:2: block z hasn't been created yet"
  expect refusal([create_z, record]) == "accepted"
  expect refusal([start_copy, "3 {each("finished", "canceled")} repair=r block=z", create_z])
    == "log.csv:3: repair r is for block x"
}

test "nothing changes a deleted block" {
  later: List<Text> = [
    "5 deleted block=x",
    "5 returned disk=a1",
    "6 dropped block=x disk=b1",
    "7 destroyed disk=c1",
    "8 queued repair=s block=x",
    finish_copy,
  ]
  lines: List<Text> = ["1 down disk=a1", start_copy, "4 deleted block=x"] + later
  history = history_of(lines)
  expect counts(lines) == "2/3" and history.timelines.items[0].deleted == minute(4)
  expect history.failures.all(failure => failure.kind is :outage(_))
}

test "a deleted block's writes and repairs are put down to that, whatever else spoiled them" {
  earlier = each("write block=x", "destroyed disk=b1", "down disk=a2")
  expect reasons([start_copy, "4 {earlier}", "5 deleted block=x", "6 write block=x", finish_copy])
    == ["block_deleted", "block_deleted"]
  expect reasons(["1 destroyed disk=c2", "2 deleted block=y", "3 write block=y"])
    == ["block_deleted"]
}

test "a repair's records have to come in order, and its name can then be used again" {
  queue = "2 queued repair=r block=x"
  expect refusal([finish_copy]) == "log.csv:2: repair r ends, but isn't waiting or running"
  expect refusal([queue, finish_copy]) == "log.csv:3: repair r finishes, but hasn't started"
  expect refusal([queue, queue])
    == "log.csv:3: repair r is queued, but is already waiting or running"
  expect refusal([start_copy, start_copy]) == "log.csv:3: repair r is already running"
  expect refusal([queue, "3 started repair=r block=y disk=a2"])
    == "log.csv:3: repair r was queued for block x"
  expect refusal([queue, "2 canceled repair=r", start_copy, finish_copy]) == "accepted"
}

test "a repair can't finish on another disk than it started on" {
  expect refusal([start_copy, "9 finished repair=r block=x disk=b2"])
    == "log.csv:3: repair r was started with disk a2"
}

// Returns a cell such as "disk=a2" from a line, or none if it's blank.
fn cell_of(line: Str, column: Str) -> Str? {
  line.words().first_where(word => word.starts_with("{column}=") and not word.ends_with("="))
}

test "a repair's end may repeat its details, but not change them" (seed: u64, length: u8) {
  story = model.make_story(seed, length / 4)
  (column, names): (Str, List<Text>) = each(
    ("block", ["x0", "x1", "unknown"]),
    ("disk", ["a1", "b1", "unknown"]),
    ("source", ["a1", "b1", "unknown"]),
  )
  for at, line in story.lines {
    if line.words().get(1) is not some("finished" | "canceled") { continue }

    earlier = story.lines[..at]
    opening = earlier.last_where(each => cell_of(each, "repair") == cell_of(line, "repair"))
      else panic("a repair begins before it ends")
    known = cell_of(opening, column)
    for name in names {
      cell = "{column}={name}"
      ending = "{line} {cell}"
      history: History? = replayed(
        story.blocks,
        earlier + [ending],
        story.forwards_writes,
      ) catch InvalidInput(e) {
        expect e.place.line == at + 2
        none
      }

      expect (history is not none) == (name != "unknown" and (known else cell) == cell)
      if history is some(accepted) {
        expect accepted.timelines
          == replayed(story.blocks, earlier + [line], story.forwards_writes).timelines
      }
    }
  }
}

test "every block's timeline agrees with the model" (seed: u64, length: u8) {
  story = model.make_story(seed, length / 2)
  timelines = replayed_story(story).timelines.items
  expect timelines.size == story.known_blocks().size
  for block, timeline in timelines {
    var expected = story.life(block).map(frame => (minute(frame.minute), frame.counts[block]))
    expected.dedup_by(step => step.1)
    expect expected[0].1 == counts_of(timeline.starting_margin)
    expect if block < story.blocks.size {
      timeline.origin is :placed
    } else {
      timeline.origin is :created(at, _) and at == expected[0].0
    }

    expect timeline.changes.map(change => (change.at, counts_of(change.margin))) == expected[1..]
    expect timeline.deleted
      == story.frames
        .first_where(frame => frame.stages[block] == :deleted)
        .map(frame => minute(frame.minute))
  }
}

test "the records that didn't count agree with the model" (seed: u64, length: u8) {
  story = model.make_story(seed, length / 2)

  // The first frame has no record, as the first line of the log is its header.
  var lines = List<Int>()
  for at, frame in story.frames {
    if frame.is_discounted { lines.push(at + 1) }
  }

  expect replayed_story(story).discounted.map(each => each.record.line) == lines
}

test "a reason tells destroyed, unreachable and deleted data apart" (seed: u64, length: u8) {
  story = model.make_story(seed, length)
  for Discounted { record, block, reason } in replayed_story(story).discounted {
    frame = story.frames[record.line - 1]
    is_deleted = frame.stages[Int(block)] == :deleted
    level = if is_deleted { "deleted" } else { model.level_of(frame.counts[Int(block)]) }
    expect (reason.message == "the block had been deleted") == is_deleted
    expect (reason.message == "the block had been destroyed") == (level == "destroyed")
    expect reason.message.contains("reachable")
      == (level == "unreachable" and record.event is :write(_))
  }
}

test "a return that's refused is told what the log says of its disk" (seed: u64, length: u8) {
  story = model.make_story(seed, length / 2)
  (disk, name) = each((0, "a1"), (3, "b2"))
  last_out = story.frames.find_last_where(frame => frame.failure[disk] is not none)
  refused = "log.csv:{story.lines.size + 2}: disk {name} returns, but"
  expected = match last_out.map(at => story.frames.get(at + 1)?.minute) {
    none => "{refused} no earlier record has it failing"
    some(none) => "accepted"
    some(some(back)) => "{refused} hasn't failed since it returned at {minute(back)}"
  }

  lines = story.lines + ["999 returned disk={name}"]
  expect refusal(lines, story.blocks) == expected
}
