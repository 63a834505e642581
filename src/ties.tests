import ./helpers { Replayed, log_of, replay_sheets }
import ./model
import ./sheet { Sheet }

// Lists each guess as its write and the record that it ties with, such as "1:2~0:3".
fn guesses_in(blocks: [Text], sheets: [Sheet], forwards_writes: Bool = false) -> List<Text> {
  Replayed { logs, history, .. } = replay_sheets(blocks, sheets, forwards_writes)
  history.guesses.map(guess => {
    write = logs.records[guess.write]
    other = logs.records[guess.other]
    expect write.event == :write(guess.block)
    "{write.file}:{write.line}~{other.file}:{other.line}"
  })
}

fn guesses(logs: [List<Text>]) -> List<Text> {
  guesses_in(["x a1 b1", "y c1"], logs.map(lines => log_of(lines)))
}

const write_x = "5 write block=x"

test "a write ties with news of a disk that has its block, but only in another log" {
  event = each("down", "destroyed", "returned")
  news = "5 {event} disk=a1"
  expect guesses([["1 down disk=a1", news], [write_x]]) == ["1:2~0:3"]
  expect guesses([[write_x], ["1 down disk=a1", news]]) == ["0:2~1:3"]
  expect guesses([["1 down disk=a1", news, write_x]]).is_empty()
  expect guesses([["1 down disk=a1", news], ["5 write block=y"]]).is_empty()
}

test "a write ties with the loss of any copy of its block, whether or not there was one" {
  gone = "5 {each("dropped", "corrupt")} disk={each("a1", "c2")}"
  expect guesses([["{gone} block=x"], [write_x]]) == ["1:2~0:2"]
  expect guesses([["{gone} block=x", write_x]]).is_empty()
  expect guesses([["{gone} block=y"], [write_x]]).is_empty()
}

test "a record in the write's own log doesn't hide one in another" {
  expect guesses([["5 down disk=a1", write_x], ["5 returned disk=a1", write_x]])
    == ["0:3~1:2", "1:3~0:2"]
}

test "a write that didn't count can still be a guess" {
  expect guesses([["5 down disk=c1"], ["5 write block=y"]]) == ["1:2~0:2"]
}

test "the copies that matter are those from before the first record of the write's second" {
  expect guesses([["5 destroyed disk=a1", write_x], ["5 returned disk=a1"]]) == ["0:3~1:2"]
  expect guesses([["4 destroyed disk=a1", write_x], ["5 returned disk=a1"]]).is_empty()

  repair: List<Text> = ["1 started repair=r block=x disk=a2", "5 finished repair=r", write_x]
  expect guesses([repair, ["5 down disk=a2"]]).is_empty()
}

test "a repair's finish is about the block that it was last started for" {
  start = "1 started repair=r block=x disk=a2"
  again: List<Text> = [
    "5 finished repair=r",
    "5 started repair=r block=y disk=a2",
    "5 write block=y",
  ]
  expect guesses([[start], again, ["5 finished repair=r"], [write_x]]) == ["1:4~2:2", "3:2~1:2"]
  expect guesses([[start, "5 canceled repair=r", "5 queued repair=r block=x"], [write_x]])
    .is_empty()
}

fn forwarded_guesses(logs: [List<Text>]) -> List<Text> {
  guesses_in(["x a1 b1"], logs.map(lines => log_of(lines)), forwards_writes: true)
}

const start_r = "1 started repair=r block=x disk=a2"

test "a forwarded write ties with news of its repair's target, spoiled or not" {
  repair: List<Text> = [
    start_r,
    "5 down disk=a2",
    "7 returned disk=a2",
    "8 destroyed disk=a2",
    "9 finished repair=r",
  ]
  writes: List<Text> = [write_x, "7 write block=x", "8 write block=x"]
  expect forwarded_guesses([repair, writes]) == ["1:2~0:3", "1:3~0:4", "1:4~0:5"]
  expect forwarded_guesses([repair + writes]).is_empty()
  expect guesses([repair, writes]).is_empty()
}

test "the targets that matter are those from before the first record of the write's second" {
  news: List<Text> = ["5:00.5 down disk=a2"]
  expect forwarded_guesses([[start_r, "5 canceled repair=r", write_x], news]) == ["0:4~1:2"]
  expect forwarded_guesses([[start_r, "4 canceled repair=r", write_x], news]).is_empty()
  expect forwarded_guesses([["5 started repair=r block=x disk=a2", write_x], news]).is_empty()
}

test "a disk is a target until its last repair ends, even if the block is deleted" {
  other = "2 started repair=s block=x disk=a2"
  log: List<Text> = [start_r, other, "3 canceled repair=r", "4 deleted block=x", "5 down disk=a2"]
  expect forwarded_guesses([log, [write_x]]) == ["1:2~0:6"]
}

test "times tie only if they're in the same printed second, in any zone" {
  (time, is_tied) = each(
    ("02:10:00.000000100Z", true),
    ("03:10:00.0000001+01:00", true),
    ("02:10:00.000000101Z", true),
    ("02:10:00Z", true),
    ("02:10:00.999999999Z", true),
    ("02:09:59.999999999Z", false),
    ("02:10:01Z", false),
    ("02:10:01.000000100Z", false),
  )
  day = each("2026-12-09", "1969-12-31")
  disks = Sheet { name: "disks", contents: "time,event,disk\n{day}T{time},down,a1" }
  contents = "time,event,block\n{day}T02:10:00.000000100Z,write,x"
  expect guesses_in(["x a1"], [disks, Sheet { name: "writes", contents }]).size == Int(is_tied)
}

test "the writes whose order is a guess agree with the model" (seed: u64, length: u8) {
  story = model.make_story(seed, length / 2)
  split = story.split(seed, tick: each(1, 4, 30))
  sheets = split.logs.map(lines => log_of(lines))
  expect guesses_in(story.blocks, sheets, story.forwards_writes) == story.guesses(split)
    .map(guess => "{split.places[guess.write].text()}~{split.places[guess.other].text()}")
}
