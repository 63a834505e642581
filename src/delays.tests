import tasks
import ./helpers { Small, counts_of, minute, replayed, replayed_story }
import ./model

// Block x is on its last copy from minute 1, and y still has two.
const failures: List<Text> = ["0 destroyed disk=a1", "1 destroyed disk=b1"]
const queue_x = "2 queued repair=urgent block=x"
const start_x = "9 started repair=urgent block=x disk=a2"

// Returns each delayed repair's name, its time behind, and how many passed it.
fn delays_in(lines: [Text]) -> List<(Text, Duration, Int)> {
  history = replayed(["x a1 b1 c1", "y a1 b2 c2"], failures + lines)
  find(history, Policy {})
    .map(delay => (history.repairs[delay.wait.repair].name, delay.time_behind, delay.passed_by))
}

test "a repair is delayed by less urgent work that starts ahead of it" {
  other = ["4 started repair=r block=y disk=a2", "7 finished repair=r"]
  expect delays_in([queue_x, other[0], other[1], start_x]) == [("urgent", 3m, 1)]
}

test "work that was already running delays a repair, but hasn't passed it" {
  expect delays_in(["1 started repair=r block=y disk=a2", queue_x, start_x]) == [("urgent", 7m, 0)]
}

test "repairs that run side by side count once toward the time" {
  others = ["3 started repair=r block=y disk=a2", "5 started repair=s block=y disk=c1"]
  expect delays_in([queue_x, others[0], others[1], start_x]) == [("urgent", 6m, 2)]
}

test "the delay stops once the other block is as close to loss" {
  other = "3 started repair=r block=y disk=a2"
  expect delays_in([queue_x, other, "5 destroyed disk=b2", start_x]) == [("urgent", 2m, 1)]
}

test "a repair with nothing to copy from isn't delayed by the queue" {
  other = "3 started repair=r block=y disk=a2"
  expect delays_in([queue_x, "2 down disk=c1", other, "9 returned disk=c1", start_x]).is_empty()
}

test "a repair that never starts waits until the logs end" {
  other = "3 started repair=r block=y disk=a2"
  expect delays_in([queue_x, other, "20 finished repair=r"]) == [("urgent", 17m, 1)]
}

test "a repair isn't behind anything once its block is deleted" {
  other = "3 started repair=r block=y disk=a2"
  expect delays_in([queue_x, other, "5 deleted block=x", start_x]) == [("urgent", 2m, 1)]
  expect delays_in([queue_x, other, "3 deleted block=x", "4 deleted block=y", start_x]).is_empty()
}

test "a deleted block's repair is less urgent than any other, however close that block came" {
  destroy_y: List<Text> = [
    "1 destroyed disk=b2",
    "1 destroyed disk=c2",
    "1 started repair=r block=y disk=a2",
  ]
  later: List<Text> = [queue_x, "5 deleted block=y", "7 started repair=s block=y disk=a2", start_x]
  expect delays_in(destroy_y + later) == [("urgent", 4m, 1)]
}

// Counts the delays, and fails if that takes more than a few kilobytes for each record.
fn count_cheaply(lines: [Text]) -> Int {
  history = replayed(["x a1 b1 c1", "y a2 b2 c2"], lines)
  tasks.isolated(
    limits: tasks.Limits { memory: lines.size * 2000 },
    () => find(history, Policy {}).size,
  )
}

test "repairs that pile up in the queue take little memory" {
  lines = List.filled_by(700, turn => turn).flat_map(turn => [
    "{2 * turn} down disk=a1",
    "{2 * turn} queued repair=r{turn} block=x",
    "{2 * turn + 1} returned disk=a1",
  ])
  expect count_cheaply(lines) == 0
}

// However long they wait or run, and whether they're behind other work or ahead of it.
test "no backlog of repairs takes much memory" {
  turns = 500
  (wait, run) = (each(0, turns / 2, 2 * turns), each(0, turns / 2, 2 * turns))
  is_y_urgent = each(false, true)
  var lines: List<Text> = if is_y_urgent {
    ["0 down disk=a2", "0 down disk=b2", "0 queued repair=y block=y"]
  } else {
    ["0 started repair=y block=y disk=a1"]
  }

  for turn in 0..turns {
    lines.push("{2 * turn} down disk=a1")
    lines.push("{2 * turn} queued repair=r{turn} block=x")
    lines.push("{2 * turn + 1} returned disk=a1")
    lines.push("{2 * (turn + wait)} started repair=r{turn} block=x disk=a2")
    lines.push("{2 * (turn + wait + run)} canceled repair=r{turn}")
  }

  expect count_cheaply(lines)
    == if is_y_urgent { Int(run > 0) } else if wait > 0 { turns } else { 0 }
}

test "the delays agree with the model" (seed: u64, length: u8, copies: Small?, racks: Small) {
  story = model.make_story(seed, length / 2)
  expected = story.holdups(copies, racks).group_by(holdup => holdup.repair)
  delays = find(replayed_story(story), Policy { copies, racks })
  expect delays.map(delay => Int(delay.wait.repair)).sorted() == expected.keys().sorted()
  expect delays
    .map(delay => (counts_of(delay.margin), -delay.time_behind, delay.at, delay.wait.repair))
    .is_sorted()
  for delay in delays {
    holdups = expected.get(Int(delay.wait.repair)) else panic("the repairs are the same")
    worst = holdups.min_by(holdup => holdup.counts) else panic("a group isn't empty")
    expect delay.time_behind == 1m * holdups.sum(holdup => story.length_of(holdup.frame))
    expect delay.passed_by == holdups.sum(
      holdup => holdup.ahead.count(
        other => story.start_minute(other) == story.frames[holdup.frame].minute
      )
    )
    expect counts_of(delay.margin) == worst.counts
    expect delay.at == minute(story.frames[worst.frame].minute)
    expect worst.ahead.min_by(other => (story.steady_since(other, worst.frame), other))
      == Int(delay.behind.repair)
  }
}
