import ./helpers { Small, counts_of, minute, replayed, replayed_story }
import ./model

fn spans(block: Str, lines: [Text], policy: Policy = Policy {}) -> List<(Moment, Moment?)> {
  find(replayed([block], lines), policy).map(shortage => (shortage.began, shortage.ended))
}

test "a shortage lasts until the block is back at its target, or the logs end" {
  lines: List<Text> = ["1 down disk=a1", "4 returned disk=a1", "7 destroyed disk=b1"]
  expect spans("x a1 b1 c1", lines) == [(minute(1), some(minute(4))), (minute(7), none)]
  expect spans("x a1 b1 c1", lines, Policy { copies: 2 }).is_empty()
}

test "a repair into the same rack doesn't end a shortage of racks" {
  lines: List<Text> = [
    "1 destroyed disk=b1",
    "2 started repair=r block=x disk=a2",
    "3 finished repair=r",
  ]
  expect spans("x a1 b1", lines) == [(minute(1), none)]
  expect spans("x a1 b1", lines, Policy { racks: 1 }) == [(minute(1), some(minute(3)))]
}

test "a block that starts in one rack has a separate shortage for each outage" {
  lines: List<Text> = [
    "1 down disk=a1", "2 returned disk=a1", "8 down disk=a2", "9 returned disk=a2",
  ]
  expect spans("x a1 a2", lines) == [(minute(1), some(minute(2))), (minute(8), some(minute(9)))]
}

test "the time at the worst level adds up every visit to it" {
  lines: List<Text> = [
    "1 down disk=a1",
    "2 down disk=b1",
    "5 returned disk=b1",
    "6 down disk=c1",
    "10 returned disk=c1",
  ]
  shortage = find(replayed(["x a1 b1 c1"], lines), Policy {})[0]
  expect counts_of(shortage.worst) == (1, 1, 3) and shortage.worst_at == minute(2)
  expect shortage.time_at_level == 7m and shortage.failures.size == 3
}

test "a block is on its last copy from the outage, though a missed write makes that worse" {
  lines: List<Text> = ["1 down disk=a1", "5 write block=x", "6 returned disk=a1", "9 write block=x"]
  shortage = find(replayed(["x a1 b1"], lines), Policy {})[0]
  expect counts_of(shortage.worst) == (1, 1, 1) and shortage.worst_at == minute(5)
  expect shortage.reached_level == minute(1) and shortage.time_at_level == 8m
}

test "a deletion ends a shortage and its time at that level, and begins none" {
  lines: List<Text> = ["1 down disk=a1", "4 deleted block=x", "9 destroyed disk=b1"]
  expect spans("x a1 b1", lines) == [(minute(1), some(minute(4)))]
  expect find(replayed(["x a1 b1"], lines), Policy {})[0].time_at_level == 3m
  expect spans("x a1 b1", lines[1..]).is_empty()
}

test "the shortages agree with the model" (seed: u64, length: u8, copies: Small?, racks: Small) {
  story = model.make_story(seed, length / 2)
  gaps = story.gaps(copies, racks)
  shortages = find(replayed_story(story), Policy { copies, racks })
  expect shortages.size == gaps.size
  for at, gap in gaps {
    shortage = shortages[at]
    counts = gap.frames.map(frame => story.frames[frame].counts[gap.block])
    worst = gap.frames.filter(frame => story.frames[frame].counts[gap.block] == counts.min())
    level = model.level_of(story.frames[worst[0]].counts[gap.block])
    at_level =
      gap.frames.filter(frame => model.level_of(story.frames[frame].counts[gap.block]) == level)
    next_frame = story.frames.get(gap.frames[0] + gap.frames.size)
    expect Int(shortage.block) == gap.block
    expect shortage.began == minute(story.frames[gap.frames[0]].minute)
    expect shortage.ended == next_frame.map(frame => minute(frame.minute))
    expect shortage.failures.map(id => Int(id)) == story.failures_in(gap).keys().sorted()
    expect not shortage.failures.is_empty()
    expect counts_of(shortage.worst) == counts.min()
    expect shortage.worst_at == minute(story.frames[worst[0]].minute)
    expect shortage.worst.level().label == level
    expect shortage.reached_level == minute(story.frames[at_level[0]].minute)
    expect shortage.time_at_level == 1m * at_level.sum(frame => story.length_of(frame))
  }
}
