import ./helpers { Small, counts_of, minute, replayed, replayed_story }
import ./model
import ./policy { Policy }
import ./shortages

fn episodes_of(blocks: [Text], lines: [Text]) -> List<Episode> {
  find(shortages.find(replayed(blocks, lines), Policy {}))
}

// Returns the numbers of each episode's failures, from the closest episode down.
fn ranking(blocks: [Text], lines: [Text]) -> List<List<Int>> {
  episodes_of(blocks, lines).map(episode => episode.failures.map(id => Int(id)))
}

test "failures are joined by a block that they share, and not by their timing" {
  lines: List<Text> = ["1 down disk=a1", "2 down disk=b1", "3 down disk=c1"]
  expect ranking(["x a1 a2", "y b1 b2", "z c1 c2"], lines) == [[0], [1], [2]]
  expect ranking(["x a1 b1", "y b1 c1"], lines) == [[0, 1, 2]]
}

test "a failure after a block has recovered begins a new episode" {
  lines: List<Text> = [
    "1 destroyed disk=a1",
    "2 started repair=r block=x disk=a2",
    "3 finished repair=r",
    "4 destroyed disk=b1",
  ]
  episodes = episodes_of(["x a1 b1 c1"], lines)
  expect episodes.map(episode => (episode.began(), episode.ended()))
    == [(minute(1), some(minute(3))), (minute(4), none)]
}

test "destroyed ranks above unreachable, and a destroyed copy above one that's down" {
  lines: List<Text> = ["1 down disk=a1", "2 destroyed disk=b1"]
  expect ranking(["x a1", "y b1"], lines) == [[1], [0]]
  expect ranking(["x a1 c1", "y b1 c1"], lines) == [[1], [0]]
}

test "equally close episodes are ranked by their blocks, and then by their time" {
  lines: List<Text> = [
    "1 down disk=a1", "2 returned disk=a1", "3 down disk=b1", "9 returned disk=b1",
  ]
  expect ranking(["x a1 c1", "y b1 c1"], lines) == [[1], [0]]
  expect ranking(["x a1 c1", "y b1 c1", "z a1 c2"], lines) == [[0], [1]]
}

test "ties are broken as the model does" (seed: u64, length: u8, copies: Small?) {
  story = model.make_story(seed, length / 2)
  expected = story.group(story.gaps(copies, 2)).map(group => {
    calls = group.map(gap => (gap.block, story.closest_call(gap)))
    (worst, time, at) = calls.map(call => call.1).min() else panic("a group isn't empty")
    blocks = Set.of(calls.filter(call => call.1.0 == worst).map(call => call.0))
    (worst, -blocks.size, 1m * time, minute(at))
  })

  actual = find(shortages.find(replayed_story(story), Policy { copies })).map(episode => {
    closest = episode.closest()
    (counts_of(closest.worst), -episode.blocks_at_worst, -closest.time_at_level, closest.worst_at)
  })

  expect actual == expected.sorted()
}

test "the episodes agree with the model" (seed: u64, length: u8, copies: Small?, racks: Small) {
  story = model.make_story(seed, length / 2)
  expected = story.group(story.gaps(copies, racks)).map(
    group => (
      group.flat_map(gap => gap.frames.map(at => story.frames[at].counts[gap.block])).min(),
      Set.of(group.flat_map(gap => story.failures_in(gap).keys())).keys().sorted(),
      group.map(gap => (gap.block, minute(story.frames[gap.frames[0]].minute))).sorted(),
    )
  )
  actual = find(shortages.find(replayed_story(story), Policy { copies, racks })).map(
    episode => (
      some(counts_of(episode.closest().worst)),
      episode.failures.map(id => Int(id)),
      episode.shortages.map(shortage => (Int(shortage.block), shortage.began)).sorted(),
    )
  )
  expect actual.sorted_by(each => each.1) == expected.sorted_by(each => each.1)
  expect actual.filter_map(each => each.0).is_sorted()
}
