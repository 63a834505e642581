// These tests read the report's text, and compare what it says with the model.
import ./helpers { Replayed, Small, log_of, named_log, replay_sheets, replayed_story }
import ./history { Repair }
import ./model { Story }
import ./sheet { Sheet }

// Returns the report's lines, without the padding that lines up its tables.
fn printed(story: Story, policy: Policy) -> List<Text> {
  printed_from(story, [log_of(story.lines)], policy)
}

fn printed_from(story: Story, sheets: [Sheet], policy: Policy) -> List<Text> {
  Replayed { cluster, logs, history } = replay_sheets(story.blocks, sheets, story.forwards_writes)
  text = Report { cluster, logs, history, policy }.text(1000)
  text.lines().map(line => line.words().list().join(" "))
}

fn clock(minute: Int) -> Text {
  "1970-01-01 {(minute / 60).zero_pad(2)}:{(minute % 60).zero_pad(2)}:00"
}

fn failure_times(story: Story, failure: Int) -> Text {
  if story.copy_lost_in(failure) is some(gone) {
    return "copy of {gone.block} {gone.word} {clock(gone.minute)}"
  }

  outage = story.outage(failure)
  down = "down {clock(outage.began)}"
  destroyed =
    outage.destroyed else return down + (outage.returned.map(at => ", back {clock(at)}") else "")

  before = if destroyed == outage.began { "" } else { "{down}, " }
  after = outage.returned.map(at => ", replaced {clock(at)}") else ""
  "{before}destroyed {clock(destroyed)}{after}"
}

// The rows that the table of copies should have for a gap, in order of disk.
fn copy_rows(story: Story, gap: model.Gap) -> List<Text> {
  story.copies_at_worst(gap).map(each => {
    failure = each.failure.map(id => " {failure_times(story, id)}") else ""
    row = "{each.disk} (rack {each.disk[..1]}) {each.fate}{failure}"
    if each.fate != "stale" { return row }

    gone = story.gone_since_stale(gap, each.disk)
    ending = gone.map(record => ", {record.word} {clock(record.minute)}") else ""
    if row.contains("destroyed") { return row + ending }

    destroyed = story.destroyed_since(each.failure else panic("a stale copy has a failure"))
    row + (destroyed.map(at => ", destroyed {clock(at)}") else "") + ending
  })
}

test "each episode's table names each copy's fate and failure" (seed: u64, length: u8) {
  story = model.make_story(seed, length / 2)
  gaps = story.gaps(none, 2)
  found = shortages.find(replayed_story(story), Policy {})
  lines = printed(story, Policy {})
  for at, episode in episodes.find(found) {
    gap = gaps[found.find(episode.closest()) else panic("an episode's shortages were found")]
    worst = story.frames[story.worst_frame(gap)]
    level = model.level_of(worst.counts[gap.block]).upper_ascii()
    title = lines.find_where(line => line.starts_with("#{at + 1} ")) else panic("it's left out")
    expect lines[title].starts_with("#{at + 1} {level}: block x{gap.block} at ")
    expect lines[title + 1].starts_with("Copies at its closest, {clock(worst.minute)}: ")

    rest = lines[title + 2..]
    rows = rest[..rest.find_where(line => not line.contains("(rack ")) else rest.size]
    expect rows.sorted() == copy_rows(story, gap)
  }
}

// Such as "2 blocks (x0, x3)".
fn blocks_where(is_listed: fn(Int) -> Bool) -> Text {
  names = model.all_blocks.filter(block => is_listed(block)).map(block => "x{block}")
  if names.is_empty() { return "none" }
  "{names.size} {if names.size == 1 { "block" } else { "blocks" }} ({names.join(", ")})"
}

// Returns what follows the label, or "none" if no line has it.
fn listed_after(lines: [Text], label: Str) -> Str {
  lines.filter_map(line => line.strip_prefix("{label} ")).first() else "none"
}

// The lines that an episode should end with, when `closest` is the gap that heads it.
fn episode_ending(story: Story, group: [model.Gap], closest: model.Gap) -> List<Text> {
  in_table = Set.of(story.copies_at_worst(closest).filter_map(each => each.failure))
  failures = Set.of(group.flat_map(gap => story.failures_in(gap).keys()))
  var lines = failures.difference(in_table).keys().sorted().map(id => {
    disk = story.copy_lost_in(id)?.disk else story.outage(id).disk
    "{disk} (rack {disk[..1]}) {failure_times(story, id)}"
  })

  if not lines.is_empty() { lines.insert(0, "Other failures in this episode:") }

  frames = group.flat_map(gap => gap.frames).sorted()
  began = story.frames[frames[0]].minute
  lines.push(match story.frames.get(frames[frames.size - 1] + 1)?.minute {
    some(ended) => "From {clock(began)} to {clock(ended)} ({duration(1m * (ended - began))})"
    none => "From {clock(began)}, and still short when the logs end"
  })

  lines
}

test "each episode shows all its failures, and its span" (seed: u64, length: u8, copies: Small?) {
  story = model.make_story(seed, length / 2)
  gaps = story.gaps(copies, 2)
  groups = story.group(gaps)
  found = shortages.find(replayed_story(story), Policy { copies })
  lines = printed(story, Policy { copies })
  for at, episode in episodes.find(found) {
    closest = gaps[found.find(episode.closest()) else panic("an episode's shortages were found")]
    group = groups.first_where(each => each.has(closest)) else panic("every gap is in a group")
    title = lines.find_where(line => line.starts_with("#{at + 1} ")) else panic("it's left out")
    rest = lines[title + 2 + story.copies_at_worst(closest).size..]
    ending = rest[..rest.find("") else rest.size]
    expect ending.filter(line => not line.starts_with("Fell short: "))
      == episode_ending(story, group, closest)
  }
}

test "the outcome lists each block at its worst level" (seed: u64, length: u8, copies: Small?) {
  story = model.make_story(seed, length / 2)
  lines = printed(story, Policy { copies })
  gaps = story.gaps(copies, 2)
  while_short = model.all_blocks.map(block => {
    frames = gaps.filter(gap => gap.block == block).flat_map(gap => gap.frames)
    frames.map(at => story.frames[at].counts[block])
  })

  for level in ["destroyed", "unreachable", "last copy", "one rack", "degraded"] {
    expect listed_after(lines, level) == blocks_where(
      block => while_short[block].min() is some(worst) and model.level_of(worst) == level
    )
  }

  last = story.frames[story.frames.size - 1]
  expect lines[0].starts_with("{story.known_blocks().size} block")
  expect listed_after(lines, "Created:") == blocks_where(
    block => story.frames[0].stages[block] == :to_come and story.known_blocks().has(block)
  )
  expect listed_after(lines, "Deleted:") == blocks_where(block => last.stages[block] == :deleted)
  expect listed_after(lines, "STILL UNREACHABLE when the logs end:")
    == blocks_where(block => model.level_of(last.counts[block]) == "unreachable")

  // Whatever the target, destroyed data is never left out, and nor is data that had only one copy.
  expect listed_after(lines, "Left with one surviving copy, reachable or not:")
    == blocks_where(block => story.life(block).map(frame => frame.counts[block].2).min() == 1)
  expect listed_after(lines, "destroyed") == blocks_where(block => story.was_destroyed(block))
}

test "each delayed repair is printed, with its episode" (seed: u64, length: u8, copies: Small?) {
  story = model.make_story(seed, length / 2)
  history = replayed_story(story)
  found = shortages.find(history, Policy { copies })
  ranked = episodes.find(found)
  gaps = story.gaps(copies, 2)
  var expected = List<Text>()
  for repair, holdups in story.holdups(copies, 2).group_by(holdup => holdup.repair) {
    worst = holdups.min_by(holdup => holdup.counts) else panic("a group isn't empty")
    Repair { name, block, .. } = history.repairs[repair]
    gap = gaps.find_where(each => each.block == Int(block) and each.frames.has(worst.frame))
    episode = ranked.find_where(each => gap is some(at) and each.shortages.has(found[at]))
    number = episode.map(at => ", in episode #{at + 1}") else ""
    expected.push("{name} for block x{Int(block)}{number}")
  }

  titles = printed(story, Policy { copies }).filter(line => line.words().get(1) == "for")
  expect titles.sorted() == expected.sorted()
}

// Each log's name is its position.
fn sheets_of(logs: [List<Text>]) -> List<Sheet> {
  List.filled_by(logs.size, at => named_log("{at}", logs[at]))
}

test "each write whose order is a guess is counted and listed" (seed: u64, length: u8) {
  story = model.make_story(seed, length / 2)
  split = story.split(seed, tick: each(1, 10))
  rows = story.guesses(split).map(guess => {
    (write, other) = (split.places[guess.write], split.places[guess.other])
    order = if guess.write < guess.other { "before" } else { "after" }
    "{write.text()} block x{guess.block} taken {order} {other.text()}"
  })

  lines = printed_from(story, sheets_of(split.logs), Policy {})
  expect lines.filter(line => line.contains(" taken ")) == rows
  expect lines.has("Writes whose order is a guess") == not rows.is_empty()
  expect listed_after(lines, "The order of") == match rows.size {
    0 => "none"
    1 => "1 write is a guess, which may change this outcome."
    else => "{rows.size} writes is a guess, which may change this outcome."
  }
}

// A write that has the time of its block's creation or deletion keeps its place, since that tie is
// never flagged.
fn is_movable_write(story: Story, line: Str) -> Bool {
  [time, "write", block] = line.words().list() else return false
  not story.lines.any(
    each => each == "{time} deleted {block}" or each.starts_with("{time} created {block} ")
  )
}

// This doesn't use the rule for ties, so that it would notice a kind that the rule leaves out.
test "with no warning, it doesn't matter where the writes are named" (seed: u64, length: u8) {
  story = model.make_story(seed, length / 4)
  writes = story.lines.filter(line => is_movable_write(story, line))
  others = story.lines.filter(line => not is_movable_write(story, line))
  sheets = sheets_of([writes, others])
  writes_first = printed_from(story, sheets, Policy {})
  writes_last = printed_from(story, sheets.reversed(), Policy {})
  if not (writes_first + writes_last).any(line => line.starts_with("The order of ")) {
    expect writes_first.sorted() == writes_last.sorted()
  }
}

// The outcome, from a log of writes and a log of all else, with these seconds after each minute.
fn outcome_with(story: Story, write_seconds: Str, other_seconds: Str) -> List<Text> {
  var logs: List<List<Text>> = [[], []]
  for line in story.lines {
    (file, seconds) = if is_movable_write(story, line) {
      (0, write_seconds)
    } else {
      (1, other_seconds)
    }

    (minute, rest) = line.cut(' ')
    logs[file].push("{minute}:{seconds} {rest else panic("a line has an event")}")
  }

  lines = printed_from(story, sheets_of(logs), Policy {})
  from_outcome = lines[lines.find("Outcome") else panic("a report has an outcome")..]
  from_outcome[..from_outcome.find("") else from_outcome.size]
}

// Nor does this.
test "with no warning, it doesn't matter that a log lost its fractions" (seed: u64, length: u8) {
  story = model.make_story(seed, length / 4)
  (exact, cut) = if each(false, true) {
    (outcome_with(story, "00.4", "00.9"), outcome_with(story, "00.4", "00"))
  } else {
    (outcome_with(story, "00.9", "00.4"), outcome_with(story, "00", "00.4"))
  }

  if not cut.any(line => line.starts_with("The order of ")) { expect cut == exact }
}

// The outcome and the episodes, without what a deletion is meant to end or add.
fn findings(lines: [Text]) -> List<Text> {
  start = lines.find("Outcome") else panic("a report has an outcome")
  end = lines.find_where(line => line.starts_with("Repairs that") or line.starts_with("Finished "))
  lines[start..end else lines.size].filter(line => {
    not (line.is_empty()
      or line.starts_with("STILL UNREACHABLE")
      or line.starts_with("From ")
      or line.ends_with("See the last section."))
  })
}

// This compares two runs, and doesn't ask the model what's true.
test "deleting every block adds no finding, and hides none" (seed: u64, length: u8) {
  story = model.make_story(seed, length / 2)
  last = story.frames[story.frames.size - 1]
  deletions = story.known_blocks().map(block => "{last.minute} deleted block=x{block}")
  later = story.known_blocks().map(block => "999 write block=x{block}")
  ended = Story { ..story, lines: story.lines + deletions + later }
  expect findings(printed(ended, Policy {})) == findings(printed(story, Policy {}))
}

// This too compares two runs.
test "a block that's created before all else is like one that's placed" (seed: u64, length: u8) {
  story = model.make_story(seed, length / 2)
  creations = story.blocks.map(block => {
    words = block.words().list()
    "0 created block={words[0]} disk={words[1..].join(";")}"
  })

  sheets = sheets_of([creations, story.lines])
  as_placed = printed_from(story, sheets[1..], Policy {})
  as_created = printed_from(Story { ..story, blocks: [] }, sheets, Policy {})
  expect as_created[0] == as_placed[0]
  expect as_created[2..].filter(line => not line.starts_with("Created: "))
    == as_placed[2..].filter(line => not line.starts_with("Created: "))
}
