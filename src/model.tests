// A slow, plain model of a cluster, which makes up a log and says what's true after each record.
// It shares no logic with the program: it numbers each block's versions, and recounts everything.
import random

const disk_names: [Str; 6] = ["a1", "a2", "b1", "b2", "c1", "c2"]
const disk_count = disk_names.size
const all_disks: List<Int> = List.filled_by(disk_count, disk => disk)
const block_count = 4
pub const all_blocks: List<Int> = List.filled_by(block_count, block => block)
const no_data = -1

// Racks, usable copies and surviving copies.
pub type Counts = (Int, Int, Int)

pub fn level_of(counts: Counts) -> Str {
  match counts {
    (_, _, 0) => "destroyed"
    (_, 0, _) => "unreachable"
    (_, 1, _) => "last copy"
    (1, _, _) => "one rack"
    else => "degraded"
  }
}

// Which version of a block a disk has.
pub type Holding = latest | older | nothing

pub type Stage = to_come | live | deleted

// The state after a record. Failures and repairs are numbered in order of appearance.
pub data Frame {
  minute: Int,
  stages: List<Stage>,
  counts: List<Counts>,           // All 0 for a block that isn't live.
  holdings: List<List<Holding>>,  // For each block and disk.
  failure: List<Int?>,            // For each disk, the failure that has it out of service.
  copy_failure: Int?,             // The record's own failure, if it took one surviving copy.
  // For each block, the failures through which this record cost it a copy.
  blamed: List<List<Int>>,
  waiting: List<(Int, Int)>,  // Each waiting repair, and its block.
  running: List<(Int, Int)>,
  targets: List<(Int, Int)>,  // Each running repair's block, and the disk that it copies to.
  is_discounted: Bool,        // The record didn't count, or was a creation that missed a disk.
}

// The first frame is the state before any record.
pub data Story {
  forwards_writes: Bool,
  blocks: List<Text> = [],
  lines: List<Text> = [],
  frames: List<Frame> = [],
}

type Copying { target: Int, sources: List<Int>, version: Int }
type Task { number: Int, name: Text, block: Int, copying: Copying? = none }

type World {
  rng: random.Rng,
  has_churn: Bool,  // Without it, only disks, writes and repairs are logged.
  forwards_writes: Bool,
  stages: List<Stage> = [],
  versions: List<List<Int>> = [],  // The version that each block has on each disk.
  latest: List<Int> = List.filled(block_count, 0),
  failure: List<Int?> = List.filled(disk_count, none),
  failure_count: Int = 0,
  tasks: List<Task> = [],
  task_count: Int = 0,
  discounted_count: Int = 0,
}

// Half of all seeds give a story with churn.
pub fn make_story(seed: u64, length: Int) -> Story {
  make_story_with(seed, length, has_churn: seed % 2 == 1)
}

// Only a story with churn creates and deletes blocks, and drops or corrupts copies. A test that
// calls this runs both with and without forwarded writes.
pub fn make_story_with(seed: u64, length: Int, has_churn: Bool) -> Story {
  forwards_writes = each(false, true)
  var world = World { rng: random.new(seed), has_churn, forwards_writes }
  var story = Story { forwards_writes }, minute = 0
  placed = if world.has_churn { world.rng.below(block_count + 1) } else { block_count }
  for block in 0..block_count {
    if block >= placed {
      world.versions.push(List.filled(disk_count, no_data))
      world.stages.push(:to_come)
      continue
    }

    disks = world.draw_disks()
    world.versions.push(all_disks.map(disk => if disks.has(disk) { 0 } else { no_data }))
    world.stages.push(:live)
    story.blocks.push("x{block} {disks.map(disk => disk_names[disk]).join(" ")}")
  }

  story.frames.push(world.frame(minute, world))
  while story.lines.size < length {
    before = copy world
    line = world.step() else continue
    minute += world.rng.below(3)  // Records often share a time.
    story.lines.push("{minute} {line}")
    story.frames.push(world.frame(minute, before))
  }

  story
}

fn World.draw_disks(edit self) -> List<Int> {
  var disks = all_disks
  @rng.shuffle(edit disks)
  disks.truncate(1 + @rng.below(4))
  disks
}

fn World.survives(self, block: Int, disk: Int) -> Bool { @versions[block][disk] == @latest[block] }

fn World.is_usable(self, block: Int, disk: Int) -> Bool {
  @survives(block, disk) and @failure[disk] is none
}

fn World.holding(self, block: Int, disk: Int) -> Holding {
  if @survives(block, disk) { return :latest }
  if @versions[block][disk] == no_data { :nothing } else { :older }
}

fn World.counts(self, block: Int) -> Counts {
  (
    [0, 2, 4].count(disk => @is_usable(block, disk) or @is_usable(block, disk + 1)),
    all_disks.count(disk => @is_usable(block, disk)),
    all_disks.count(disk => @survives(block, disk)),
  )
}

fn World.frame(self, minute: Int, before: World) -> Frame {
  is_of_copy = @failure_count > before.failure_count and @failure == before.failure
  copy_failure: Int? = if is_of_copy { before.failure_count } else { none }
  blamed = List.filled_by(block_count, block => all_disks.filter_map(disk => {
    went_away = before.is_usable(block, disk) and not @is_usable(block, disk)
    was_lost = before.survives(block, disk) and not @survives(block, disk)
    if went_away or was_lost { copy_failure else @failure[disk] } else { none }
  }))

  Frame {
    minute,
    stages: @stages,
    counts: List.filled_by(block_count, block => @counts(block)),
    holdings: List.filled_by(
      block_count,
      block => List.filled_by(disk_count, disk => @holding(block, disk)),
    ),
    failure: @failure,
    copy_failure,
    blamed,
    waiting: @tasks.filter(task => task.copying is none).map(task => (task.number, task.block)),
    running: @tasks.filter(task => task.copying is not none).map(task => (task.number, task.block)),
    targets: @tasks.filter_map(task => task.copying.map(copying => (task.block, copying.target))),
    is_discounted: @discounted_count > before.discounted_count,
  }
}

// Returns the record's line, or none if the step that was drawn isn't possible now.
fn World.step(edit self) -> Text? {
  disk = @rng.below(disk_count)
  block = @rng.below(block_count)
  match @rng.below(if @has_churn { 45 } else { 40 }) {
    0 => @destroy(disk)
    1..=4 => {
      @fail_disk(disk)
      "down disk={disk_names[disk]}"
    }
    5..=20 => {
      _ = try @failure[disk].take()
      "returned disk={disk_names[disk]}"
    }
    21..=28 | 40..=44 if @stages[block] == :to_come => @create_next()
    21..=23 => @write(block)
    24..=27 => {
      task = @new_task(block)
      @tasks.push(task)
      "queued repair={task.name} block=x{block}"
    }
    28 => {
      task = @new_task(block)
      @start_task(task, disk)
    }
    29..=39 => @advance_task(disk)
    40..=43 => @remove_copy(block, disk)
    else => {
      @stages[block] = :deleted
      @versions[block] = List.filled(disk_count, no_data)
      "deleted block=x{block}"
    }
  }
}

// Takes the first name that's free, so that names are used again.
fn World.new_task(edit self, block: Int) -> Task {
  var free = 0
  while @tasks.any(task => task.name == "r{free}") { free += 1 }
  @task_count += 1
  Task { number: @task_count - 1, name: "r{free}", block }
}

fn World.fail_disk(edit self, disk: Int) {
  if @failure[disk] is not none { return }
  @failure[disk] = @failure_count
  @failure_count += 1
}

fn World.destroy(edit self, disk: Int) -> Text {
  @fail_disk(disk)
  for edit versions in @versions { versions[disk] = no_data }
  for edit task in @tasks {
    if edit task.copying is some(copying) {
      copying.sources.retain(source => source != disk)
      if copying.target == disk or copying.sources.is_empty() { copying.version = no_data }
    }
  }

  "destroyed disk={disk_names[disk]}"
}

// Blocks are created in the order of their numbers, so those are also their places in the report.
fn World.create_next(edit self) -> Text? {
  block = try @stages.find(:to_come)
  listed = @draw_disks()
  reached = listed.filter(disk => @failure[disk] is none)
  if reached.is_empty() { return none }
  if reached != listed { @discounted_count += 1 }

  @stages[block] = :live
  for disk in reached { @versions[block][disk] = 0 }
  "created block=x{block} disk={listed.map(disk => disk_names[disk]).join(";")}"
}

fn World.remove_copy(edit self, block: Int, disk: Int) -> Text {
  if @survives(block, disk) { @failure_count += 1 }
  @versions[block][disk] = no_data
  for edit task in @tasks {
    if task.block == block and edit task.copying is some(copying) {
      copying.sources.retain(source => source != disk)
      if copying.sources.is_empty() { copying.version = no_data }
    }
  }

  "{if @rng.below(2) == 0 { "dropped" } else { "corrupt" }} block=x{block} disk={disk_names[disk]}"
}

fn World.write(edit self, block: Int) -> Text {
  reached = all_disks.filter(disk => @is_usable(block, disk))
  if reached.is_empty() { @discounted_count += 1 } else { @latest[block] += 1 }
  for disk in reached { @versions[block][disk] = @latest[block] }
  if @forwards_writes and not reached.is_empty() { @forward_write(block) }
  "write block=x{block}"
}

// A write only brings a target up to date if it's in service, and is getting the version before.
fn World.forward_write(edit self, block: Int) {
  for edit task in @tasks {
    if task.block == block and edit task.copying is some(copying) {
      if @failure[copying.target] is none and copying.version == @latest[block] - 1 {
        copying.version += 1
      }
    }
  }
}

fn World.advance_task(edit self, disk: Int) -> Text? {
  if @tasks.is_empty() { return none }
  task = @tasks.remove(@rng.below(@tasks.size))
  if @rng.below(10) == 0 { return "canceled repair={task.name}" }

  block = task.block
  if task.copying is some(Copying { target, version, .. }) {
    is_stored = @failure[target] is none and @counts(block).2 > 0
    if is_stored {
      @versions[block][target] = max(@versions[block][target], version)
    }

    if not is_stored or version != @latest[block] { @discounted_count += 1 }

    return "finished repair={task.name}"
  }

  @start_task(task, disk)
}

fn World.start_task(edit self, task: Task, disk: Int) -> Text {
  block = task.block
  source: Int? = if @rng.below(2) == 0 { none } else { @rng.below(disk_count) }
  readable = all_disks.filter(each => @failure[each] is none and (source else each) == each)
  newest = readable.map(each => @versions[block][each]).max() else no_data
  version = if @failure[disk] is none { newest } else { no_data }
  sources = readable.filter(each => @versions[block][each] == newest)
  @tasks.push(Task { ..task, copying: Copying { target: disk, sources, version } })
  source_name = if source is some(named) { disk_names[named] } else { "" }
  "started repair={task.name} block=x{block} disk={disk_names[disk]} source={source_name}"
}

// The frames in which the block is live.
pub fn Story.life(self, block: Int) -> List<Frame> {
  @frames.filter(frame => frame.stages[block] == :live)
}

// The blocks that the logs place or create.
pub fn Story.known_blocks(self) -> List<Int> {
  all_blocks.filter(block => @frames.any(frame => frame.stages[block] == :live))
}

pub fn Story.was_destroyed(self, block: Int) -> Bool {
  @life(block).any(frame => frame.counts[block].2 == 0)
}

fn Story.wanted(self, block: Int, copies: Int?) -> Int {
  at_first = @life(block)[0].counts[block].1
  copies else (if at_first == 1 { 2 } else { at_first })
}

// A spell in which a block was short. `frames` are the positions of the frames that it covers.
pub data Gap { block: Int, frames: List<Int> }

// A block is short if it has fewer copies or racks than it should, and than it has had before.
pub fn Story.gaps(self, copies: Int?, racks: Int) -> List<Gap> {
  var gaps = List<Gap>()
  for block in @known_blocks() {
    wanted = @wanted(block, copies)
    var was_short = false
    for at, frame in @frames {
      (racks_now, copies_now, _) = frame.counts[block]
      earlier = @frames[..at].map(each => each.counts[block])
      lacks_copies = copies_now < wanted and earlier.any(counts => counts.1 > copies_now)
      lacks_racks = racks_now < min(racks, wanted) and earlier.any(counts => counts.0 > racks_now)
      is_short = frame.stages[block] == :live and (lacks_copies or lacks_racks)
      if is_short and not was_short { gaps.push(Gap { block, frames: [] }) }
      if is_short { gaps[gaps.size - 1].frames.push(at) }
      was_short = is_short
    }
  }

  gaps
}

pub fn Story.failures_in(self, gap: Gap) -> Set<Int> {
  Set.of(gap.frames.flat_map(at => @frames[at].blamed[gap.block]))
}

// The first of the gap's frames in which its block was closest to loss.
pub fn Story.worst_frame(self, gap: Gap) -> Int {
  gap.frames.min_by(at => @frames[at].counts[gap.block]) else panic("a gap has a frame")
}

// Sorts by the gap's worst counts, then the longest at that level, and then the earliest.
pub fn Story.closest_call(self, gap: Gap) -> (Counts, Int, Int) {
  worst = @frames[@worst_frame(gap)]
  level = level_of(worst.counts[gap.block])
  at_level = gap.frames.filter(at => level_of(@frames[at].counts[gap.block]) == level)
  (worst.counts[gap.block], -at_level.sum(at => @length_of(at)), worst.minute)
}

// A copy's disk, what has become of it, and the failure that keeps it from being usable.
pub data Copy { disk: Text, fate: Text, failure: Int? }

// The copies that survive at the gap's worst, and those that it has lost by then.
pub fn Story.copies_at_worst(self, gap: Gap) -> List<Copy> {
  worst = @worst_frame(gap)
  all_disks.filter_map(disk => {
    last_held =
      try @frames[..worst + 1].find_last_where(frame => frame.holdings[gap.block][disk] == :latest)
    if last_held + 1 < gap.frames[0] { return none }

    frame = @frames[min(last_held + 1, worst)]
    fate = match frame.holdings[gap.block][disk] {
      :latest => if frame.failure[disk] is none { "usable" } else { "unreachable" }
      :older => "stale"
      :nothing => "destroyed"
    }

    own_failure = if fate == "destroyed" { frame.copy_failure } else { none }
    Copy { disk: disk_names[disk], fate, failure: own_failure else frame.failure[disk] }
  })
}

// A record that says that one copy is gone. `word` is its event.
pub data Gone { minute: Int, word: Text, block: Text, disk: Text }

fn Story.gone_at(self, record: Int) -> Gone? {
  words = @lines[record].words().list()
  if words[1] is not "dropped" | "corrupt" { return none }
  Gone {
    minute: @frames[record + 1].minute,
    word: words[1],
    block: words[2].trim_prefix("block="),
    disk: words[3].trim_prefix("disk="),
  }
}

// Returns none if the failure is of a whole disk.
pub fn Story.copy_lost_in(self, failure: Int) -> Gone? {
  @gone_at((try @frames.find_where(frame => frame.copy_failure == failure)) - 1)
}

// The first record that says that a copy is gone, since it last went stale before the gap's worst.
pub fn Story.gone_since_stale(self, gap: Gap, disk_name: Str) -> Gone? {
  disk = disk_names.find(disk_name) else panic("no such disk")
  last_held = try @frames[..@worst_frame(gap)].find_last_where(
    frame => frame.holdings[gap.block][disk] == :latest
  )
  for record in last_held..@lines.size {
    gone = @gone_at(record) else continue
    if gone.block == "x{gap.block}" and gone.disk == disk_name { return gone }
  }

  none
}

// A failure's disk, and the minutes in which it began, was first logged as destroyed, and ended.
pub data Outage { disk: Text, began: Int, destroyed: Int?, returned: Int? }

pub fn Story.outage(self, failure: Int) -> Outage {
  first = @frames.find_where(frame => frame.failure.has(failure)) else panic("no such failure")
  last = @frames.find_last_where(frame => frame.failure.has(failure)) else first
  disk = disk_names[@frames[first].failure.find(failure) else panic("the frame has it")]
  wipe = @lines[first - 1..last].find_where(line => line.ends_with("destroyed disk={disk}"))
  Outage {
    disk,
    began: @frames[first].minute,
    destroyed: wipe.map(offset => @frames[first + offset].minute),
    returned: @frames.get(last + 1)?.minute,
  }
}

// The minute of the first record that destroys the failure's disk, once that failure has begun.
pub fn Story.destroyed_since(self, failure: Int) -> Int? {
  first = @frames.find_where(frame => frame.failure.has(failure)) else panic("no such failure")
  disk = @outage(failure).disk
  offset = try @lines[first - 1..].find_where(line => line.ends_with("destroyed disk={disk}"))
  @frames[first + offset].minute
}

// How many minutes a frame lasted.
pub fn Story.length_of(self, at: Int) -> Int {
  if at + 1 == @frames.size { 0 } else { @frames[at + 1].minute - @frames[at].minute }
}

// Adds one gap at a time, merging all the groups that it shares a failure with.
pub fn Story.group(self, gaps: [Gap]) -> List<List<Gap>> {
  var groups = List<List<Gap>>()
  for gap in gaps {
    var merged: List<Gap> = [gap], apart = List<List<Gap>>()
    for group in groups {
      if group.any(other => @failures_in(other).has_any(@failures_in(gap))) {
        merged.extend(group)
      } else {
        apart.push(group)
      }
    }

    groups = apart + [merged]
  }

  groups
}

// A frame through which a repair waited, while the `ahead` repairs ran for blocks that were safer.
pub data Holdup { repair: Int, frame: Int, counts: Counts, ahead: List<Int> }

pub fn Story.holdups(self, copies: Int?, racks: Int) -> List<Holdup> {
  var holdups = List<Holdup>()
  for at, frame in @frames {
    if @length_of(at) == 0 { continue }
    for (repair, block) in frame.waiting {
      counts = frame.counts[block]
      wanted = @wanted(block, copies)
      is_needed = counts.1 < wanted or counts.0 < min(racks, wanted)
      ahead = frame.running
        .filter(run => frame.stages[run.1] == :deleted or frame.counts[run.1] > counts)
        .map(run => run.0)
      if is_needed and counts.1 > 0 and not ahead.is_empty() {
        holdups.push(Holdup { repair, frame: at, counts, ahead })
      }
    }
  }

  holdups
}

pub fn Story.start_minute(self, repair: Int) -> Int? {
  @frames.first_where(frame => frame.running.any(run => run.0 == repair))?.minute
}

// The minute since which a repair that's running in this frame has run with no change to its block.
pub fn Story.steady_since(self, repair: Int, at: Int) -> Int {
  now = @frames[at]
  run = now.running.first_where(run => run.0 == repair) else panic("the repair is running")
  block = run.1
  before = @frames[..at].find_last_where(frame => {
    not frame.running.has(run)
      or frame.counts[block] != now.counts[block]
      or frame.stages[block] != now.stages[block]
  })

  @frames[1 + (before else panic("nothing runs in the first frame"))].minute
}

// Where one of a story's records was logged, and the minute and whole second that it was given
// there.
pub data Logged { second: (Int, Text), file: Int, line: Int }

pub fn Logged.text(self) -> Text { "{@file}:{@line}" }

pub data Split { logs: List<List<Text>>, places: List<Logged> }

const seconds: [Str; 6] = ["00", "00", "00.000000001", "00.4", "00.999999999", "01"]

// Deals the records into three logs whose clocks tick once in `tick` minutes, and gives each a time
// just after its tick, without changing the order in which they're applied.
pub fn Story.split(self, seed: u64, tick: Int) -> Split {
  var rng = random.new(~seed), split = Split { logs: [[], [], []], places: [] }
  dealt = @frames[1..]
    .map(frame => (frame.minute / tick * tick, seconds[rng.below(seconds.size)], rng.below(3)))
    .sorted()
  for at, (minute, second, file) in dealt {
    split.logs[file].push("{minute}:{second} {@lines[at].words().list()[1..].join(" ")}")
    line = split.logs[file].size + 1
    split.places.push(Logged { second: (minute, second.cut('.').0), file, line })
  }

  split
}

// A write, and the first record that it ties with, as positions in the story's lines.
pub data Guess { write: Int, block: Int, other: Int }

pub fn Story.guesses(self, split: Split) -> List<Guess> {
  var guesses = List<Guess>()
  for write, place in split.places {
    block =
      all_blocks.find_where(each => @lines[write].ends_with("write block=x{each}")) else continue
    first = split.places.find_where(each => each.second == place.second) else write
    for other, each in split.places {
      if each.second == place.second
          and each.file != place.file
          and @bears_on(other, block, first) {
        guesses.push(Guess { write, block, other })
        break
      }
    }
  }

  guesses
}

// The record starts or finishes a repair of the block, says that a copy of it is gone, or is about
// a whole disk that had it in that frame, or that its writes were then being forwarded to.
fn Story.bears_on(self, record: Int, block: Int, frame: Int) -> Bool {
  words = @lines[record].words().list()
  match words[1] {
    "started" | "finished" => @frames[record].running.count(run => run.1 == block)
      != @frames[record + 1].running.count(run => run.1 == block)
    "dropped" | "corrupt" => words[2] == "block=x{block}"
    "down" | "destroyed" | "returned" => all_disks.any(
      disk => words[2] == "disk={disk_names[disk]}"
        and (@frames[frame].holdings[block][disk] == :latest
          or (@forwards_writes and @frames[frame].targets.has((block, disk))))
    )
    else => false
  }
}
