// Finds the repairs that waited while less urgent ones ran. A repair's urgency is its block's
// margin at each moment, so it can change while the repair waits or runs.
part proofs/delays

import ./cluster { BlockId }
import ./history { Change, History, RepairId, Timeline }
import ./margin { Margin, is_closer }
import ./policy { Policy }

// Part of a repair's wait or run, over which its block's margin stayed the same. It has none once
// the block is deleted.
pub data Stretch { repair: RepairId, block: BlockId, from: Moment, to: Moment, margin: Margin? }
  where from < to

// The whole of a repair's time in the queue.
data Wait { repair: RepairId, block: BlockId, from: Moment, to: Moment }

pub data Delay {
  repair: RepairId,
  time_behind: Duration,  // How much of its wait had less urgent work running.
  passed_by: Int,         // How many less urgent repairs started while it waited.
  margin: Margin,         // The closest that its block was to loss while it was behind.
  at: Moment,             // When it was first behind with that margin.
  behind: Stretch,        // One of the less urgent repairs that was running then.
}

spec fn margin_at(history: History, repair: RepairId, at: Moment) -> Margin? {
  each = history.repairs.get(Int(repair)) else return none
  timeline = history.timelines.get(each.block) else return none
  timeline.margin_at(at)
}

spec fn is_running(history: History, repair: RepairId, at: Moment) -> Bool {
  each = history.repairs.get(Int(repair)) else return false
  each.started is some(started) and started <= at < (each.ended else history.end)
}

// The repair is in the queue, and its block is below target and has a copy to read.
spec fn is_waiting(history: History, policy: Policy, repair: RepairId, at: Moment) -> Bool {
  each = history.repairs.get(Int(repair)) else return false
  timeline = history.timelines.get(each.block) else return false
  margin = timeline.margin_at(at) else return false
  each.queued is some(queued)
    and queued <= at < (each.started else each.ended else history.end)
    and margin.usable > 0
    and not policy.target_for(timeline.starting_margin).is_met_by(margin)
}

// A repair of a deleted block is less urgent than any other.
spec fn is_more_urgent(own: Margin, other: Margin?) -> Bool {
  if other is some(margin) { is_closer(own, margin) } else { true }
}

spec fn is_behind(
  history: History,
  policy: Policy,
  repair: RepairId,
  other: RepairId,
  at: Moment,
) -> Bool {
  is_waiting(history, policy, repair, at)
    and is_running(history, other, at)
    and margin_at(history, repair, at) is some(own)
    and is_more_urgent(own, margin_at(history, other, at))
}

// What the report shows of the delay did happen.
spec fn Delay.is_real(self, history: History, policy: Policy) -> Bool {
  is_behind(history, policy, @repair, @behind.repair, @at)
    and margin_at(history, @repair, @at) == @margin
    and margin_at(history, @behind.repair, @at) == @behind.margin
}

// The most urgent come first, and then those that were behind for longest.
pub fn find(history: History, policy: Policy) -> List<Delay> {
  proved require history.is_in_time_order()
  claim every delay in result { delay.is_real(history, policy) }

  // No repair that was ever behind less urgent work is left out.
  claim every repair: RepairId {
    every other: RepairId {
      every at: Moment {
        if is_behind(history, policy, repair, other, at) {
          any delay in result { delay.repair == repair }
        }
      }
    }
  }

  claim every later in 0..result.size {
    every earlier in 0..later { not is_closer(result[later].margin, result[earlier].margin) }
  }

  waits = waits_in(history)
  needs = needs_in(history, policy, waits)
  runs = runs_in(history)
  delays = measure(history, waits, needs, runs)
  delays.sorted_by(delay => (delay.margin.rank(), -delay.time_behind, delay.at))
}

// The earliest come first.
fn waits_in(history: History) -> List<Wait> {
  claim are_in_turn(result) and every wait in result { wait_of(history, wait.repair) == wait }
  claim every repair: RepairId {
    if wait_of(history, repair) is some(wait) { result.has(wait) }
  }

  var waits = List<Wait>()
  for id: RepairId, repair in history.repairs {
    from = repair.queued else continue
    to = repair.started else repair.ended else history.end
    waits.push(Wait { repair: id, block: repair.block, from, to })
  }

  waits.sort_by_int(wait => wait.from.micros())
  waits
}

// Returns the stretches in which a block needed a repair that was waiting. Any number of its
// repairs may wait through one, so it's only listed for the first.
fn needs_in(history: History, policy: Policy, waits: [Wait]) -> List<Stretch> {
  proved require history.is_in_time_order()
  proved require are_in_turn(waits)
    and every wait in waits { wait_of(history, wait.repair) == wait }
  claim are_apart(result)
  claim every need in result {
    need.is_steady(history) and is_needed(history, policy, need.block, need.margin)
  }

  claim every wait in waits {
    every at: Moment {
      if wait.has(at) and is_needy(history, policy, wait.block, at) {
        covers(result, wait.block, at)
      }
    }
  }

  var needs = List<Stretch>(), listed_to = Map<BlockId, Moment>()
  for done, wait in waits {
    invariant are_apart(needs) and every need in needs {
      need.is_steady(history)
        and is_needed(history, policy, need.block, need.margin)
        and listed_to.get(need.block) is some(end)
        and need.to <= end
    }

    invariant every block, end in listed_to {
      any earlier in waits[..done] { earlier.block == block and earlier.to == end }
    }

    invariant every earlier in waits[..done] {
      every at: Moment {
        if earlier.has(at) and is_needy(history, policy, earlier.block, at) {
          covers(needs, earlier.block, at)
        }
      }
    }

    from = max(wait.from, listed_to.get(wait.block) else wait.from)
    if from >= wait.to { continue }
    listed_to[wait.block] = wait.to

    // The queue isn't to blame if the repair has nothing to copy from, or is no longer needed.
    target = policy.target_for(history.timelines[wait.block].starting_margin)
    needs.append(
      stretches(history, wait.repair, from, wait.to).filter(
        need => need.margin is some(margin) and margin.usable > 0 and not target.is_met_by(margin)
      )
    )
  }

  needs
}

fn waiting_margin(margin: Margin?) -> Margin {
  margin else panic("a deleted block needs no repair")
}

// A block's repairs are all as urgent as each other, so a stretch that an earlier one ran through
// needn't be listed again. A repair's first stretch always is, since its start is counted.
fn runs_in(history: History) -> List<Stretch> {
  proved require history.is_in_time_order()
  claim are_in_order(result) and every run in result { run.is_run(history) }
  claim every repair: RepairId {
    every at: Moment {
      if is_running(history, repair, at) { covers(result, history.repairs[repair].block, at) }
    }
  }

  var runs = List<Stretch>()

  // For a block and the start of a stretch, the latest end of a repair that came to it and ran on.
  // Each repair moves these further on as it goes, so later ones take few steps.
  var ran_to = Map<(BlockId, Moment), Moment>()
  for id: RepairId, repair in history.repairs {
    invariant every each: RepairId {
      every at: Moment {
        if Int(each) < Int(id) and is_running(history, each, at) {
          covers(runs, history.repairs[each].block, at)
        }
      }
    }

    // This is why it's safe to skip ahead by `ran_to`.
    invariant every key, end in ran_to {
      every at: Moment {
        if key.1 <= at < end { covers(runs, key.0, at) }
      }
    }

    started = repair.started else continue
    ended = repair.ended else history.end
    timeline = history.timelines[repair.block]
    spec before = runs
    var from = started
    while from < ended {
      invariant started <= from and every run in runs { run.is_run(history) }
      invariant every run in before { runs.has(run) }
      invariant every at: Moment {
        if started <= at < min(from, ended) { covers(runs, repair.block, at) }
      }

      invariant every key, end in ran_to {
        every at: Moment {
          if key.1 <= at < end {
            covers(before, key.0, at)
              or (key.0 == repair.block and started <= key.1 < from and at < ended)
          }
        }
      }

      run = first_stretch(history, id, from, ended)
      listed_to = ran_to.get((repair.block, from)) else from
      if from == started or listed_to < run.to { runs.push(run) }
      if run.to < ended { ran_to[(repair.block, from)] = max(listed_to, ended) }

      // Skips the whole stretches that are listed.
      from = run.to
      if listed_to > from and changes_by(timeline, min(listed_to, ended)).last() is some(change) {
        from = max(from, change.at)
      }
    }
  }

  runs.sort_by_int(run => run.from.micros())
  runs
}

// Returns a delay for each repair whose block was in need during its wait, as less urgent work ran.
fn measure(history: History, waits: [Wait], needs: [Stretch], runs: [Stretch]) -> List<Delay> {
  proved require are_apart(needs) and are_in_order(runs)
  claim every delay in result { delay.comes_from(waits, needs, runs) }
  claim every wait in waits {
    every need in needs {
      if is_held_up(wait, need, runs) {
        any delay in result { delay.repair == wait.repair }
      }
    }
  }

  // There are few different margins, so each can have its own pass. The most urgent comes first.
  var delays = Map<RepairId, Delay>()
  groups = needs.group_by(need => need.margin)
  margins = groups.keys().sorted_by(margin => waiting_margin(margin).rank())
  for at, margin in margins {
    invariant every repair, delay in delays {
      delay.repair == repair and delay.comes_from(waits, needs, runs)
    }

    invariant every wait in waits {
      every need in needs {
        if margins[..at].has(need.margin) and is_held_up(wait, need, runs) {
          delays.has(wait.repair)
        }
      }
    }

    alike = groups[margin]
    prove every need in alike { needs.has(need) and need.margin == margin }
    add_delays(edit delays, history, waiting_margin(margin), waits, alike, runs)
  }

  delays.values()
}

// Measures the waits against the needs that have one margin. A repair keeps the first delay that
// was found for it, and later ones only add to its totals.
fn add_delays(
  edit delays: Map<RepairId, Delay>,
  history: History,
  margin: Margin,
  waits: [Wait],
  alike: [Stretch],
  runs: [Stretch],
) {
  proved require are_in_order(runs)
    and are_apart(alike)
    and every need in alike { need.margin == margin }
  claim every repair, _ in old delays { delays.has(repair) }
  claim every wait in waits {
    every need in alike {
      if is_held_up(wait, need, runs) { delays.has(wait.repair) }
    }
  }

  claim every repair, delay in delays {
    is_kept_or_new(old delays, repair, delay, waits, alike, runs)
  }

  less_urgent =
    runs.filter(run => run.margin.map(other => margin.is_closer_to_loss_than(other)) else true)
  work = Work.of(history, less_urgent)
  holdups = work.holdups_in(alike)
  for wait in waits {
    invariant every repair, _ in old delays { delays.has(repair) }

    invariant every repair, delay in delays {
      is_kept_or_new(old delays, repair, delay, waits, alike, runs)
    }

    of_block = holdups.get(wait.block) else continue
    delay = work.delay_of(wait, margin, of_block) else continue
    prove delay.comes_from(waits, alike, runs)
    if edit delays.get(wait.repair) is some(total) {
      total.time_behind += delay.time_behind
      total.passed_by += delay.passed_by
    } else {
      delays[wait.repair] = delay
    }
  }
}

// Splits a repair's time wherever its block's margin changes.
fn stretches(history: History, repair: RepairId, from: Moment, to: Moment) -> List<Stretch> {
  proved require history.is_in_time_order()
  proved require Int(repair) < history.repairs.size
  claim are_apart(result) and every piece in result {
    piece.repair == repair
      and piece.block == history.repairs[repair].block
      and piece.is_steady(history)
      and from <= piece.from
      and piece.to <= to
  }

  claim every at: Moment {
    if from <= at < to { covers(result, history.repairs[repair].block, at) }
  }

  var pieces = List<Stretch>(), start = from
  while start < to {
    // The pieces so far leave no gap.
    invariant every at: Moment {
      if from <= at < start { covers(pieces, history.repairs[repair].block, at) }
    }

    invariant from <= start and are_apart(pieces) and every piece in pieces { piece.to <= start }

    piece = first_stretch(history, repair, start, to)
    pieces.push(piece)
    start = piece.to
  }

  pieces
}

// Returns that part of a repair's time, up to the next change to its block.
fn first_stretch(history: History, repair: RepairId, from: Moment, to: Moment) -> Stretch {
  proved require history.is_in_time_order() and from < to
  claim result.repair == repair and result.block == history.repairs[repair].block
  claim result.from == from and result.to <= to and result.is_steady(history)

  block = history.repairs[repair].block
  timeline = history.timelines[block]
  done = changes_by(timeline, from)
  var margin: Margin? = done.last()?.margin else timeline.starting_margin
  var end = min(timeline.changes.get(done.size)?.at else to, to)
  if timeline.deleted is some(deleted) {
    if deleted <= from { margin = none } else { end = min(end, deleted) }
  }

  Stretch { repair, block, from, to: end, margin }
}

fn changes_by(timeline: Timeline, at: Moment) -> [Change] {
  timeline.changes[..timeline.changes.partition_point(change => change.at <= at)]
}

// Some runs, arranged so that any wait can be measured against them by binary search.
type Work { shifts: List<Shift>, starts: List<Moment> }
  claim are_one_after_another(@shifts)

// The part of a run that no earlier run covers, from `from` to the run's end.
type Shift { run: Stretch, from: Moment, busy_before: Duration }

fn Work.of(history: History, runs: [Stretch]) -> Work {
  proved require are_in_order(runs)
  claim every shift in result.shifts { runs.has(shift.run) }
  claim every run in runs { is_worked(result.shifts, run) }

  var shifts = List<Shift>(), starts = List<Moment>(), busy = 0s
  for at, run in runs {
    invariant every shift in shifts { runs[..at].has(shift.run) }

    // A run's early part needs no shift of its own, since the last shift's run began no later.
    invariant every done in runs[..at] { is_worked(shifts, done) }

    if history.repairs[run.repair].started == run.from { starts.push(run.from) }

    from = max(run.from, shifts.last()?.run.to else run.from)
    if from < run.to {
      shifts.push(Shift { run, from, busy_before: busy })
      busy += run.to - from
    }
  }

  Work { shifts, starts }
}

// A need in which some of the work ran. The totals are for its block's holdups before this one.
type Holdup { need: Stretch, time_before: Duration, passed_before: Int }

// Returns each block's holdups, in order.
fn Work.holdups_in(self, needs: [Stretch]) -> Map<BlockId, List<Holdup>> {
  proved require are_apart(needs)
  claim are_holdups(result, needs, @shifts)

  var holdups = Map<BlockId, List<Holdup>>()
  for at, need in needs {
    invariant are_holdups(holdups, needs[..at], @shifts)

    if @first_shift(need.from, need.to) is none { continue }
    edit of_block = holdups.get_or_insert(need.block, [])
    (time_before, passed_before) = @totals_before(need.from, of_block)
    of_block.push(Holdup { need, time_before, passed_before })
  }

  holdups
}

// Returns none if none of this work ran during both the wait and one of its block's holdups.
fn Work.delay_of(self, wait: Wait, margin: Margin, holdups: [Holdup]) -> Delay? {
  proved require are_in_sequence(holdups)
  claim every holdup in holdups {
    every at: Moment {
      if wait.has(at) and holdup.need.has(at) and is_busy(@shifts, at) { result is not none }
    }
  }

  claim if result is some(delay) {
    delay.repair == wait.repair
      and delay.margin == margin
      and wait.has(delay.at)
      and delay.behind.has(delay.at)
      and (any holdup in holdups { holdup.need.has(delay.at) })
      and any shift in @shifts { shift.run == delay.behind }
  }

  // The work ran in each, so the first that's wholly within the wait ends this loop.
  for holdup in holdups[holdups.partition_point(each => each.need.to <= wait.from)..] {
    if holdup.need.from >= wait.to { return none }
    from = max(holdup.need.from, wait.from)
    first = @first_shift(from, min(holdup.need.to, wait.to)) else continue
    (time_before, passed_before) = @totals_before(wait.from, holdups)
    (time_after, passed_after) = @totals_before(wait.to, holdups)
    return Delay {
      repair: wait.repair,
      time_behind: time_after - time_before,
      passed_by: passed_after - passed_before,
      margin,
      at: max(first.from, from),
      behind: first.run,
    }
  }

  none
}

// Returns none if none of this work ran between those times.
fn Work.first_shift(self, from: Moment, to: Moment) -> read Shift? {
  claim every at: Moment {
    if from <= at < to and is_busy(@shifts, at) { result is not none }
  }

  claim if result is some(shift) {
    @shifts.has(shift) and max(shift.from, from) < min(shift.run.to, to)
  }

  first = try @shifts.get(@shifts.partition_point(shift => shift.run.to <= from))
  if max(first.from, from) < to { first } else { none }
}

// How long this work had run during a block's holdups by that moment, and how much of it had
// started in them.
fn Work.totals_before(self, moment: Moment, holdups: [Holdup]) -> (Duration, Int) {
  begun = holdups[..holdups.partition_point(each => each.need.from < moment)]
  last = begun.last() else return (0s, 0)
  (from, to) = (last.need.from, min(moment, last.need.to))
  (
    last.time_before + (@busy_before(to) - @busy_before(from)),
    last.passed_before + (@started_before(to) - @started_before(from)),
  )
}

fn Work.busy_before(self, moment: Moment) -> Duration {
  begun = @shifts[..@shifts.partition_point(shift => shift.from < moment)]
  last = begun.last() else return 0s
  last.busy_before + (min(moment, last.run.to) - last.from)
}

fn Work.started_before(self, moment: Moment) -> Int {
  @starts.partition_point(start => start < moment)
}
