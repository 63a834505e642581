// Finds the repairs that waited while less urgent ones ran. A repair's urgency is its block's
// margin at each moment, so it can change while the repair waits or runs.
part proofs/delays

import ./history { History, RepairId }
import ./margin { Margin, is_closer }
import ./policy { Policy }

// Part of a repair's wait or run, over which its block's margin stayed the same. It has none once
// the block is deleted.
pub data Stretch { repair: RepairId, from: Moment, to: Moment, margin: Margin? } where from < to

pub data Delay {
  repair: RepairId,
  time_behind: Duration,  // How much of its wait had less urgent work running.
  passed_by: Int,         // How many less urgent repairs started while it waited.
  margin: Margin,         // The closest that its block was to loss while it was behind.
  at: Moment,             // When it was first behind with that margin.
  behind: Stretch,        // One of the less urgent repairs that was running then.
}

spec fn margin_at(history: History, repair: RepairId, at: Moment) -> Margin? {
  each = history.repairs.get(Int(repair)) else return none
  timeline = history.timelines.get(each.block) else return none
  timeline.margin_at(at)
}

spec fn is_running(history: History, repair: RepairId, at: Moment) -> Bool {
  each = history.repairs.get(Int(repair)) else return false
  each.started is some(started) and started <= at < (each.ended else history.end)
}

// The repair is in the queue, and its block is below target and has a copy to read.
spec fn is_waiting(history: History, policy: Policy, repair: RepairId, at: Moment) -> Bool {
  each = history.repairs.get(Int(repair)) else return false
  timeline = history.timelines.get(each.block) else return false
  margin = timeline.margin_at(at) else return false
  each.queued is some(queued)
    and queued <= at < (each.started else each.ended else history.end)
    and margin.usable > 0
    and not policy.target_for(timeline.starting_margin).is_met_by(margin)
}

// A repair of a deleted block is less urgent than any other.
spec fn is_more_urgent(own: Margin, other: Margin?) -> Bool {
  if other is some(margin) { is_closer(own, margin) } else { true }
}

spec fn is_behind(
  history: History,
  policy: Policy,
  repair: RepairId,
  other: RepairId,
  at: Moment,
) -> Bool {
  is_waiting(history, policy, repair, at)
    and is_running(history, other, at)
    and margin_at(history, repair, at) is some(own)
    and is_more_urgent(own, margin_at(history, other, at))
}

// What the report shows of the delay did happen.
spec fn Delay.is_real(self, history: History, policy: Policy) -> Bool {
  is_behind(history, policy, @repair, @behind.repair, @at)
    and margin_at(history, @repair, @at) == @margin
    and margin_at(history, @behind.repair, @at) == @behind.margin
}

// The most urgent come first, and then those that were behind for longest.
pub fn find(history: History, policy: Policy) -> List<Delay> {
  proved require history.is_in_time_order()
  claim every delay in result { delay.is_real(history, policy) }

  // No repair that was ever behind less urgent work is left out.
  claim every repair: RepairId {
    every other: RepairId {
      every at: Moment {
        if is_behind(history, policy, repair, other, at) {
          any delay in result { delay.repair == repair }
        }
      }
    }
  }

  claim every later in 0..result.size {
    every earlier in 0..later { not is_closer(result[later].margin, result[earlier].margin) }
  }

  waits = waits_in(history, policy)
  runs = runs_in(history)
  delays = measure(history, waits, runs)
  delays.sorted_by(delay => (delay.margin.rank(), -delay.time_behind, delay.at))
}

// The most urgent come first.
fn waits_in(history: History, policy: Policy) -> List<Stretch> {
  proved require history.is_in_time_order()
  claim every wait in result { wait.is_steady(history) }
  claim every repair: RepairId {
    every at: Moment {
      covers(result, repair, at) == is_waiting(history, policy, repair, at)
    }
  }

  var waits = List<Stretch>()
  for id: RepairId, repair in history.repairs {
    invariant every each: RepairId {
      every at: Moment {
        covers(waits, each, at) == (Int(each) < Int(id) and is_waiting(history, policy, each, at))
      }
    }

    queued = repair.queued else continue
    target = policy.target_for(history.timelines[repair.block].starting_margin)
    pieces = stretches(history, id, queued, repair.started else repair.ended else history.end)

    // The queue isn't to blame if the repair has nothing to copy from, or is no longer needed.
    needed = pieces.filter(
      wait => wait.margin is some(margin) and margin.usable > 0 and not target.is_met_by(margin)
    )
    prove every each: RepairId {
      every at: Moment {
        covers(needed, each, at) == (each == id and is_waiting(history, policy, each, at))
      }
    }

    waits.append(needed)
  }

  waits.sort_by(wait => waiting_margin(wait.margin).rank())
  waits
}

fn waiting_margin(margin: Margin?) -> Margin {
  margin else panic("a deleted block's repairs have no waits")
}

fn runs_in(history: History) -> List<Stretch> {
  proved require history.is_in_time_order()
  claim are_in_order(result) and every run in result { run.is_steady(history) }
  claim every repair: RepairId {
    every at: Moment {
      covers(result, repair, at) == is_running(history, repair, at)
    }
  }

  var runs = List<Stretch>()
  for id: RepairId, repair in history.repairs {
    invariant every each: RepairId {
      every at: Moment {
        covers(runs, each, at) == (Int(each) < Int(id) and is_running(history, each, at))
      }
    }

    started = repair.started else continue
    runs.append(stretches(history, id, started, repair.ended else history.end))
  }

  runs.sort_by_int(run => run.from.micros())
  runs
}

// Returns a delay for each repair that has a wait which overlaps a less urgent run.
fn measure(history: History, waits: [Stretch], runs: [Stretch]) -> List<Delay> {
  proved require are_in_order(runs)
  claim every delay in result { delay.comes_from(waits, runs) }
  claim every wait in waits {
    if is_held_up(wait, runs) {
      any delay in result { delay.repair == wait.repair }
    }
  }

  // There are few different margins, so each can have its own pass over the runs.
  var delays = Map<RepairId, Delay>()
  groups = waits.group_by(wait => wait.margin)
  for margin, alike in groups {
    invariant every repair, delay in delays {
      delay.repair == repair and delay.comes_from(waits, runs)
    }

    invariant every wait in waits {
      if not _rest.has(wait.margin) and is_held_up(wait, runs) { delays.has(wait.repair) }
    }

    prove every wait in alike { waits.has(wait) and wait.margin == margin }
    add_delays(edit delays, history, waiting_margin(margin), alike, runs)
  }

  delays.values()
}

// Measures the waits that have one margin. A repair keeps the first delay that was found for it,
// and later ones only add to its totals.
fn add_delays(
  edit delays: Map<RepairId, Delay>,
  history: History,
  margin: Margin,
  alike: [Stretch],
  runs: [Stretch],
) {
  proved require are_in_order(runs) and every wait in alike { wait.margin == margin }
  claim every repair, _ in old delays { delays.has(repair) }
  claim every wait in alike {
    if is_held_up(wait, runs) { delays.has(wait.repair) }
  }

  claim every repair, delay in delays { is_kept_or_new(old delays, repair, delay, alike, runs) }

  less_urgent =
    runs.filter(run => run.margin.map(other => margin.is_closer_to_loss_than(other)) else true)
  work = Work.of(history, less_urgent)
  for at, wait in alike {
    invariant every repair, _ in old delays { delays.has(repair) }
    invariant every done in alike[..at] {
      if is_held_up(done, runs) { delays.has(done.repair) }
    }

    invariant every repair, delay in delays {
      is_kept_or_new(old delays, repair, delay, alike, runs)
    }

    delay = work.delay_of(wait, margin) else continue
    prove delay.comes_from(alike, runs)
    if edit delays.get(wait.repair) is some(total) {
      total.time_behind += delay.time_behind
      total.passed_by += delay.passed_by
    } else {
      delays[wait.repair] = delay
    }
  }
}

// Splits a repair's time wherever its block's margin changes.
fn stretches(history: History, repair: RepairId, from: Moment, to: Moment) -> List<Stretch> {
  proved require history.is_in_time_order()
  claim every piece in result { piece.repair == repair and piece.is_steady(history) }
  claim every at: Moment { covers(result, repair, at) == (from <= at < to) }

  timeline = history.timelines[history.repairs[repair].block]
  var pieces = List<Stretch>(), start = from
  while start < to {
    // The pieces so far leave no gap.
    invariant every at: Moment { covers(pieces, repair, at) == (from <= at < start) }

    done = timeline.changes.partition_point(change => change.at <= start)
    var margin: Margin? = timeline.changes[..done].last()?.margin else timeline.starting_margin
    var end = min(timeline.changes.get(done)?.at else to, to)
    if timeline.deleted is some(deleted) {
      if deleted <= start { margin = none } else { end = min(end, deleted) }
    }

    pieces.push(Stretch { repair, from: start, to: end, margin })
    start = end
  }

  pieces
}

// Some runs, arranged so that any wait can be measured against them by binary search.
type Work { shifts: List<Shift>, starts: List<Moment> }
  claim are_one_after_another(@shifts)

// The part of a run that no earlier run covers, from `from` to the run's end.
type Shift { run: Stretch, from: Moment, busy_before: Duration }

fn Work.of(history: History, runs: [Stretch]) -> Work {
  proved require are_in_order(runs)
  claim every shift in result.shifts { runs.has(shift.run) }
  claim every run in runs { is_worked(result.shifts, run) }

  var shifts = List<Shift>(), starts = List<Moment>(), busy = 0s
  for at, run in runs {
    invariant every shift in shifts { runs[..at].has(shift.run) }

    // A run's early part needs no shift of its own, since the last shift's run began no later.
    invariant every done in runs[..at] { is_worked(shifts, done) }

    if history.repairs[run.repair].started == run.from { starts.push(run.from) }

    from = max(run.from, shifts.last()?.run.to else run.from)
    if from < run.to {
      shifts.push(Shift { run, from, busy_before: busy })
      busy += run.to - from
    }
  }

  Work { shifts, starts }
}

// Returns none if none of this work ran during the wait.
fn Work.delay_of(self, wait: Stretch, margin: Margin) -> Delay? {
  claim every at: Moment {
    if wait.has(at) and is_busy(@shifts, at) { result is not none }
  }

  claim if result is some(delay) {
    delay.repair == wait.repair
      and delay.margin == margin
      and wait.has(delay.at)
      and delay.behind.has(delay.at)
      and any shift in @shifts { shift.run == delay.behind }
  }

  first = try @shifts.get(@shifts.partition_point(shift => shift.run.to <= wait.from))
  if first.from >= wait.to { return none }

  Delay {
    repair: wait.repair,
    time_behind: @busy_before(wait.to) - @busy_before(wait.from),
    passed_by: @started_before(wait.to) - @started_before(wait.from),
    margin,
    at: max(first.from, wait.from),
    behind: first.run,
  }
}

fn Work.busy_before(self, moment: Moment) -> Duration {
  begun = @shifts[..@shifts.partition_point(shift => shift.from < moment)]
  last = begun.last() else return 0s
  last.busy_before + (min(moment, last.run.to) - last.from)
}

fn Work.started_before(self, moment: Moment) -> Int {
  @starts.partition_point(start => start < moment)
}
