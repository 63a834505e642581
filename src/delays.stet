// Finds the repairs that waited while less urgent ones ran. A repair's urgency is its block's
// margin at each moment, so it can change while the repair waits or runs.
import ./history { History, RepairId }
import ./margin { Margin }
import ./policy { Policy }

// Part of a repair's wait or run, over which its block's margin stayed the same. It's never empty.
pub data Stretch { repair: RepairId, from: Moment, to: Moment, margin: Margin }

pub data Delay {
  repair: RepairId,
  time_behind: Duration,  // How much of its wait had less urgent work running.
  passed_by: Int,         // How many less urgent repairs started while it waited.
  margin: Margin,         // The closest that its block was to loss while it was behind.
  at: Moment,             // When it was first behind with that margin.
  behind: Stretch,        // One of the less urgent repairs that was running then.
}

// The most urgent come first, and then those that were behind for longest.
pub fn find(history: History, policy: Policy) -> List<Delay> {
  var waits = List<Stretch>(), runs = List<Stretch>()
  for id: RepairId, repair in history.repairs {
    end = repair.ended else history.end
    if repair.started is some(started) { runs.append(stretches(history, id, started, end)) }

    queued = repair.queued else continue
    target = policy.target_for(history.timelines[repair.block].starting_margin)
    for wait in stretches(history, id, queued, repair.started else end) {
      // The queue isn't to blame if the repair has nothing to copy from, or is no longer needed.
      if wait.margin.usable > 0 and not target.is_met_by(wait.margin) { waits.push(wait) }
    }
  }

  runs.sort_by_int(run => run.from.micros())
  waits.sort_by(wait => wait.margin.rank())

  // There are few different margins, so each can have its own pass over the runs.
  var delays = Map<RepairId, Delay>()
  for alike in waits.chunks_by(wait => wait.margin) {
    work = Work.of(history, runs.filter(run => alike[0].margin.is_closer_to_loss_than(run.margin)))
    for wait in alike {
      delay = work.delay_of(wait) else continue
      if edit delays.get(wait.repair) is some(total) {
        total.time_behind += delay.time_behind
        total.passed_by += delay.passed_by
      } else {
        delays[wait.repair] = delay
      }
    }
  }

  delays.values().sorted_by(delay => (delay.margin.rank(), -delay.time_behind, delay.at))
}

// Splits a repair's time wherever its block's margin changes.
fn stretches(history: History, repair: RepairId, from: Moment, to: Moment) -> List<Stretch> {
  timeline = history.timelines[history.repairs[repair].block]
  var pieces = List<Stretch>(), start = from
  while start < to {
    done = timeline.changes.partition_point(change => change.at <= start)
    margin = timeline.changes[..done].last()?.margin else timeline.starting_margin
    end = min(timeline.changes.get(done)?.at else to, to)
    pieces.push(Stretch { repair, from: start, to: end, margin })
    start = end
  }

  pieces
}

// Some runs, arranged so that any wait can be measured against them by binary search.
type Work { shifts: List<Shift>, starts: List<Moment> }

// The part of a run that no earlier run covers, from `from` to the run's end.
type Shift { run: Stretch, from: Moment, busy_before: Duration }

// `runs` are in the order that they began.
fn Work.of(history: History, runs: [Stretch]) -> Work {
  var shifts = List<Shift>(), starts = List<Moment>(), busy = 0s
  for run in runs {
    if history.repairs[run.repair].started == run.from { starts.push(run.from) }

    from = max(run.from, shifts.last()?.run.to else run.from)
    if from < run.to {
      shifts.push(Shift { run, from, busy_before: busy })
      busy += run.to - from
    }
  }

  Work { shifts, starts }
}

// Returns none if none of this work ran during the wait.
fn Work.delay_of(self, wait: Stretch) -> Delay? {
  first = try @shifts.get(@shifts.partition_point(shift => shift.run.to <= wait.from))
  if first.from >= wait.to { return none }

  Delay {
    repair: wait.repair,
    time_behind: @busy_before(wait.to) - @busy_before(wait.from),
    passed_by: @started_before(wait.to) - @started_before(wait.from),
    margin: wait.margin,
    at: max(first.from, wait.from),
    behind: first.run,
  }
}

fn Work.busy_before(self, moment: Moment) -> Duration {
  begun = @shifts[..@shifts.partition_point(shift => shift.from < moment)]
  last = begun.last() else return 0s
  last.busy_before + (min(moment, last.run.to) - last.from)
}

fn Work.started_before(self, moment: Moment) -> Int {
  @starts.partition_point(start => start < moment)
}
