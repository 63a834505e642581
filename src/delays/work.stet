// Arranges some runs so that any span of time can be measured against them by binary search.
import ../history { History }
import ./runs { Run, are_sorted_by_start }

// The shifts cover the time when any of the runs was going, and count none of it twice.
pub type Work { shifts: List<Shift>, repair_starts: List<Moment> }
  claim never_overlap(@shifts)

// The part of a run that no earlier run covers, from `from` to the run's end.
pub data Shift { run: Run, from: Moment, busy_before: Duration }

// How long some work ran, and how many of its repairs started.
pub data Amount { time: Duration = 0s, starts: Int = 0 }

pub fn Amount.plus(self, other: Amount) -> Amount {
  Amount { time: @time + other.time, starts: @starts + other.starts }
}

pub fn Amount.minus(self, other: Amount) -> Amount {
  Amount { time: @time - other.time, starts: @starts - other.starts }
}

pub spec fn Work.is_busy(self, at: Moment) -> Bool { cover(@shifts, at) }

pub spec fn Work.has_run(self, run: Run) -> Bool {
  any shift in @shifts { shift.run == run }
}

spec fn cover(shifts: [Shift], at: Moment) -> Bool {
  any shift in shifts { shift.from <= at < shift.run.to }
}

// Each begins within its run, and ends before the next begins.
spec fn never_overlap(shifts: [Shift]) -> Bool {
  (every shift in shifts { shift.run.has(shift.from) }) and every later in 0..shifts.size {
    every earlier in 0..later { shifts[earlier].run.to <= shifts[later].from }
  }
}

pub fn Work.of(history: History, runs: [Run]) -> Work {
  proved require are_sorted_by_start(runs)
  claim every run: Run {
    if result.has_run(run) { runs.has(run) }
  }

  claim every run in runs {
    every at: Moment {
      if run.has(at) { result.is_busy(at) }
    }
  }

  var shifts = List<Shift>(), repair_starts = List<Moment>(), busy = 0s
  for done, run in runs {
    invariant every shift in shifts { runs[..done].has(shift.run) }

    // A run's early part needs no shift of its own, since the last shift's run began no later.
    invariant every earlier in runs[..done] {
      every at: Moment {
        if earlier.has(at) { cover(shifts, at) }
      }
    }

    if history.repairs[run.repair].started == run.from { repair_starts.push(run.from) }

    from = max(run.from, shifts.last()?.run.to else run.from)
    if from < run.to {
      shifts.push(Shift { run, from, busy_before: busy })
      busy += run.to - from
    }
  }

  Work { shifts, repair_starts }
}

// Returns none if none of this work ran between those times.
pub fn Work.first_shift(self, from: Moment, to: Moment) -> read Shift? {
  claim every at: Moment {
    if from <= at < to and @is_busy(at) { result is not none }
  }

  claim if result is some(shift) {
    @has_run(shift.run)
      and shift.run.has(shift.from)
      and max(shift.from, from) < min(shift.run.to, to)
  }

  first = try @shifts.get(@shifts.partition_point(shift => shift.run.to <= from))
  if max(first.from, from) < to { first } else { none }
}

pub fn Work.amount_between(self, from: Moment, to: Moment) -> Amount {
  @amount_before(to).minus(@amount_before(from))
}

fn Work.amount_before(self, moment: Moment) -> Amount {
  begun = @shifts[..@shifts.partition_point(shift => shift.from < moment)]
  last = begun.last() else return Amount {}
  Amount {
    time: last.busy_before + (min(moment, last.run.to) - last.from),
    starts: @repair_starts.partition_point(start => start < moment),
  }
}
