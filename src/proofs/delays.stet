// The terms that the steps of finding delays are described in.
part of delays

spec fn Stretch.has(self, at: Moment) -> Bool { @from <= at < @to }

spec fn Stretch.is_steady(self, history: History) -> Bool {
  every at: Moment {
    if @has(at) { margin_at(history, @repair, at) == @margin }
  }
}

spec fn covers(stretches: [Stretch], repair: RepairId, at: Moment) -> Bool {
  any stretch in stretches { stretch.repair == repair and stretch.has(at) }
}

spec fn are_in_order(runs: [Stretch]) -> Bool {
  every later in 0..runs.size {
    every earlier in 0..later { runs[earlier].from <= runs[later].from }
  }
}

spec fn is_held_up(wait: Stretch, runs: [Stretch]) -> Bool {
  wait.margin is some(own) and any run in runs {
    is_more_urgent(own, run.margin) and any at: Moment { wait.has(at) and run.has(at) }
  }
}

spec fn Delay.comes_from(self, waits: [Stretch], runs: [Stretch]) -> Bool {
  runs.has(@behind)
    and @behind.has(@at)
    and is_more_urgent(@margin, @behind.margin)
    and any wait in waits {
      wait.repair == @repair and wait.margin == @margin and wait.has(@at)
    }
}

spec fn is_kept_or_new(
  before: Map<RepairId, Delay>,
  repair: RepairId,
  delay: Delay,
  waits: [Stretch],
  runs: [Stretch],
) -> Bool {
  if before.get(repair) is some(was) {
    (delay.repair, delay.margin, delay.at, delay.behind)
      == (was.repair, was.margin, was.at, was.behind)
  } else {
    delay.repair == repair and delay.comes_from(waits, runs)
  }
}

spec fn are_one_after_another(shifts: [Shift]) -> Bool {
  (every shift in shifts { shift.run.has(shift.from) }) and every later in 0..shifts.size {
    every earlier in 0..later { shifts[earlier].run.to <= shifts[later].from }
  }
}

spec fn is_busy(shifts: [Shift], at: Moment) -> Bool {
  any shift in shifts { shift.from <= at < shift.run.to }
}

spec fn is_worked(shifts: [Shift], run: Stretch) -> Bool {
  every at: Moment {
    if run.has(at) { is_busy(shifts, at) }
  }
}
