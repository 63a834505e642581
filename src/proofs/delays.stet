// The terms that the steps of finding delays are described in.
part of delays

// Each ends before the next begins.
spec fn never_overlap(holdups: [Holdup]) -> Bool {
  every later in 0..holdups.size {
    every earlier in 0..later { holdups[earlier].need.to <= holdups[later].need.from }
  }
}

// They're some of the needs, and include each that the work ran in.
spec fn are_holdups(holdups: Map<BlockId, List<Holdup>>, needs: [Need], work: Work) -> Bool {
  (every block, of_block in holdups {
    never_overlap(of_block)
      and every holdup in of_block { holdup.need.block == block and needs.has(holdup.need) }
  })
    and every need in needs {
      every at: Moment {
        if need.has(at) and work.is_busy(at) {
          holdups.get(need.block) is some(of_block)
            and any holdup in of_block { holdup.need == need }
        }
      }
    }
}

spec fn is_held_up(wait: Wait, need: Need, runs: [Run]) -> Bool {
  need.block == wait.block and any run in runs {
    is_more_urgent(need.margin, run.margin)
      and any at: Moment { wait.has(at) and need.has(at) and run.has(at) }
  }
}

spec fn Delay.comes_from(self, waits: [Wait], needs: [Need], runs: [Run]) -> Bool {
  runs.has(@behind)
    and @behind.has(@at)
    and is_more_urgent(@margin, @behind.margin)
    and waits.has(@wait)
    and @wait.has(@at)
    and any need in needs {
      need.block == @wait.block and need.margin == @margin and need.has(@at)
    }
}

spec fn is_kept_or_new(
  before: Map<RepairId, Delay>,
  repair: RepairId,
  delay: Delay,
  waits: [Wait],
  needs: [Need],
  runs: [Run],
) -> Bool {
  if before.get(repair) is some(was) {
    (delay.wait, delay.margin, delay.at, delay.behind) == (was.wait, was.margin, was.at, was.behind)
  } else {
    delay.wait.repair == repair and delay.comes_from(waits, needs, runs)
  }
}
