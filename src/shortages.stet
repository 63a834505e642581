// Finds the spells in which a block had too few usable copies, or had them in too few racks.
import ./cluster { BlockId }
import ./history { Change, FailureId, History, Timeline }
import ./margin { Margin, is_closer }
import ./policy { Policy, Target }

pub data Shortage {
  block: BlockId,
  began: Moment,
  ended: Moment?,             // None if the block is still short when the logs end.
  failures: List<FailureId>,  // Those that cost it a copy meanwhile. There's at least one.
  first_change: Size,         // These three are positions in the block's timeline.
  worst_change: Size,
  end_change: Size,  // The first that isn't part of the shortage.
  worst: Margin,
  worst_at: Moment,       // When the block first fell to `worst`.
  reached_level: Moment,  // When it first fell to the level of `worst`, which may be earlier.
  time_at_level: Duration,
}

// The changes from `first` up to `end` each left the block short.
data Spell { first: Size, end: Size }

// After this change, the block has fewer copies or racks than it should, and than it once had.
spec fn is_short(timeline: Timeline, target: Target, at: Int) -> Bool {
  change = timeline.changes.get(at) else return false
  now = change.margin
  (now.usable < target.copies and had_copies(timeline, at, now.usable + 1))
    or (now.racks < target.racks and had_racks(timeline, at, now.racks + 1))
}

spec fn had_copies(timeline: Timeline, before: Int, copies: Int) -> Bool {
  timeline.starting_margin.usable >= copies
    or any at, change in timeline.changes { at < before and change.margin.usable >= copies }
}

spec fn had_racks(timeline: Timeline, before: Int, racks: Int) -> Bool {
  timeline.starting_margin.racks >= racks
    or any at, change in timeline.changes { at < before and change.margin.racks >= racks }
}

// The block is short from change `first` up to `end`, and isn't just before or after.
spec fn is_whole_spell(timeline: Timeline, target: Target, first: Int, end: Int) -> Bool {
  0 <= first < end <= timeline.changes.size
    and not is_short(timeline, target, first - 1)
    and not is_short(timeline, target, end)
    and every at in first..end { is_short(timeline, target, at) }
}

// The worst margin is one that the block really had, and it was never closer to loss than that.
spec fn Shortage.has_true_worst(self, changes: [Change]) -> Bool {
  @first_change <= @worst_change < @end_change <= changes.size
    and @worst == changes[@worst_change].margin
    and @worst_at == changes[@worst_change].at
    and every at in @first_change..@end_change { not is_closer(changes[at].margin, @worst) }
}

// It's blamed on just those failures that cost the block a copy during it.
spec fn Shortage.has_true_failures(self, changes: [Change]) -> Bool {
  @end_change <= changes.size and every failure: FailureId {
    @failures.has(failure)
      == any at in @first_change..@end_change { changes[at].cause.blames(failure) }
  }
}

spec fn Shortage.is_real(self, history: History, policy: Policy) -> Bool {
  timeline = history.timelines.get(@block) else return false
  is_whole_spell(timeline, policy.target_for(timeline.starting_margin), @first_change, @end_change)
    and @has_true_worst(timeline.changes)
    and @has_true_failures(timeline.changes)
}

// The change is in one of the shortages, if it leaves its block short.
spec fn is_covered(
  shortages: [Shortage],
  history: History,
  policy: Policy,
  block: Int,
  at: Int,
) -> Bool {
  timeline = history.timelines.items.get(block) else return true
  not is_short(timeline, policy.target_for(timeline.starting_margin), at) or any each in shortages {
    Int(each.block) == block and each.first_change <= at < each.end_change
  }
}

// This doesn't use the block's target, so that it would notice one that's too low.
spec fn is_near_miss(policy: Policy, before: Margin, after: Margin) -> Bool {
  policy.copies != 1
    and ((before.usable > 1 and after.usable <= 1)
      or (policy.racks > 1 and before.racks > 1 and after.racks <= 1))
}

spec fn is_in_order(shortages: [Shortage]) -> Bool {
  every at in 1..shortages.size {
    (shortages[at - 1].block, shortages[at - 1].end_change)
      < (shortages[at].block, shortages[at].first_change)
  }
}

pub fn find(history: History, policy: Policy) -> List<Shortage> {
  claim every shortage in result { shortage.is_real(history, policy) }

  // No moment of any block's history is overlooked.
  claim every block, timeline in history.timelines.items {
    every at in 0..timeline.changes.size { is_covered(result, history, policy, block, at) }
  }

  // However a block starts, a fall to its last copy is a shortage, unless the user is content with
  // one copy. So is a fall to one rack, unless they're content with that.
  claim every block, timeline in history.timelines.items {
    every at, change in timeline.changes {
      if is_near_miss(policy, timeline.margin_after(at), change.margin) {
        any each in result {
          Int(each.block) == block and each.first_change <= at < each.end_change
        }
      }
    }
  }

  // They're in order of block and then of time, so none is listed twice.
  claim is_in_order(result)

  var shortages = List<Shortage>()
  for block, timeline in history.timelines.items {
    spells = find_spells(timeline, policy.target_for(timeline.starting_margin))
    for at, spell in spells {
      invariant is_in_order(shortages) and every each in shortages {
        Int(each.block) < block
          or (Int(each.block) == block and at > 0 and each.end_change <= spells[at - 1].end)
      }

      shortages.push(summarize(BlockId(block), timeline, spell, history.end))
    }
  }

  shortages
}

// A block that starts below its target is only held to the best that it has reached. Otherwise it
// would have one endless shortage, which would join failures that were weeks apart.
fn find_spells(timeline: Timeline, target: Target) -> List<Spell> {
  claim every spell in result { spell.first < spell.end <= timeline.changes.size }
  claim every at in 0..timeline.changes.size {
    result.any(spell => spell.first <= at < spell.end) == is_short(timeline, target, at)
  }

  claim every later in 0..result.size {
    every earlier in 0..later { result[earlier].end < result[later].first }
  }

  claim every spell in result { is_whole_spell(timeline, target, spell.first, spell.end) }

  // A block that starts at its target is in a shortage exactly when it's below that target.
  claim if target.is_met_by(timeline.starting_margin) {
    every at in 0..timeline.changes.size {
      result.any(spell => spell.first <= at < spell.end)
        == not target.is_met_by(timeline.changes[at].margin)
    }
  }

  var spells = List<Spell>()
  var goal = raised(Target { copies: 0, racks: 0 }, timeline.starting_margin, target)
  for at, change in timeline.changes {
    invariant every spell in spells { spell.first < spell.end <= at }

    // The goal is the best that the block has reached, up to its target.
    invariant every n: Int {
      (n <= goal.copies) == (n <= target.copies and had_copies(timeline, at, n))
    }

    invariant every n: Int {
      (n <= goal.racks) == (n <= target.racks and had_racks(timeline, at, n))
    }

    goal = raised(goal, change.margin, target)
    if goal.is_met_by(change.margin) { continue }

    if edit spells.last() is some(spell) and spell.end == at {
      spell.end += 1
    } else {
      spells.push(Spell { first: at, end: at + 1 })
    }
  }

  spells
}

fn raised(goal: Target, reached: Margin, target: Target) -> Target {
  Target {
    copies: min(max(goal.copies, reached.usable), target.copies),
    racks: min(max(goal.racks, reached.racks), target.racks),
  }
}

fn summarize(block: BlockId, timeline: Timeline, spell: Spell, logs_end: Moment) -> Shortage {
  require spell.first < spell.end <= timeline.changes.size

  claim result.block == block
    and result.first_change == spell.first
    and result.end_change == spell.end
  claim result.has_true_worst(timeline.changes)
  claim result.has_true_failures(timeline.changes)

  changes = timeline.changes
  var worst_change = spell.first, failures = List<FailureId>()
  for at in spell.first..spell.end {
    invariant every failure: FailureId {
      failures.has(failure) == any done in spell.first..at { changes[done].cause.blames(failure) }
    }

    change = changes[at]
    if change.margin.is_closer_to_loss_than(changes[worst_change].margin) { worst_change = at }
    failures.append(change.cause.failures_to_blame())
  }

  failures.sort()
  failures.dedup()
  Change { at: worst_at, margin: worst, .. } = changes[worst_change]
  var reached_level = worst_at, time_at_level = 0s
  for at in spell.first..spell.end {
    if changes[at].margin.level() != worst.level() { continue }
    reached_level = min(reached_level, changes[at].at)
    time_at_level += (changes.get(at + 1)?.at else timeline.deleted else logs_end) - changes[at].at
  }

  Shortage {
    block,
    began: changes[spell.first].at,
    ended: changes.get(spell.end)?.at else timeline.deleted,
    failures,
    first_change: spell.first,
    worst_change,
    end_change: spell.end,
    worst,
    worst_at,
    reached_level,
    time_at_level,
  }
}
