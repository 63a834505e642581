// Finds the spells in which a block had too few usable copies, or had them in too few racks.
import ./cluster { BlockId }
import ./history { Change, FailureId, History, Timeline }
import ./margin { Margin, is_closer }
import ./policy { Policy, Target }

pub data Shortage {
  block: BlockId,
  began: Moment,
  ended: Moment?,             // None if the block is still short when the logs end.
  failures: List<FailureId>,  // Those that cost it a copy meanwhile. There's at least one.
  first_change: Size,         // These two are positions in the block's timeline.
  worst_change: Size,
  worst: Margin,
  worst_at: Moment,       // When the block first fell to `worst`.
  reached_level: Moment,  // When it first fell to the level of `worst`, which may be earlier.
  time_at_level: Duration,
  fewest_surviving: Size,  // This may come at another time than `worst`.
}

// The changes from `first` up to `end` each left the block short.
data Spell { first: Size, end: Size }

// The result is in order of block, and then of time.
pub fn find(history: History, policy: Policy) -> List<Shortage> {
  var shortages = List<Shortage>()
  for timeline in history.timelines.items {
    target = policy.target_for(timeline.starting_margin)
    for spell in find_spells(timeline, target) {
      shortages.push(summarize(timeline.block, timeline.changes, spell, history.end))
    }
  }

  shortages
}

// A block that starts below its target is only held to the best that it has reached. Otherwise it
// would have one endless shortage, which would join failures that were weeks apart.
fn find_spells(timeline: Timeline, target: Target) -> List<Spell> {
  claim every spell in result { spell.first < spell.end <= timeline.changes.size }

  // A block that starts at its target is in a shortage exactly when it's below that target.
  claim if target.is_met_by(timeline.starting_margin) {
    every at in 0..timeline.changes.size {
      result.any(spell => spell.first <= at < spell.end)
        == not target.is_met_by(timeline.changes[at].margin)
    }
  }

  var spells = List<Spell>()
  var goal = raised(Target { copies: 0, racks: 0 }, timeline.starting_margin, target)
  for at, change in timeline.changes {
    invariant every spell in spells { spell.first < spell.end <= at }
    invariant if target.is_met_by(timeline.starting_margin) {
      goal == target and every done in 0..at {
        spells.any(spell => spell.first <= done < spell.end)
          == not target.is_met_by(timeline.changes[done].margin)
      }
    }

    goal = raised(goal, change.margin, target)
    if goal.is_met_by(change.margin) { continue }

    if edit spells.last() is some(spell) and spell.end == at {
      spell.end += 1
    } else {
      spells.push(Spell { first: at, end: at + 1 })
    }
  }

  spells
}

fn raised(goal: Target, reached: Margin, target: Target) -> Target {
  Target {
    copies: min(max(goal.copies, reached.usable), target.copies),
    racks: min(max(goal.racks, reached.racks), target.racks),
  }
}

fn summarize(block: BlockId, changes: [Change], spell: Spell, logs_end: Moment) -> Shortage {
  require spell.first < spell.end <= changes.size

  // The worst margin is one that the block really had, and it was never closer to loss than that.
  claim spell.first <= result.worst_change < spell.end
  claim result.worst == changes[result.worst_change].margin
  claim result.worst_at == changes[result.worst_change].at
  claim every at in spell.first..spell.end { not is_closer(changes[at].margin, result.worst) }

  var worst_change = spell.first, failures = List<FailureId>()
  var fewest_surviving = changes[spell.first].margin.surviving
  for at in spell.first..spell.end {
    change = changes[at]
    if change.margin.is_closer_to_loss_than(changes[worst_change].margin) { worst_change = at }
    fewest_surviving = min(fewest_surviving, change.margin.surviving)
    failures.append(change.cause.failures_to_blame())
  }

  failures.sort()
  failures.dedup()
  Change { at: worst_at, margin: worst, .. } = changes[worst_change]
  var reached_level = worst_at, time_at_level = 0s
  for at in spell.first..spell.end {
    if changes[at].margin.level() != worst.level() { continue }
    reached_level = min(reached_level, changes[at].at)
    time_at_level += (changes.get(at + 1)?.at else logs_end) - changes[at].at
  }

  Shortage {
    block,
    began: changes[spell.first].at,
    ended: changes.get(spell.end)?.at,
    failures,
    first_change: spell.first,
    worst_change,
    worst,
    worst_at,
    reached_level,
    time_at_level,
    fewest_surviving,
  }
}
