// Finds the repairs that waited while less urgent ones ran. A repair's urgency is its block's
// margin at each moment, so it can change while the repair waits or runs.
//
// Time is cut into stretches, in each of which a block's margin stays the same. Then:
// 1. A wait is the whole of one repair's time in the queue, and a need is a stretch of a block's
//    waits in which it was below target and had a copy to read (delays/waits.stet).
// 2. A run is a stretch in which a repair ran (delays/runs.stet).
// 3. The needs are taken one margin at a time. The runs that are less urgent than that margin are
//    the work, which is kept as shifts that don't overlap, so that repairs which ran side by side
//    count once (delays/work.stet).
// 4. A holdup is a need in which some of that work ran. A repair's delay adds up the work that was
//    done during both its wait and its block's holdups.
//
// Needs and holdups are kept for each block and not each repair, so that a backlog stays cheap.
part proofs/delays

import ./cluster { BlockId }
import ./delays/runs { Run, are_sorted_by_start, is_running, runs_in }
import ./delays/waits { Need, Wait, needs_in, never_overlap_in_a_block, waits_in }
import ./delays/work { Amount, Work }
import ./history { History, RepairId }
import ./margin { Margin, is_closer }
import ./policy { Policy }

pub data Delay {
  wait: Wait,
  time_behind: Duration,  // How much of its wait had less urgent work running.
  passed_by: Int,         // How many less urgent repairs started while it waited.
  margin: Margin,         // The closest that its block was to loss while it was behind.
  at: Moment,             // When it was first behind with that margin.
  behind: Run,            // One of the less urgent repairs that was running then.
}

spec fn margin_at(history: History, repair: RepairId, at: Moment) -> Margin? {
  each = history.repairs.get(Int(repair)) else return none
  timeline = history.timelines.get(each.block) else return none
  timeline.margin_at(at)
}

// The repair is in the queue, and its block is below target and has a copy to read.
spec fn is_waiting(history: History, policy: Policy, repair: RepairId, at: Moment) -> Bool {
  each = history.repairs.get(Int(repair)) else return false
  timeline = history.timelines.get(each.block) else return false
  margin = timeline.margin_at(at) else return false
  each.queued is some(queued)
    and queued <= at < (each.started else each.ended else history.end)
    and margin.usable > 0
    and not policy.target_for(timeline.starting_margin).is_met_by(margin)
}

// A repair of a deleted block is less urgent than any other.
spec fn is_more_urgent(own: Margin, other: Margin?) -> Bool {
  if other is some(margin) { is_closer(own, margin) } else { true }
}

spec fn is_behind(
  history: History,
  policy: Policy,
  repair: RepairId,
  other: RepairId,
  at: Moment,
) -> Bool {
  is_waiting(history, policy, repair, at)
    and is_running(history, other, at)
    and margin_at(history, repair, at) is some(own)
    and is_more_urgent(own, margin_at(history, other, at))
}

// What the report shows of the delay did happen.
spec fn Delay.is_real(self, history: History, policy: Policy) -> Bool {
  @wait.is_real(history)
    and is_behind(history, policy, @wait.repair, @behind.repair, @at)
    and margin_at(history, @wait.repair, @at) == @margin
    and margin_at(history, @behind.repair, @at) == @behind.margin
}

// The most urgent come first, and then those that were behind for longest.
pub fn find(history: History, policy: Policy) -> List<Delay> {
  proved require history.is_in_time_order()
  claim every delay in result { delay.is_real(history, policy) }

  // No repair that was ever behind less urgent work is left out.
  claim every repair: RepairId {
    every other: RepairId {
      every at: Moment {
        if is_behind(history, policy, repair, other, at) {
          any delay in result { delay.wait.repair == repair }
        }
      }
    }
  }

  claim every later in 0..result.size {
    every earlier in 0..later { not is_closer(result[later].margin, result[earlier].margin) }
  }

  waits = waits_in(history)
  needs = needs_in(history, policy, waits)
  runs = runs_in(history)
  var delays = measure(history, waits, needs, runs)
  delays.sort_by(delay => (delay.margin.rank(), -delay.time_behind, delay.at))
  delays
}

// Returns a delay for each repair whose block was in need during its wait, as less urgent work ran.
fn measure(history: History, waits: [Wait], needs: [Need], runs: [Run]) -> List<Delay> {
  proved require never_overlap_in_a_block(needs) and are_sorted_by_start(runs)
  claim every delay in result { delay.comes_from(waits, needs, runs) }
  claim every wait in waits {
    every need in needs {
      if is_held_up(wait, need, runs) {
        any delay in result { delay.wait.repair == wait.repair }
      }
    }
  }

  // There are few different margins, so each can have its own pass. The most urgent comes first.
  var delays = Map<RepairId, Delay>()
  groups = needs.group_by(need => need.margin)
  margins = groups.keys().sorted_by(margin => margin.rank())
  for at, margin in margins {
    invariant every repair, delay in delays {
      delay.wait.repair == repair and delay.comes_from(waits, needs, runs)
    }

    invariant every wait in waits {
      every need in needs {
        if margins[..at].has(need.margin) and is_held_up(wait, need, runs) {
          delays.has(wait.repair)
        }
      }
    }

    alike = groups[margin]
    prove every need in alike { needs.has(need) and need.margin == margin }
    add_delays(edit delays, history, margin, waits, alike, runs)
  }

  delays.values()
}

// Measures the waits against the needs that have one margin. A repair keeps the first delay that
// was found for it, and later ones only add to its totals.
fn add_delays(
  edit delays: Map<RepairId, Delay>,
  history: History,
  margin: Margin,
  waits: [Wait],
  alike: [Need],
  runs: [Run],
) {
  proved require are_sorted_by_start(runs)
    and never_overlap_in_a_block(alike)
    and every need in alike { need.margin == margin }
  claim every repair, _ in old delays { delays.has(repair) }
  claim every wait in waits {
    every need in alike {
      if is_held_up(wait, need, runs) { delays.has(wait.repair) }
    }
  }

  claim every repair, delay in delays {
    is_kept_or_new(old delays, repair, delay, waits, alike, runs)
  }

  less_urgent =
    runs.filter(run => run.margin.map(other => margin.is_closer_to_loss_than(other)) else true)
  work = Work.of(history, less_urgent)
  holdups = holdups_in(alike, work)
  for wait in waits {
    invariant every repair, _ in old delays { delays.has(repair) }

    invariant every repair, delay in delays {
      is_kept_or_new(old delays, repair, delay, waits, alike, runs)
    }

    of_block = holdups.get(wait.block) else continue
    delay = delay_of(wait, of_block, work) else continue
    prove delay.comes_from(waits, alike, runs)
    if edit delays.get(wait.repair) is some(total) {
      total.time_behind += delay.time_behind
      total.passed_by += delay.passed_by
    } else {
      delays[wait.repair] = delay
    }
  }
}

// A need in which some less urgent work ran. `before` is the work in its block's earlier holdups.
type Holdup { need: Need, before: Amount }

// Returns each block's holdups, in order.
fn holdups_in(needs: [Need], work: Work) -> Map<BlockId, List<Holdup>> {
  proved require never_overlap_in_a_block(needs)
  claim are_holdups(result, needs, work)

  var holdups = Map<BlockId, List<Holdup>>()
  for done, need in needs {
    invariant are_holdups(holdups, needs[..done], work)

    if work.first_shift(need.from, need.to) is none { continue }
    edit of_block = holdups.get_or_insert(need.block, [])
    of_block.push(Holdup { need, before: amount_before(need.from, of_block, work) })
  }

  holdups
}

// Returns none if none of the work ran during both the wait and one of its block's holdups.
fn delay_of(wait: Wait, holdups: [Holdup], work: Work) -> Delay? {
  proved require never_overlap(holdups)
  claim every holdup in holdups {
    every at: Moment {
      if wait.has(at) and holdup.need.has(at) and work.is_busy(at) { result is not none }
    }
  }

  claim if result is some(delay) {
    delay.wait == wait
      and wait.has(delay.at)
      and delay.behind.has(delay.at)
      and work.has_run(delay.behind)
      and any holdup in holdups {
        holdup.need.has(delay.at) and holdup.need.margin == delay.margin
      }
  }

  // The work ran in each, so the first that's wholly within the wait ends this loop.
  for Holdup { need, .. } in holdups[holdups.partition_point(each => each.need.to <= wait.from)..] {
    if need.from >= wait.to { return none }
    from = max(need.from, wait.from)
    first = work.first_shift(from, min(need.to, wait.to)) else continue
    ahead = amount_before(wait.to, holdups, work).minus(amount_before(wait.from, holdups, work))
    return Delay {
      wait,
      time_behind: ahead.time,
      passed_by: ahead.starts,
      margin: need.margin,
      at: max(first.from, from),
      behind: first.run,
    }
  }

  none
}

// How much of the work had been done during a block's holdups by that moment.
fn amount_before(moment: Moment, holdups: [Holdup], work: Work) -> Amount {
  begun = holdups[..holdups.partition_point(each => each.need.from < moment)]
  last = begun.last() else return Amount {}
  last.before.plus(work.amount_between(last.need.from, min(moment, last.need.to)))
}
