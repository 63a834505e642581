// Finds when each repair was in the queue, and when its block needed it.
import ../cluster { BlockId }
import ../history { History, RepairId }
import ../margin { Margin }
import ../policy { Policy }
import ./stretch { first_stretch, is_steady }

// The whole of a repair's time in the queue.
pub data Wait { repair: RepairId, block: BlockId, from: Moment, to: Moment, ending: Ending }

// A repair that's still waiting is taken to wait until the logs end.
pub type Ending = started | canceled | still_waiting

// A stretch in which a block had a repair waiting, was below target and had a copy to read. It
// belongs to the block and not to a repair, so it's only listed once however many were waiting.
pub data Need { block: BlockId, from: Moment, to: Moment, margin: Margin } where from < to

pub spec fn Wait.has(self, at: Moment) -> Bool { @from <= at < @to }

pub spec fn Need.has(self, at: Moment) -> Bool { @from <= at < @to }

// Its times are those that the repair was queued, and left the queue.
pub spec fn Wait.is_real(self, history: History) -> Bool {
  history.repairs.get(Int(@repair)) is some(each)
    and each.block == @block
    and each.queued == @from
    and (each.started else each.ended else history.end) == @to
}

pub spec fn are_sorted_by_start(waits: [Wait]) -> Bool {
  every later in 0..waits.size {
    every earlier in 0..later { waits[earlier].from <= waits[later].from }
  }
}

// At that moment, the block is below target and has a copy to read.
pub spec fn is_in_need(history: History, policy: Policy, block: BlockId, at: Moment) -> Bool {
  history.timelines.get(block) is some(timeline)
    and timeline.margin_at(at) is some(margin)
    and margin.usable > 0
    and not policy.target_for(timeline.starting_margin).is_met_by(margin)
}

// The block has this margin throughout, and with it is below target and has a copy to read.
pub spec fn Need.is_real(self, history: History, policy: Policy) -> Bool {
  history.timelines.get(@block) is some(timeline)
    and is_steady(timeline, @from, @to, @margin)
    and @margin.usable > 0
    and not policy.target_for(timeline.starting_margin).is_met_by(@margin)
}

pub spec fn covers(needs: [Need], block: BlockId, at: Moment) -> Bool {
  any need in needs { need.block == block and need.has(at) }
}

// Each need ends before the next one of its block begins.
pub spec fn never_overlap_in_a_block(needs: [Need]) -> Bool {
  every later in 0..needs.size {
    every earlier in 0..later {
      if needs[earlier].block == needs[later].block { needs[earlier].to <= needs[later].from }
    }
  }
}

pub fn waits_in(history: History) -> List<Wait> {
  claim are_sorted_by_start(result) and every wait in result { wait.is_real(history) }
  claim every repair: RepairId {
    if history.repairs.get(Int(repair)) is some(each) and each.queued is not none {
      any wait in result { wait.repair == repair }
    }
  }

  var waits = List<Wait>()
  for id: RepairId, repair in history.repairs {
    from = repair.queued else continue
    (to, ending): (Moment, Ending) = match (repair.started, repair.ended) {
      (some(started), _) => (started, :started)
      (none, some(canceled)) => (canceled, :canceled)
      (none, none) => (history.end, :still_waiting)
    }

    waits.push(Wait { repair: id, block: repair.block, from, to, ending })
  }

  waits.sort_by_int(wait => wait.from.micros())
  waits
}

pub fn needs_in(history: History, policy: Policy, waits: [Wait]) -> List<Need> {
  proved require history.is_in_time_order()
  proved require are_sorted_by_start(waits) and every wait in waits { wait.is_real(history) }
  claim never_overlap_in_a_block(result) and every need in result { need.is_real(history, policy) }
  claim every wait in waits {
    every at: Moment {
      if wait.has(at) and is_in_need(history, policy, wait.block, at) {
        covers(result, wait.block, at)
      }
    }
  }

  var needs = List<Need>(), listed_to = Map<BlockId, Moment>()
  for done, wait in waits {
    invariant never_overlap_in_a_block(needs) and every need in needs {
      need.is_real(history, policy) and listed_to.get(need.block) is some(end) and need.to <= end
    }

    invariant every block, end in listed_to {
      any earlier in waits[..done] { earlier.block == block and earlier.to == end }
    }

    invariant every earlier in waits[..done] {
      every at: Moment {
        if earlier.has(at) and is_in_need(history, policy, earlier.block, at) {
          covers(needs, earlier.block, at)
        }
      }
    }

    // The block's earlier waits began no later, so they've listed this one up to where they end.
    from = max(wait.from, listed_to.get(wait.block) else wait.from)
    if from >= wait.to { continue }
    listed_to[wait.block] = wait.to
    needs.append(needs_between(history, policy, wait.block, from, wait.to))
  }

  needs
}

fn needs_between(
  history: History,
  policy: Policy,
  block: BlockId,
  from: Moment,
  to: Moment,
) -> List<Need> {
  proved require history.is_in_time_order()
  claim never_overlap_in_a_block(result) and every need in result {
    need.block == block and need.is_real(history, policy) and from <= need.from and need.to <= to
  }

  claim every at: Moment {
    if from <= at < to and is_in_need(history, policy, block, at) { covers(result, block, at) }
  }

  timeline = history.timelines[block]
  target = policy.target_for(timeline.starting_margin)
  var needs = List<Need>(), start = from
  while start < to {
    invariant from <= start
      and never_overlap_in_a_block(needs)
      and every need in needs { need.to <= start }

    // The queue isn't to blame if the repair has nothing to copy from, or is no longer needed.
    stretch = first_stretch(timeline, start, to)
    if stretch.margin is some(margin) and margin.usable > 0 and not target.is_met_by(margin) {
      needs.push(Need { block, from: start, to: stretch.to, margin })
    }

    start = stretch.to
  }

  needs
}
