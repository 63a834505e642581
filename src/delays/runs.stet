// Finds when each block had a repair running, and how urgent that was.
import ../cluster { BlockId }
import ../history { History, RepairId }
import ../margin { Margin }
import ./stretch { Stretch, first_stretch, is_steady }

// A stretch in which a repair ran.
pub data Run {
  repair: RepairId,
  block: BlockId,
  from: Moment,
  to: Moment,
  margin: Margin?,  // None once the block is deleted.
} where from < to

pub spec fn is_running(history: History, repair: RepairId, at: Moment) -> Bool {
  each = history.repairs.get(Int(repair)) else return false
  each.started is some(started) and started <= at < (each.ended else history.end)
}

pub spec fn Run.has(self, at: Moment) -> Bool { @from <= at < @to }

// The repair is running throughout, and its block has this margin.
pub spec fn Run.is_real(self, history: History) -> Bool {
  history.timelines.get(@block) is some(timeline)
    and is_steady(timeline, @from, @to, @margin)
    and history.repairs.get(Int(@repair))?.block == @block
    and every at: Moment {
      if @has(at) { is_running(history, @repair, at) }
    }
}

pub spec fn covers(runs: [Run], block: BlockId, at: Moment) -> Bool {
  any run in runs { run.block == block and run.has(at) }
}

pub spec fn are_sorted_by_start(runs: [Run]) -> Bool {
  every later in 0..runs.size {
    every earlier in 0..later { runs[earlier].from <= runs[later].from }
  }
}

// A block's repairs are all as urgent as each other, so a whole stretch is only listed for the
// first repair that ran through it. Otherwise a backlog would cost its repairs times its block's
// changes. A repair's own first stretch is always listed, since its start is counted.
//
// Runs that start together are in the order of their repairs, which decides the one that's named.
pub fn runs_in(history: History) -> List<Run> {
  proved require history.is_in_time_order()
  claim are_sorted_by_start(result) and every run in result { run.is_real(history) }
  claim every repair: RepairId {
    every at: Moment {
      if is_running(history, repair, at) { covers(result, history.repairs[repair].block, at) }
    }
  }

  var runs = List<Run>(), listed = Listed {}
  for id: RepairId, repair in history.repairs {
    invariant listed.is_covered_by(runs) and every each: RepairId {
      every at: Moment {
        if Int(each) < Int(id) and is_running(history, each, at) {
          covers(runs, history.repairs[each].block, at)
        }
      }
    }

    started = repair.started else continue
    (block, ended) = (repair.block, repair.ended else history.end)
    spec before = runs
    var from = started
    while from < ended {
      invariant started <= from and every run in runs { run.is_real(history) }
      invariant listed.is_covered_by(runs) and every run in before { runs.has(run) }
      invariant every at: Moment {
        if started <= at < min(from, ended) { covers(runs, block, at) }
      }

      Stretch { to, margin, .. } = first_stretch(history.timelines[block], from, ended)
      runs.push(Run { repair: id, block, from, to, margin })

      // If the repair ends partway through a stretch, a later one may have to list that again.
      if repair.ended == to { break }

      listed.add(block, from, to)
      from = listed.next_gap(block, to)
    }
  }

  runs.sort_by_int(run => run.from.micros())
  runs
}

// The time that has been listed, as spans that lead from a block and a start to an end. Another of
// the block's spans may start there, so a long time can be skipped by following them.
type Listed { ends: Map<(BlockId, Moment), Moment> = Map() }
  claim every key, end in @ends { key.1 < end }

spec fn Listed.has(self, block: BlockId, at: Moment) -> Bool {
  any key, end in @ends { key.0 == block and key.1 <= at < end }
}

spec fn Listed.is_covered_by(self, runs: [Run]) -> Bool {
  every block: BlockId {
    every at: Moment {
      if @has(block, at) { covers(runs, block, at) }
    }
  }
}

fn Listed.add(edit self, block: BlockId, from: Moment, to: Moment) {
  proved require from < to

  @ends[(block, from)] = to
}

// Returns the start of the block's first stretch that isn't listed, looking from the one at `from`.
fn Listed.next_gap(edit self, block: BlockId, from: Moment) -> Moment {
  claim from <= result and every at: Moment {
    if from <= at < result { (old self).has(block, at) }
  }

  claim every each: BlockId {
    every at: Moment {
      if @has(each, at) { (old self).has(each, at) }
    }
  }

  var gap = from
  while @ends.get((block, gap)) is some(end) { gap = end }

  // Each span on the way now leads straight to the gap, so that no repair takes those steps again.
  var step = from
  while step < gap { step = replace(edit @ends[(block, step)], gap) }

  gap
}
