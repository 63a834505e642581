// Cuts time into stretches, in each of which a block's margin stays the same.
import ../history { Timeline }
import ../margin { Margin }

// It has no margin once the block is deleted.
pub data Stretch { from: Moment, to: Moment, margin: Margin? } where from < to

pub spec fn is_steady(timeline: Timeline, from: Moment, to: Moment, margin: Margin?) -> Bool {
  every at: Moment {
    if from <= at < to { timeline.margin_at(at) == margin }
  }
}

// Returns as much of that time as comes before the block next changes, or is deleted.
pub fn first_stretch(timeline: Timeline, from: Moment, to: Moment) -> Stretch {
  proved require timeline.is_in_time_order() and from < to
  claim result.from == from and result.to <= to
  claim is_steady(timeline, from, result.to, result.margin)

  done = timeline.changes[..timeline.changes.partition_point(change => change.at <= from)]
  var margin: Margin? = done.last()?.margin else timeline.starting_margin
  var end = min(timeline.changes.get(done.size)?.at else to, to)
  if timeline.deleted is some(deleted) {
    if deleted <= from { margin = none } else { end = min(end, deleted) }
  }

  Stretch { from, to: end, margin }
}
