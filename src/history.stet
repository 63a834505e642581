// What happened to each disk and block, as rebuilt from the logs.
import ./cluster { BlockId, DiskId }
import ./logs { Record }
import ./margin { Margin }

pub type FailureId = index of History.failures

// One spell of a disk being out of service. A disk that goes down and is then found to be destroyed
// has had one failure.
pub data Failure {
  disk: DiskId,
  began: Moment,
  destroyed: Moment? = none,
  returned: Moment? = none,
}

// Why a block's copies changed.
pub type Cause =
  | down(FailureId)
  | destroyed(FailureId)
  | returned(FailureId)
  | missed_write(List<FailureId>)

// `margin` is the block's margin after the change.
pub data Change { at: Moment, cause: Cause, margin: Margin }

pub data Timeline { starting_margin: Margin, changes: List<Change> = [] }

// Why a record made no difference to its block.
pub table Reason   | message: Str {
  nowhere_to_write | "no copy was reachable to store the write"
}

pub data Discounted { record: Record, block: BlockId, reason: Reason }

pub data History {
  failures: List<Failure> = [],  // In the order that they began.
  timelines: SideTable<BlockId, Timeline>,
  discounted: List<Discounted> = [],
}
