// What happened to each disk and block, as rebuilt from the logs.
import ./cluster { BlockId, Cluster, DiskId }
import ./logs { Record, Removal }
import ./margin { Margin }

pub type FailureId = index of History.failures
pub type RepairId = index of History.repairs

pub data Failure { disk: DiskId, began: Moment, kind: FailureKind }

// Either the whole disk is out of service, or it loses one copy and carries on.
pub type FailureKind = outage(Outage) | lost_copy(block: BlockId, why: Removal)

// A disk that goes down and is then found to be destroyed has had one outage.
pub data Outage { destroyed: Moment? = none, returned: Moment? = none }

// Returns none if only one copy was lost.
pub fn Failure.outage(self) -> edit Outage? {
  if edit @kind is :outage(outage) { outage } else { none }
}

// A `dropped` or `corrupt` record, whether or not there was a copy to lose. `changes_before` is its
// place in its block's timeline, which times alone can't give.
pub data Removed { at: Moment, why: Removal, changes_before: Size }

// A repair may start without being queued, and be canceled without having started. It has ended
// once it's finished or canceled.
pub data Repair {
  name: Text,
  block: BlockId,
  queued: Moment? = none,
  started: Moment? = none,
  ended: Moment? = none,
}

// Why a block's copies changed.
pub type Cause =
  | down(FailureId)
  | destroyed(FailureId)
  | returned(FailureId)
  | removed(FailureId, Removal)
  | missed_write(List<FailureId>)
  | repaired(RepairId, DiskId)

// Returns the failures through which the block lost a copy, for now or for good.
pub fn Cause.failures_to_blame(self) -> List<FailureId> {
  claim every failure: FailureId { result.has(failure) == @blames(failure) }

  match self {
    :down(failure) | :destroyed(failure) | :removed(failure, _) => [failure]
    :missed_write(failures) => failures
    :returned(_) | :repaired(_, _) => []
  }
}

pub spec fn Cause.blames(self, failure: FailureId) -> Bool {
  self == :down(failure)
    or self == :destroyed(failure)
    or (self is :removed(each, _) and each == failure)
    or (self is :missed_write(failures) and failures.has(failure))
}

// `margin` is the block's margin after the change.
pub data Change { at: Moment, cause: Cause, margin: Margin }

// How a block began. It's only `awaited` during the replay, until its creation is reached.
pub type Origin = placed | awaited | created(at: Moment, disks: List<DiskId>)

// A deletion isn't one of the changes, since it's no loss. It's where they stop.
pub data Timeline {
  block: BlockId,
  origin: Origin,
  starting_margin: Margin,
  changes: List<Change> = [],
  deleted: Moment? = none,
}

pub fn Timeline.starting_disks(self, cluster: Cluster) -> [DiskId] {
  if @origin is :created(_, disks) { disks } else { cluster.blocks[@block].starting_disks }
}

pub fn Timeline.add(edit self, at: Moment, take cause: Cause, margin: Margin) {
  @changes.push(Change { at, cause, margin })
}

// Returns none if the block has been deleted.
pub fn Timeline.final_margin(self) -> Margin? {
  claim if @deleted is none { result == @latest_margin() } else { result is none }

  if @deleted is not none { return none }
  @changes.last()?.margin else @starting_margin
}

pub fn Timeline.fewest_surviving(self) -> Size {
  var fewest = @starting_margin.surviving
  for change in @changes { fewest = min(fewest, change.margin.surviving) }
  fewest
}

pub spec fn Timeline.created(self) -> Moment? {
  if @origin is :created(at, _) { at } else { none }
}

pub spec fn Timeline.is_live(self) -> Bool { @origin is not :awaited and @deleted is none }

// The block's margin after this many of its changes.
pub spec fn Timeline.margin_after(self, count: Int) -> Margin {
  if 0 < count <= @changes.size { @changes[count - 1].margin } else { @starting_margin }
}

pub spec fn Timeline.latest_margin(self) -> Margin { @margin_after(@changes.size) }

// The block's margin once every change up to this moment has been made, or none if it's been
// deleted.
pub spec fn Timeline.margin_at(self, at: Moment) -> Margin? {
  if @deleted is some(deleted) and deleted <= at { return none }
  @margin_after(@changes.find_where(change => change.at > at) else @changes.size)
}

pub spec fn Timeline.is_in_time_order(self) -> Bool {
  every later in 0..@changes.size {
    every earlier in 0..later { @changes[earlier].at <= @changes[later].at }
  }
}

// It's the same as before, except that a live block may have one more change, made `at` that time.
pub spec fn Timeline.continues(self, before: Timeline, at: Moment) -> Bool {
  @block == before.block
    and @origin == before.origin
    and @deleted == before.deleted
    and @starting_margin == before.starting_margin
    and (@changes == before.changes
      or (before.is_live()
        and @changes.last() is some(change)
        and change.at == at
        and @changes == before.changes + [change]))
}

// Either it continues, or its block was created or deleted `at` that time.
pub spec fn Timeline.moves_on(self, before: Timeline, at: Moment) -> Bool {
  @continues(before, at)
    or (@block == before.block
      and @changes == before.changes
      and if before.origin is :awaited {
        @created() == at and @deleted == before.deleted
      } else {
        before.deleted is none
          and @deleted == at
          and @origin == before.origin
          and @starting_margin == before.starting_margin
      })
}

// Why a record made no difference to its block, or less than it says.
pub table Reason     | message: Str {
  block_deleted      | "the block had been deleted"
  block_destroyed    | "the block had been destroyed"
  created_short      | "a disk was out of service when the block was created"
  nowhere_to_write   | "no copy was reachable to store the write"
  no_source          | "the repair had no usable source when it started"
  source_destroyed   | "the repair's source was destroyed before it finished"
  target_destroyed   | "the repair's target was destroyed before it finished"
  target_down        | "the repair's target was out of service when it started or finished"
  overtaken_by_write | "the block was written while the repair ran"
}

pub data Discounted { record: Record, block: BlockId, reason: Reason }

// A write that has the same second as a record in another log that bears on its block. `write` and
// `other` are positions in the logs' records, and `other` is the first such record.
pub data Guess { write: Size, block: BlockId, other: Size }

pub data History {
  end: Moment,                   // The time of the last record.
  failures: List<Failure> = [],  // In the order that they began.
  repairs: List<Repair> = [],
  timelines: SideTable<BlockId, Timeline>,
  removals: Map<(BlockId, DiskId), List<Removed>> = Map(),  // In the order applied.
  discounted: List<Discounted> = [],
  guesses: List<Guess> = [],  // In the order that their writes were applied.
}

// Returns the first record that drops this copy or calls it corrupt, after that change to its
// block.
pub fn History.removal_after(self, block: BlockId, disk: DiskId, change: Size) -> Removed? {
  removals = try @removals.get((block, disk))
  removals.get(removals.partition_point(each => each.changes_before <= change))
}

// For each failure, returns the first time that a later failure destroyed the same disk.
pub fn History.later_destructions(self) -> List<Moment?> {
  claim result.size == @failures.size
  claim every at, failure in @failures {
    result[at] == first_destruction(@failures[at + 1..], failure.disk)
  }

  var times = List<Moment?>.filled(@failures.size, none), next = Map<DiskId, Moment>()
  for at, failure in reverse @failures {
    invariant every disk: DiskId { next.get(disk) == first_destruction(@failures[at..], disk) }
    invariant times.size == @failures.size and every done in at..@failures.size {
      times[done] == first_destruction(@failures[done + 1..], @failures[done].disk)
    }

    times[at] = next.get(failure.disk)
    if failure.outage()?.destroyed is some(time) { next[failure.disk] = time }
  }

  times
}

spec fn first_destruction(failures: [Failure], disk: DiskId) -> Moment? {
  first = failures.first() else return none
  if first.disk == disk and first.kind is :outage(outage) and outage.destroyed is some(at) {
    return at
  }

  first_destruction(failures[1..], disk)
}

pub spec fn History.is_in_time_order(self) -> Bool {
  every timeline in @timelines.items { timeline.is_in_time_order() }
}
