// Plays the logs against the starting placement.
import ./cluster { BlockId, Cluster, DiskId }
import ./copies { Copies }
import ./history { Cause, Change, Discounted, Failure, FailureId, History, Timeline }
import ./logs { Logs, Record }
import ./sheet { InvalidInput }

type DiskState {
  failure: FailureId? = none,  // Set while the disk is out of service.
  // Every block that has a surviving copy here. It may list others, and list a block twice.
  blocks: List<BlockId> = [],
}

type Replay {
  cluster: read Cluster,
  disks: SideTable<DiskId, DiskState>,
  copies: SideTable<BlockId, Copies>,
  history: History,
}

// A record that can't follow the ones before it.
type Contradiction { message: Text }

pub fn replay(cluster: Cluster, logs: Logs) -> History {
  var state = Replay.new(cluster)
  for record in logs.records {
    state.apply(record) catch e {
      fail InvalidInput { place: logs.place_of(record), message: e.message }
    }
  }

  state.history
}

fn Replay.new(cluster: Cluster) -> Replay {
  var disks = SideTable<DiskId, DiskState>.filled(cluster.disks, DiskState {})
  for id: BlockId, block in cluster.blocks {
    for disk in block.starting_disks { disks[disk].blocks.push(id) }
  }

  copies =
    SideTable<BlockId, Copies>.filled_by(cluster.blocks, block => Copies.on(block.starting_disks))
  timelines = SideTable<BlockId, Timeline>.filled_by(copies.items, each => Timeline {
    starting_margin: each.margin(cluster.disks),
  })

  Replay { cluster, disks, copies, history: History { timelines } }
}

fn Replay.apply(edit self, record: Record) {
  match record.event {
    :down(disk) => @take_down(disk, record.at)
    :destroyed(disk) => @destroy(disk, record.at)
    :returned(disk) => @bring_back(disk, record.at)
    :write(block) => @write(block, record)
  }
}

fn Replay.take_down(edit self, disk: DiskId, at: Moment) {
  if @disks[disk].failure is not none { return }  // Monitors repeat themselves.

  failure = @begin_failure(disk, at)
  for block in copy @disks[disk].blocks {
    if @copies[block].disconnect(disk) { @note_change(block, at, :down(failure)) }
  }
}

fn Replay.destroy(edit self, disk: DiskId, at: Moment) {
  failure = @disks[disk].failure else @begin_failure(disk, at)
  if @history.failures[failure].destroyed is not none { return }

  @history.failures[failure].destroyed = at
  for block in replace(edit @disks[disk].blocks, []) {
    if @copies[block].destroy(disk) { @note_change(block, at, :destroyed(failure)) }
  }
}

// A destroyed disk that returns has been replaced, and is empty.
fn Replay.bring_back(edit self, disk: DiskId, at: Moment) {
  failure = @disks[disk].failure.take() else fail Contradiction {
    message: "disk {@cluster.disks[disk].name} returns, but no earlier record has it failing",
  }

  @history.failures[failure].returned = at
  for block in copy @disks[disk].blocks {
    if @copies[block].reconnect(disk) { @note_change(block, at, :returned(failure)) }
  }
}

fn Replay.write(edit self, block: BlockId, record: Record) {
  missed = @copies[block].write() else {
    @history.discounted.push(Discounted { record, block, reason: :nowhere_to_write })
    return
  }

  if missed.is_empty() { return }
  failures = missed.map(disk => @disks[disk].failure else panic("an unreachable disk is down"))
  @note_change(block, record.at, :missed_write(failures))
}

fn Replay.begin_failure(edit self, disk: DiskId, at: Moment) -> FailureId {
  @history.failures.push(Failure { disk, began: at })
  failure = FailureId.at(@history.failures, @history.failures.size - 1)
  @disks[disk].failure = failure
  failure
}

fn Replay.note_change(edit self, block: BlockId, at: Moment, take cause: Cause) {
  margin = @copies[block].margin(@cluster.disks)
  @history.timelines[block].changes.push(Change { at, cause, margin })
}
