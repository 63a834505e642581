// The terms that the replay's claims use.
part of replay

spec fn Replay.is_up(self, disk: DiskId) -> Bool {
  not (@disks.get(disk) is some(state) and state.failure is not none)
}

spec fn Replay.is_wiped(self, disk: DiskId) -> Bool {
  @disks.get(disk) is some(state)
    and state.failure is some(id)
    and @history.failures.get(Int(id)) is some(failure)
    and failure.destroyed is not none
}

spec fn BlockState.has_heard(self, news: DiskNews, before: BlockState) -> Bool {
  @writes == before.writes and every disk: DiskId {
    was = before.copies
    if disk == news.disk {
      @copies.usable.has(disk) == (was.survives_on(disk) and news.kind == :returned)
        and @copies.unreachable.has(disk) == (was.survives_on(disk) and news.kind == :down)
    } else {
      @copies.usable.has(disk) == was.usable.has(disk)
        and @copies.unreachable.has(disk) == was.unreachable.has(disk)
    }
  }
}

spec fn are_current(timelines: [Timeline], blocks: [BlockState], cluster: Cluster) -> Bool {
  timelines.size == blocks.size and every block, state in blocks {
    state.copies.has_margin(timelines[block].latest_margin(), cluster.disks)
  }
}

spec fn lists(disks: SideTable<DiskId, DiskState>, disk: DiskId, block: Int) -> Bool {
  disks.get(disk) is some(state) and any each in state.blocks { Int(each) == block }
}
