// The terms that the replay's claims use, and the lemmas that tie its state to the rules.
part of replay

spec fn Replay.is_up(self, disk: DiskId) -> Bool {
  not (@disks.get(disk) is some(state) and state.failure is not none)
}

spec fn Replay.is_wiped(self, disk: DiskId) -> Bool {
  @disks.get(disk) is some(state)
    and state.failure is some(id)
    and @history.failures.get(Int(id)) is some(failure)
    and failure.kind is :outage(outage)
    and outage.destroyed is not none
}

spec fn BlockState.has_heard(self, news: DiskNews, before: BlockState) -> Bool {
  @writes == before.writes and every disk: DiskId {
    was = before.copies
    if disk == news.disk {
      @copies.usable.has(disk) == (was.survives_on(disk) and news.kind == :returned)
        and @copies.unreachable.has(disk) == (was.survives_on(disk) and news.kind == :down)
    } else {
      @copies.usable.has(disk) == was.usable.has(disk)
        and @copies.unreachable.has(disk) == was.unreachable.has(disk)
    }
  }
}

spec fn are_current(timelines: [Timeline], blocks: [BlockState], cluster: Cluster) -> Bool {
  timelines.size == blocks.size
    and every block, state in blocks { is_current(timelines[block], state.copies, cluster) }
}

spec fn is_current(timeline: Timeline, copies: Copies, cluster: Cluster) -> Bool {
  if timeline.is_live() {
    copies.has_margin(timeline.latest_margin(), cluster.disks)
  } else {
    copies.usable.is_empty()
      and copies.unreachable.is_empty()
      and if timeline.origin is :awaited {
        timeline.changes.is_empty() and timeline.deleted is none
      }
  }
}

spec fn Replay.has_begun(self, block: BlockId) -> Bool {
  @history.timelines.get(block) is some(timeline) and timeline.origin is not :awaited
}

spec fn Replay.has_ended(self, block: BlockId) -> Bool {
  @history.timelines.get(block) is some(timeline) and timeline.deleted is not none
}

spec fn lists(disks: SideTable<DiskId, DiskState>, disk: DiskId, block: Int) -> Bool {
  disks.get(disk) is some(state) and any each in state.blocks { Int(each) == block }
}

// The disk lists no block twice, and none that has left it, so its next failure won't pay for
// those.
spec fn Replay.lists_no_extras(self, disk: DiskId) -> Bool {
  @disks.get(disk) is some(state) and has_no_extras(state.blocks, disk, @blocks)
}

spec fn has_no_extras(
  listed: [BlockId],
  disk: DiskId,
  blocks: SideTable<BlockId, BlockState>,
) -> Bool {
  every at, block in listed {
    blocks.get(block) is some(state)
      and state.copies.survives_on(disk)
      and not listed[..at].has(block)
  }
}

spec fn only_lists_more(
  disks: SideTable<DiskId, DiskState>,
  before: SideTable<DiskId, DiskState>,
) -> Bool {
  disks.items.size == before.items.size
    and (every disk, state in disks.items {
      state.failure == before.items[disk].failure and state.wipes == before.items[disk].wipes
    })
    and every disk: DiskId {
      every block: Int {
        if lists(before, disk, block) { lists(disks, disk, block) }
      }
    }
}

spec fn Replay.survives(self, block: BlockId, disk: DiskId) -> Bool {
  @blocks.get(block) is some(state) and state.copies.survives_on(disk)
}

spec fn Replay.wipes(self, disk: DiskId) -> Int { @disks.get(disk)?.wipes else 0 }

spec fn Replay.copy_wipes(self, block: BlockId, disk: DiskId) -> Int {
  @wipes(disk) + (@history.removals.get((block, disk))?.size else 0)
}

spec fn Replay.writes(self, block: BlockId) -> Int { @blocks.get(block)?.writes else 0 }

proof fn targets_are_true(state: Replay, block: BlockId) {
  claim every past: List<Event> {
    if state.agrees_with(past) {
      every disk: DiskId {
        (state.repairs.recipients.repairs_onto(block, disk) > 0)
          == (state.cluster.forwards_writes and rules.is_target(past, block, disk))
      }
    }
  }
}

spec fn Replay.writes_missed_by(self, job: Job) -> Int {
  @writes(job.block) - @repairs.recipients.taken_by(job.block, job.target)
}

// The count is still right only if the disk hasn't been destroyed.
spec fn Replay.is_past_count(self, disk: DiskId, then: Int, now: Int) -> Bool {
  then < now or (then == now and not @is_wiped(disk))
}

spec fn Replay.is_from_the_past(self, attempt: Attempt) -> Bool {
  attempt.start.missed_writes <= @writes_missed_by(attempt.job)
    and (not @cluster.forwards_writes
      or @repairs.recipients.repairs_onto(attempt.job.block, attempt.job.target) > 0)
    and (not attempt.start.target_is_up
      or @is_past_count(attempt.job.target, attempt.start.target_wipes, @wipes(attempt.job.target)))
    and every source in attempt.start.sources {
      @is_past_count(source.disk, source.wipes, @copy_wipes(attempt.job.block, source.disk))
    }
}

spec fn Replay.attempt_of(self, repair: Text) -> Attempt? {
  open = @repairs.by_name.get(repair) else return none
  open.attempt
}

spec fn Replay.job_of(self, repair: Text) -> Job? { @attempt_of(repair)?.job }

spec fn Replay.is_copying(self, repair: Text, source: DiskId) -> Bool {
  @attempt_of(repair) is some(attempt) and @is_unspoiled(attempt, source)
}

spec fn Replay.is_unspoiled(self, attempt: Attempt, source: DiskId) -> Bool {
  attempt.start.target_is_up
    and not @has_ended(attempt.job.block)
    and attempt.start.target_wipes == @wipes(attempt.job.target)
    and @writes_missed_by(attempt.job) == attempt.start.missed_writes
    and any each in attempt.start.sources {
      each.disk == source and each.wipes == @copy_wipes(attempt.job.block, source)
    }
}

pub spec fn Replay.agrees_with(self, events: [Event]) -> Bool {
  (every disk: DiskId { @is_up(disk) == rules.is_up(events, disk) })
    and (every repair: Text { @job_of(repair) == rules.job_of(events, repair) })
    and (every block: BlockId {
      @has_begun(block) == rules.has_begun(@cluster, events, block)
    })
    and (every block: BlockId { @has_ended(block) == rules.is_deleted(events, block) })
    and (every block: BlockId {
      every disk: DiskId {
        @survives(block, disk) == rules.survives(@cluster, events, block, disk)
      }
    })
    and every repair: Text {
      every source: DiskId {
        @is_copying(repair, source) == rules.is_copying(@cluster, events, repair, source)
      }
    }
}

// Each timeline has moved on by one step at most, and that was `at` this time.
spec fn Replay.continues(self, before: Replay, at: Moment) -> Bool {
  identical(@cluster, before.cluster)
    and @history.end == before.history.end
    and @history.timelines.items.size == before.history.timelines.items.size
    and every block, timeline in @history.timelines.items {
      timeline.moves_on(before.history.timelines.items[block], at)
    }
}

// The event has been applied as the rules say.
spec fn Replay.follows(self, before: Replay, event: Event, at: Moment) -> Bool {
  @continues(before, at) and every past: List<Event> {
    if before.agrees_with(past) { @agrees_with(past + [event]) }
  }
}

proof fn reachable_means_usable(state: Replay, block: BlockId) {
  claim every past: List<Event> {
    if state.agrees_with(past) and state.blocks.get(block) is some(held) {
      rules.is_reachable(state.cluster, past, block) == not held.copies.usable.is_empty()
    }
  }

  if state.blocks.get(block) is some(held) and held.copies.usable.first() is some(disk) {
    prove state.survives(block, disk) and state.is_up(disk)
  }
}

spec fn are_blank(timelines: [Timeline]) -> Bool {
  every block, timeline in timelines {
    Int(timeline.block) == block
      and timeline.changes.is_empty()
      and timeline.created() is none
      and timeline.deleted is none
  }
}

spec fn Replay.is_true_to(self, records: [Record]) -> Bool {
  @agrees_with(rules.events_of(records)) and every block: BlockId {
    if @history.timelines.get(block) is some(timeline) {
      rules.is_true_timeline(@cluster, records, block, timeline)
    }
  }
}

// The timeline's end shows the block as it is after these events.
spec fn is_up_to_date(
  cluster: Cluster,
  events: [Event],
  block: BlockId,
  timeline: Timeline,
) -> Bool {
  (timeline.origin is not :awaited) == rules.has_begun(cluster, events, block)
    and (timeline.deleted is not none) == rules.is_deleted(events, block)
    and (timeline.origin is not :awaited or timeline.deleted is none)
    and if timeline.is_live() {
      rules.is_true_margin(cluster, events, block, timeline.latest_margin())
    }
}

proof fn latest_margin_is_true(state: Replay, events: [Event], block: BlockId) {
  require state.agrees_with(events) and Int(block) < state.blocks.items.size
  claim is_up_to_date(state.cluster, events, block, state.history.timelines[block])
}

proof fn begins_true(state: Replay, records: [Record]) {
  require state.agrees_with([]) and are_blank(state.history.timelines.items)
  claim state.is_true_to(records[..0])

  prove every block: BlockId {
    if state.history.timelines.get(block) is some(timeline) {
      rules.is_true_timeline(state.cluster, records[..0], block, timeline)
    }
  } by {
    latest_margin_is_true(state, [], block)
    prove if state.history.timelines[block].is_live() {
      rules.lines_up(state.cluster, records[..0], 0, state.history.timelines[block], 0)
    }
  }
}

proof fn follows_next_record(before: Replay, after: Replay, records: [Record], done: Int) {
  require 0 <= done < records.size and logs.is_in_exact_order(records)
  require before.is_true_to(records[..done])
  require after.follows(before, records[done].event, records[done].at)
  claim after.is_true_to(records[..done + 1])

  (past, record) = (records[..done], records[done])

  // The record adds one event, which has just been applied.
  prove rules.events_of(past + [record]) == rules.events_of(past) + [record.event]

  // The state has followed that event.
  prove after.agrees_with(rules.events_of(past) + [record.event])
  stays_true(before, after, past, record)

  // Those are the records that are done at the next turn of the replay's loop.
  prove records[..done + 1] == past + [record]
}

proof fn stays_true(before: Replay, after: Replay, past: [Record], record: Record) {
  require before.is_true_to(past) and after.continues(before, record.at)
  require after.agrees_with(rules.events_of(past + [record]))
  require every earlier in past { earlier.at <= record.at }
  claim after.is_true_to(past + [record])

  prove every block: BlockId {
    if after.history.timelines.get(block) is some(timeline) {
      rules.is_true_timeline(after.cluster, past + [record], block, timeline)
    }
  } by {
    // The timeline's end was right before the record, and is right after it.
    latest_margin_is_true(before, rules.events_of(past), block)
    latest_margin_is_true(after, rules.events_of(past + [record]), block)
    timeline_stays_true(
      after.cluster,
      past,
      record,
      block,
      before.history.timelines[block],
      after.history.timelines[block],
    )
  }
}

proof fn timeline_stays_true(
  cluster: Cluster,
  past: [Record],
  record: Record,
  block: BlockId,
  before: Timeline,
  after: Timeline,
) {
  require rules.is_true_timeline(cluster, past, block, before) and after.moves_on(before, record.at)
  require every earlier in past { earlier.at <= record.at }
  require is_up_to_date(cluster, rules.events_of(past), block, before)
  require is_up_to_date(cluster, rules.events_of(past + [record]), block, after)
  claim rules.is_true_timeline(cluster, past + [record], block, after)

  records = past + [record]
  prove after.created() == rules.creation_time(cluster, records, block)
  prove every done in 0..=past.size {
    if rules.has_begun(cluster, rules.events_of(past[..done]), block) {
      before.origin is not :awaited
    }
  } by {
    rules.a_block_stays_begun(cluster, rules.events_of(past), done, block)
  }

  prove every done in 0..=past.size {
    every count in 0..=before.changes.size {
      if rules.lines_up(cluster, past, done, before, count) {
        rules.lines_up(cluster, records, done, after, count)
      }
    }
  }

  prove if after.is_live() {
    rules.lines_up(cluster, records, records.size, after, after.changes.size)
  }
}
