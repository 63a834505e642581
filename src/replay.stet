// Plays the logs against the starting placement, and records what each event does to the copies.
// repairs.stet keeps the books on open repairs meanwhile, and ties.stet finds the guesses.
part proofs/replay

import ./attempt { Attempt, Conditions, Source, flaw }
import ./cluster { BlockId, Cluster, DiskId }
import ./copies { Copies }
import ./history {
  Cause, Discounted, Failure, FailureId, History, Origin, Outage, Reason, Removed, RepairId,
  Timeline,
}
import ./logs { Contradiction, Details, Event, Job, Logs, Record, Removal }
import ./repairs { OpenRepair, OpenRepairs }
import ./rules
import ./sheet { InvalidInput }
import ./ties

type DiskState {
  failure: FailureId? = none,  // Set while the disk is out of service.
  last_return: Moment? = none,
  wipes: Int = 0,  // How many times it has been destroyed.
  // Every block that has a surviving copy here. Until the disk next fails or returns, it may list
  // others, and list a block twice.
  blocks: List<BlockId> = [],
}

type BlockState {
  copies: Copies,
  writes: Int = 0,  // Those that have been stored.
}

// Something that happens to a disk, and so to every copy on it.
type DiskNews { kind: NewsKind, disk: DiskId, failure: FailureId, at: Moment }
type NewsKind = down | destroyed | returned

pub type Replay {
  pub readonly cluster: read Cluster,
  disks: SideTable<DiskId, DiskState>,
  blocks: SideTable<BlockId, BlockState>,
  repairs: OpenRepairs,  // These make no difference to their blocks until they finish.
  history: History,
}
  // A disk lists every block that has a surviving copy on it, so its failure can't miss one.
  claim every block, state in @blocks.items {
    every disk: DiskId {
      if state.copies.survives_on(disk) { lists(@disks, disk, block) }
    }
  }

  // A block's unreachable copies are just those on disks that are out of service.
  claim every state in @blocks.items {
    (every disk in state.copies.usable { @is_up(disk) })
      and every disk in state.copies.unreachable { not @is_up(disk) }
  }

  // A live block's timeline ends with its present margin, so no change goes unrecorded. No other
  // block has any copies.
  claim are_current(@history.timelines.items, @blocks.items, @cluster)

  // A disk's failure is an outage of its own.
  claim every disk, state in @disks.items {
    if state.failure is some(id) {
      Int(id) < @history.failures.size
        and Int(@history.failures[id].disk) == disk
        and @history.failures[id].kind is :outage(_)
    }
  }

  // A copy on a destroyed disk is never called unreachable.
  claim every state in @blocks.items {
    every disk in state.copies.unreachable { not @is_wiped(disk) }
  }

  // A running repair can tell from its counts whether its disks or its block have changed since.
  claim every _, open in @repairs.by_name {
    if open.attempt is some(attempt) { @is_from_the_past(attempt) }
  }

  // The books and the replay agree on whether writes are forwarded.
  claim identical(@repairs.cluster, @cluster)

pub fn replay(cluster: Cluster, logs: Logs) -> History {
  // Each block's timeline is just what the rules make of the log.
  claim if succeeds {
    result.timelines.items.size == cluster.blocks.size and every block: BlockId {
      if result.timelines.get(block) is some(timeline) {
        rules.is_true_timeline(cluster, logs.records, block, timeline)
      }
    }
  }

  claim if succeeds { result.is_in_time_order() }

  // Every write whose order is a guess is listed as one, and no other write is.
  claim if succeeds {
    rules.are_true_guesses(cluster, logs.records, 0, logs.records.size, result.guesses)
  }

  var state = Replay.new(cluster), finder = ties.Finder.new(cluster, logs.records)
  proof begins_true(state, logs.records)
  for done, record in logs.records {
    invariant identical(state.cluster, cluster) and state.blocks.items.size == cluster.blocks.size
    invariant state.is_true_to(logs.records[..done])
    invariant identical(finder.cluster, cluster)
      and finder.records == logs.records
      and done <= finder.next_second

    finder.look_ahead(done, state)
    state.history.end = record.at
    spec before = state
    state.apply(record) catch e {
      fail InvalidInput { place: logs.place_of(record), message: e.message }
    }

    proof follows_next_record(before, state, logs.records, done)
  }

  History { ..state.history, guesses: finder.guesses }
}

fn Replay.new(cluster: Cluster) -> Replay {
  claim identical(result.cluster, cluster) and result.blocks.items.size == cluster.blocks.size
  claim result.agrees_with([]) and are_blank(result.history.timelines.items)

  var disks = SideTable<DiskId, DiskState>.filled(cluster.disks, DiskState {})
  var blocks = SideTable<BlockId, BlockState>(), timelines = SideTable<BlockId, Timeline>()
  for id: BlockId, block in cluster.blocks {
    invariant blocks.items.size == Int(id) and are_current(timelines.items, blocks.items, cluster)
    invariant every done, state in blocks.items {
      every disk: DiskId {
        state.copies.usable.has(disk) == cluster.blocks[done].starting_disks.has(disk)
      }
    }

    invariant every done, state in blocks.items {
      state.copies.unreachable.is_empty()
        and every disk in state.copies.usable { lists(disks, disk, done) }
    }

    invariant are_blank(timelines.items) and every done, timeline in timelines.items {
      (timeline.origin is :awaited) == cluster.blocks[done].starting_disks.is_empty()
    }

    list_block(edit disks, id, block.starting_disks)
    copies = Copies.on(block.starting_disks)
    origin: Origin = if block.starting_disks.is_empty() { :awaited } else { :placed }
    timelines.push(Timeline { block: id, origin, starting_margin: copies.margin(cluster.disks) })
    blocks.push(BlockState { copies })
  }

  history = History { end: Moment.epoch(), timelines }
  Replay { cluster, disks, blocks, repairs: OpenRepairs.new(cluster), history }
}

// Returns the disks that a write to the block would be sent to, whether or not they're in service.
pub fn Replay.disks_written(self, block: BlockId) -> List<DiskId> {
  claim every past: List<Event> {
    if @agrees_with(past) {
      every disk: DiskId {
        result.has(disk) == rules.is_sent_writes(@cluster, past, block, disk)
      }
    }
  }

  proof targets_are_true(self, block)
  copies = @blocks[block].copies
  copies.usable + copies.unreachable + @repairs.recipients.disks_of(block)
}

fn Replay.apply(edit self, record: Record) {
  claim if succeeds { @follows(old self, record.event, record.at) }

  if block_needed_by(record.event) is some(block) and @history.timelines[block].origin is :awaited {
    fail Contradiction { message: "block {@cluster.blocks[block].name} hasn't been created yet" }
  }

  match record.event {
    :down(disk) => @take_down(disk, record.at)
    :destroyed(disk) => @destroy(disk, record.at)
    :returned(disk) => @bring_back(disk, record.at)
    :created(block, disks) => @create(block, disks, record)
    :deleted(block) => @delete(block, record.at)
    :write(block) => @write(block, record)
    :removed(block, disk, why) => @remove_copy(block, disk, why, record.at)
    :queued(name, block) => @queue_repair(name, block, record.at)
    :started(name, job) => @start_repair(name, job, record.at)
    :finished(name, details) => @finish_repair(name, details, record)
    :canceled(name, details) => _ = @close_repair(name, details, record.at)
  }
}

// A repair's end needs none, since it has to agree with a record that did.
fn block_needed_by(event: Event) -> BlockId? {
  match event {
    :deleted(block) | :write(block) | :removed(block, _, _) | :queued(_, block) => block
    :started(_, job) => job.block
    :down(_) | :destroyed(_) | :returned(_) | :created(_, _) => none
    :finished(_, _) | :canceled(_, _) => none
  }
}

fn Replay.take_down(edit self, disk: DiskId, at: Moment) {
  claim @follows(old self, :down(disk), at)
  claim if (old self).is_up(disk) { @lists_no_extras(disk) }

  if @disks[disk].failure is not none { return }  // Monitors repeat themselves.

  failure = begin_outage(edit @history, edit @disks[disk], disk, at)
  news = DiskNews { kind: :down, disk, failure, at }
  spread(news, edit @disks[disk].blocks, edit @blocks, edit @history.timelines, @cluster)
}

fn Replay.destroy(edit self, disk: DiskId, at: Moment) {
  claim @follows(old self, :destroyed(disk), at)

  failure = @disks[disk].failure else begin_outage(edit @history, edit @disks[disk], disk, at)
  edit outage = @history.failures[failure].outage() else panic("a disk's failure is an outage")
  if outage.destroyed is not none { return }

  outage.destroyed = at
  @disks[disk].wipes += 1
  news = DiskNews { kind: :destroyed, disk, failure, at }
  spread(news, edit @disks[disk].blocks, edit @blocks, edit @history.timelines, @cluster)
}

// A destroyed disk that returns has been replaced, and is empty.
fn Replay.bring_back(edit self, disk: DiskId, at: Moment) {
  claim if succeeds {
    @follows(old self, :returned(disk), at) and @lists_no_extras(disk)
  }

  failure = @disks[disk].failure.take() else fail @unexpected_return(disk)
  edit outage = @history.failures[failure].outage() else panic("a disk's failure is an outage")
  outage.returned = at
  @disks[disk].last_return = at
  news = DiskNews { kind: :returned, disk, failure, at }
  spread(news, edit @disks[disk].blocks, edit @blocks, edit @history.timelines, @cluster)
}

fn Replay.unexpected_return(self, disk: DiskId) -> Contradiction {
  reason = match @disks[disk].last_return {
    some(at) => "hasn't failed since it returned at {at}"
    none => "no earlier record has it failing"
  }

  Contradiction { message: "disk {@cluster.disks[disk].name} returns, but {reason}" }
}

fn Replay.create(edit self, block: BlockId, listed: [DiskId], record: Record) {
  claim if succeeds { @follows(old self, :created(block, listed), record.at) }

  name = @cluster.blocks[block].name
  if @history.timelines[block].origin is not :awaited {
    fail Contradiction { message: "block {name} is created, but that name has been used before" }
  }

  disks = listed.filter(disk => @disks[disk].failure is none)
  if disks.is_empty() {
    fail Contradiction { message: "block {name} is created, but none of its disks is in service" }
  }

  if disks.size < listed.size {
    @history.discounted.push(Discounted { record, block, reason: :created_short })
  }

  list_block(edit @disks, block, disks)
  @blocks[block].copies = Copies.on(disks)
  edit timeline = @history.timelines[block]
  timeline.origin = :created(record.at, disks)
  timeline.starting_margin = @blocks[block].copies.margin(@cluster.disks)
}

fn Replay.delete(edit self, block: BlockId, at: Moment) {
  proved require @has_begun(block)
  claim @follows(old self, :deleted(block), at)

  if @is_deleted(block) { return }
  @history.timelines[block].deleted = at
  @blocks[block].copies = Copies.on([])
}

fn Replay.is_deleted(self, block: BlockId) -> Bool { @history.timelines[block].deleted is not none }

fn Replay.write(edit self, block: BlockId, record: Record) {
  claim @follows(old self, :write(block), record.at)

  proof reachable_means_usable(self, block)
  missed = @blocks[block].copies.write() else {
    reason: Reason = if @is_deleted(block) {
      :block_deleted
    } else if @blocks[block].copies.is_destroyed() {
      :block_destroyed
    } else {
      :nowhere_to_write
    }

    @history.discounted.push(Discounted { record, block, reason })
    return
  }

  @blocks[block].writes += 1

  // Claims ask this closure about every possible disk, so it can't index the table.
  @repairs.forward_write(block, disk => @disks.get(disk)?.failure is none)
  if not missed.is_empty() {
    failures = missed.map(disk => @disks[disk].failure else panic("an unreachable disk is down"))
    margin = @blocks[block].copies.margin(@cluster.disks)
    @history.timelines[block].add(record.at, :missed_write(failures), margin)
  }

  // The write spoils just those of the block's repairs whose targets didn't take it.
  prove every repair: Text {
    every source: DiskId {
      @is_copying(repair, source)
        == ((old self).is_copying(repair, source)
          and (old self).job_of(repair) is some(job)
          and (job.block != block or (@cluster.forwards_writes and @is_up(job.target))))
    }
  }
}

fn Replay.remove_copy(edit self, block: BlockId, disk: DiskId, why: Removal, at: Moment) {
  claim @follows(old self, :removed(block, disk, why), at)

  changes_before = @history.timelines[block].changes.size
  @history.removals.get_or_insert((block, disk), []).push(Removed { at, why, changes_before })
  if not @blocks[block].copies.destroy(disk) { return }

  @history.failures.push(Failure { disk, began: at, kind: :lost_copy(block, why) })
  failure = FailureId.at(@history.failures, @history.failures.size - 1)
  margin = @blocks[block].copies.margin(@cluster.disks)
  @history.timelines[block].add(at, :removed(failure, why), margin)
}

fn Replay.queue_repair(edit self, name: Str, block: BlockId, at: Moment) {
  claim if succeeds { @follows(old self, :queued(name, block), at) }

  @repairs.queue(edit @history, name, block, at)
}

fn Replay.start_repair(edit self, name: Str, job: Job, at: Moment) {
  claim if succeeds { @follows(old self, :started(name, job), at) }

  sources =
    @blocks[job.block].copies.usable.filter(disk => job.source is none or job.source == disk)
  @repairs.start(edit @history, name, Attempt { job, start: @conditions_for(job, sources) }, at)
  prove every source: DiskId {
    @is_copying(name, source) == (sources.has(source) and @is_up(job.target))
  }

  prove every source: DiskId {
    sources.has(source)
      == ((job.source is none or job.source == source)
        and @survives(job.block, source)
        and @is_up(source))
  }

  prove every other: Text {
    other == name or @attempt_of(other) == (old self).attempt_of(other)
  }
}

fn Replay.finish_repair(edit self, name: Str, details: Details, record: Record) {
  claim if succeeds { @follows(old self, :finished(name, details), record.at) }

  // This comes first, since closing the repair may forget the writes that its target took.
  spoiled_by = if @repairs.attempt_of(name) is some(attempt) { @flaw_in(attempt) } else { none }
  closed = @close_repair(name, details, record.at)
  job = closed.attempt?.job
    else fail Contradiction { message: "repair {name} finishes, but hasn't started" }

  prove every past: List<Event> {
    if (old self).agrees_with(past) {
      rules.job_of(past, name) == job
        and (spoiled_by is none)
          == (rules.is_up(past, job.target)
            and (any holder: DiskId { rules.survives(@cluster, past, job.block, holder) })
            and any source: DiskId { rules.is_copying(@cluster, past, name, source) })
    }
  }

  if spoiled_by is some(reason) {
    @history.discounted.push(Discounted { record, block: job.block, reason })
  } else {
    @add_copy(job, closed.id, record.at)
  }
}

fn Replay.flaw_in(self, attempt: Attempt) -> Reason? {
  proved require @is_from_the_past(attempt)
  claim (result is none)
    == (@is_up(attempt.job.target)
      and (any disk: DiskId { @survives(attempt.job.block, disk) })
      and any source: DiskId { @is_unspoiled(attempt, source) })

  finish = @conditions_for(attempt.job, attempt.start.sources.map(source => source.disk))
  prove every source in attempt.start.sources {
    finish.sources.has(source) == (source.wipes == @copy_wipes(attempt.job.block, source.disk))
  }

  // These name a copy that survives, if there's one.
  spec copies = @blocks[attempt.job.block].copies
  prove if copies.usable.first() is some(disk) { @survives(attempt.job.block, disk) }
  prove if copies.unreachable.first() is some(disk) { @survives(attempt.job.block, disk) }
  flaw(attempt.start, finish)
}

fn Replay.add_copy(edit self, job: Job, repair: RepairId, at: Moment) {
  proved require @is_up(job.target) and any disk: DiskId { @survives(job.block, disk) }
  claim every block: BlockId {
    every disk: DiskId {
      @survives(block, disk)
        == ((old self).survives(block, disk) or (block == job.block and disk == job.target))
    }
  }

  claim every disk: DiskId {
    @is_up(disk) == (old self).is_up(disk) and @wipes(disk) == (old self).wipes(disk)
  }

  claim every block: BlockId {
    @writes(block) == (old self).writes(block)
      and @has_begun(block) == (old self).has_begun(block)
      and @has_ended(block) == (old self).has_ended(block)
  }

  claim identical(@repairs, old @repairs)
  claim identical(@history.removals, old @history.removals) and @continues(old self, at)

  if not @blocks[job.block].copies.add(job.target) { return }
  @disks[job.target].blocks.push(job.block)
  margin = @blocks[job.block].copies.margin(@cluster.disks)
  @history.timelines[job.block].add(at, :repaired(repair, job.target), margin)
}

fn Replay.close_repair(edit self, name: Str, details: Details, at: Moment) -> OpenRepair {
  claim if succeeds { @follows(old self, :canceled(name, details), at) }

  @repairs.close(edit @history, name, details, at)
}

fn Replay.conditions_for(self, job: Job, sources: [DiskId]) -> Conditions {
  block = @blocks[job.block]
  Conditions {
    // Unless writes are forwarded, a target takes none and so misses them all.
    missed_writes: block.writes - @repairs.recipients.writes_taken(job.block, job.target),
    target_is_up: @disks[job.target].failure is none,
    target_wipes: @disks[job.target].wipes,
    sources: sources.map(disk => Source { disk, wipes: @source_wipes(job.block, disk) }),
    block_is_destroyed: block.copies.is_destroyed(),
    block_is_deleted: @is_deleted(job.block),
  }
}

// A `dropped` or `corrupt` record takes away the data that a repair is reading, just as destroying
// the disk would. That's so even if the copy has gone stale, which makes no failure, so this counts
// the records. A target's wipes leave them out, since they're about the copy that's being replaced.
fn Replay.source_wipes(self, block: BlockId, disk: DiskId) -> Int {
  @disks[disk].wipes + (@history.removals.get((block, disk))?.size else 0)
}

// The rest are called partway through a change, when a Replay's claims don't hold.
fn begin_outage(
  edit history: History,
  edit state: DiskState,
  disk: DiskId,
  at: Moment,
) -> FailureId {
  history.failures.push(Failure { disk, began: at, kind: :outage(Outage {}) })
  failure = FailureId.at(history.failures, history.failures.size - 1)
  state.failure = failure
  failure
}

// Has each of the `holders` list the block.
fn list_block(edit disks: SideTable<DiskId, DiskState>, block: BlockId, holders: [DiskId]) {
  claim only_lists_more(disks, old disks)
  claim every disk in holders { lists(disks, disk, Int(block)) }

  for disk in holders { disks[disk].blocks.push(block) }
}

// Applies the news to each block that has a copy on the disk, and lists only those that still do.
fn spread(
  news: DiskNews,
  edit listed: List<BlockId>,
  edit blocks: SideTable<BlockId, BlockState>,
  edit timelines: SideTable<BlockId, Timeline>,
  cluster: Cluster,
) {
  proved require are_current(timelines.items, blocks.items, cluster)
  proved require every block, state in blocks.items {
    if state.copies.survives_on(news.disk) {
      any each in listed { Int(each) == block }
    }
  }

  // It's news to each of them.
  proved require every state in blocks.items {
    if state.copies.survives_on(news.disk) { not state.has_heard(news, state) }
  }

  claim has_no_extras(listed, news.disk, blocks) and every block, state in blocks.items {
    if state.copies.survives_on(news.disk) {
      any each in listed { Int(each) == block }
    }
  }

  claim blocks.items.size == old blocks.items.size
    and are_current(timelines.items, blocks.items, cluster)
  claim every block, state in blocks.items { state.has_heard(news, (old blocks).items[block]) }
  claim every block, timeline in timelines.items {
    timeline.continues((old timelines).items[block], news.at)
  }

  var kept = List<BlockId>()
  for at, block in listed {
    invariant has_no_extras(kept, news.disk, blocks)
      and every each in kept { listed[..at].has(each) }
    invariant every done in listed[..at] {
      if blocks.get(done) is some(state) and state.copies.survives_on(news.disk) { kept.has(done) }
    }

    invariant every each, state in blocks.items {
      if any done in listed[..at] { Int(done) == each } {
        state.has_heard(news, (old blocks).items[each])
          and timelines.items[each].continues((old timelines).items[each], news.at)
      } else {
        state == (old blocks).items[each] and timelines.items[each] == (old timelines).items[each]
      }
    }

    is_changed = tell(news, edit blocks[block], edit timelines[block], cluster)
    if is_changed and news.kind != :destroyed { kept.push(block) }
  }

  listed = kept
}

// Applies the news to one block, and returns whether that changed it.
fn tell(news: DiskNews, edit state: BlockState, edit timeline: Timeline, cluster: Cluster) -> Bool {
  proved require is_current(timeline, state.copies, cluster)
  claim is_current(timeline, state.copies, cluster)
  claim state.has_heard(news, old state) and timeline.continues(old timeline, news.at)

  // A block that a disk lists twice is only changed once.
  claim result == not (old state).has_heard(news, old state)
  claim result or (state == old state and timeline == old timeline)

  (is_changed, cause): (Bool, Cause) = match news.kind {
    :down => (state.copies.disconnect(news.disk), :down(news.failure))
    :destroyed => (state.copies.destroy(news.disk), :destroyed(news.failure))
    :returned => (state.copies.reconnect(news.disk), :returned(news.failure))
  }

  if is_changed {
    timeline.add(news.at, cause, state.copies.margin(cluster.disks))
  }

  is_changed
}
