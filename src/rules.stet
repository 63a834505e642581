// What a log means, worked out from its events alone. Only proofs use this, and the replay is
// proved to agree with it. Each function says what's true after all of `events`.
import ./cluster { BlockId, Cluster, DiskId }
import ./copies { Copies }
import ./history { Guess, Timeline }
import ./logs { Event, Job, Record }
import ./margin { Margin }

pub spec fn is_up(events: [Event], disk: DiskId) -> Bool {
  event = events.last() else return true
  match event {
    :down(each) | :destroyed(each) if each == disk => false
    :returned(each) if each == disk => true
    else => is_up(events[..events.size - 1], disk)
  }
}

// Returns none unless a repair with this name is running.
pub spec fn job_of(events: [Event], repair: Text) -> Job? {
  event = events.last() else return none
  match event {
    :started(name, job) if name == repair => job
    :finished(name, _) | :canceled(name, _) if name == repair => none
    else => job_of(events[..events.size - 1], repair)
  }
}

// The block was placed, or has been created. It may have been deleted since.
pub spec fn has_begun(cluster: Cluster, events: [Event], block: BlockId) -> Bool {
  event = events.last()
    else return cluster.blocks.get(Int(block)) is some(placed) and placed.starting_disks.size > 0
  (event is :created(each, _) and each == block)
    or has_begun(cluster, events[..events.size - 1], block)
}

pub spec fn is_deleted(events: [Event], block: BlockId) -> Bool {
  event = events.last() else return false
  event == :deleted(block) or is_deleted(events[..events.size - 1], block)
}

pub spec fn is_live(cluster: Cluster, events: [Event], block: BlockId) -> Bool {
  has_begun(cluster, events, block) and not is_deleted(events, block)
}

// The disk has an up-to-date copy of the block, whether or not it's in service.
pub spec fn survives(cluster: Cluster, events: [Event], block: BlockId, disk: DiskId) -> Bool {
  decreases (events.size, 0)

  event = events.last()
    else return cluster.blocks.get(Int(block)) is some(placed) and placed.starting_disks.has(disk)
  past = events[..events.size - 1]
  survived = survives(cluster, past, block, disk)
  match event {
    :destroyed(each) => survived and each != disk
    :created(each, disks) if each == block =>
      survived or (not has_begun(cluster, past, block) and disks.has(disk) and is_up(past, disk))
    :deleted(each) if each == block => false
    :removed(each, from, _) if each == block => survived and from != disk
    :write(each) if each == block =>
      survived and (is_up(past, disk) or not is_reachable(cluster, past, block))
    :finished(repair, _) => survived
      or (job_of(past, repair) is some(job)
        and job.block == block
        and job.target == disk
        and is_up(past, disk)
        and (any holder: DiskId { survives(cluster, past, block, holder) })
        and any source: DiskId { is_copying(cluster, past, repair, source) })
    else => survived
  }
}

// A write is only stored if this is true.
pub spec fn is_reachable(cluster: Cluster, events: [Event], block: BlockId) -> Bool {
  decreases (events.size, 1)

  any disk: DiskId {
    survives(cluster, events, block, disk) and is_up(events, disk)
  }
}

// The repair is running and may be reading from `source`, and nothing has spoiled that so far.
pub spec fn is_copying(cluster: Cluster, events: [Event], repair: Text, source: DiskId) -> Bool {
  decreases (events.size, 0)

  event = events.last() else return false
  job = job_of(events, repair) else return false
  past = events[..events.size - 1]
  was_copying = is_copying(cluster, past, repair, source)
  match event {
    :started(name, _) if name == repair => (job.source is none or job.source == source)
      and survives(cluster, past, job.block, source)
      and is_up(past, source)
      and is_up(past, job.target)
    :destroyed(disk) => was_copying and disk != source and disk != job.target
    :deleted(block) if block == job.block => false
    :removed(block, disk, _) if block == job.block => was_copying and disk != source
    :write(block) if block == job.block => was_copying
      and (not is_reachable(cluster, past, block)
        or (cluster.forwards_writes and is_up(past, job.target)))
    else => was_copying
  }
}

pub spec fn are_true_copies(
  cluster: Cluster,
  events: [Event],
  block: BlockId,
  copies: Copies,
) -> Bool {
  every disk: DiskId {
    has_copy = survives(cluster, events, block, disk)
    copies.usable.has(disk) == (has_copy and is_up(events, disk))
      and copies.unreachable.has(disk) == (has_copy and not is_up(events, disk))
  }
}

pub spec fn is_true_margin(
  cluster: Cluster,
  events: [Event],
  block: BlockId,
  margin: Margin,
) -> Bool {
  opaque
  any copies: Copies {
    are_true_copies(cluster, events, block, copies) and copies.has_margin(margin, cluster.disks)
  }
}

pub spec fn events_of(records: [Record]) -> [Event] { records.map(record => record.event) }

// Returns none if the block was placed, or hasn't been created.
pub spec fn creation_time(cluster: Cluster, records: [Record], block: BlockId) -> Moment? {
  record = records.last() else return none
  past = records[..records.size - 1]
  if record.event is :created(each, _)
      and each == block
      and not has_begun(cluster, events_of(past), block) {
    return record.at
  }

  creation_time(cluster, past, block)
}

// A second deletion changes nothing.
pub spec fn deletion_time(records: [Record], block: BlockId) -> Moment? {
  record = records.last() else return none
  past = records[..records.size - 1]
  if record.event == :deleted(block) and not is_deleted(events_of(past), block) { return record.at }
  deletion_time(past, block)
}

// After its first `count` changes, the timeline shows the block as it was after `done` records,
// when it was live. The last of those changes came no later than that, and the next came no sooner
// than the next record.
pub spec fn lines_up(
  cluster: Cluster,
  records: [Record],
  done: Int,
  timeline: Timeline,
  count: Int,
) -> Bool {
  0 <= done <= records.size
    and 0 <= count <= timeline.changes.size
    and is_live(cluster, events_of(records[..done]), timeline.block)
    and is_true_margin(
      cluster,
      events_of(records[..done]),
      timeline.block,
      timeline.margin_after(count),
    )
    and (count == 0 or (done > 0 and timeline.changes[count - 1].at <= records[done - 1].at))
    and (count == timeline.changes.size
      or (done < records.size and timeline.changes[count].at >= records[done].at))
}

// The timeline leaves out no state that the block was in while it was live, and has no other.
// That's rule 10: a deletion takes nothing from the timeline, and adds no loss to it.
pub spec fn is_true_timeline(
  cluster: Cluster,
  records: [Record],
  block: BlockId,
  timeline: Timeline,
) -> Bool {
  opaque
  timeline.block == block
    and timeline.is_in_time_order()
    and timeline.created() == creation_time(cluster, records, block)
    and timeline.deleted == deletion_time(records, block)
    and (every done in 0..=records.size {
      if is_live(cluster, events_of(records[..done]), block) {
        any count in 0..=timeline.changes.size { lines_up(cluster, records, done, timeline, count) }
      }
    })
    and if has_begun(cluster, events_of(records), block) {
      every count in 0..=timeline.changes.size {
        any done in 0..=records.size { lines_up(cluster, records, done, timeline, count) }
      }
    } else {
      timeline.changes.is_empty()
    }
}

// The report prints the same time for both, whatever their fractions.
pub spec fn share_a_second(one: Record, other: Record) -> Bool {
  one.at.micros().floor_div(1_000_000) == other.at.micros().floor_div(1_000_000)
}

// The events that came before any record of this one's second.
pub spec fn events_before(records: [Record], record: Record) -> [Event] {
  events_of(records[..records.find_where(each => share_a_second(each, record)) else records.size])
}

// A repair of the block onto this disk is running, whether or not it's been spoiled.
pub spec fn is_target(events: [Event], block: BlockId, disk: DiskId) -> Bool {
  any repair: Text {
    job_of(events, repair) is some(job) and job.block == block and job.target == disk
  }
}

// A write to the block is sent to this disk, which takes it if it's in service.
pub spec fn is_sent_writes(
  cluster: Cluster,
  events: [Event],
  block: BlockId,
  disk: DiskId,
) -> Bool {
  survives(cluster, events, block, disk)
    or (cluster.forwards_writes and is_target(events, block, disk))
}

// Rule 8: the record at `write` is a write, and the one at `other` makes its order a guess.
pub spec fn is_tied(cluster: Cluster, records: [Record], write: Int, other: Int) -> Bool {
  written = records.get(write) else return false
  record = records.get(other) else return false
  :write(block) = written.event else return false
  record.file != written.file and share_a_second(record, written) and match record.event {
    :removed(each, _, _) => each == block
    :started(_, job) => job.block == block
    :finished(repair, _) => job_of(events_of(records[..other]), repair)?.block == block
    :down(disk) | :destroyed(disk) | :returned(disk) =>
      is_sent_writes(cluster, events_before(records, written), block, disk)
    :created(_, _) | :deleted(_) | :write(_) | :queued(_, _) | :canceled(_, _) => false
  }
}

// It names a write, that write's block, and the first record that it ties with.
pub spec fn is_true_guess(cluster: Cluster, records: [Record], guess: Guess) -> Bool {
  is_tied(cluster, records, guess.write, guess.other)
    and records[guess.write].event == :write(guess.block)
    and every earlier in 0..guess.other { not is_tied(cluster, records, guess.write, earlier) }
}

// Of the records from `start` up to `end`, each write that ties is listed once and in order, and
// nothing else is.
pub spec fn are_true_guesses(
  cluster: Cluster,
  records: [Record],
  start: Int,
  end: Int,
  guesses: [Guess],
) -> Bool {
  opaque
  (every guess in guesses {
    start <= guess.write < end and is_true_guess(cluster, records, guess)
  })
    and (every at in 1..guesses.size { guesses[at - 1].write < guesses[at].write })
    and every write in start..end {
      every other in 0..records.size {
        if is_tied(cluster, records, write, other) {
          any guess in guesses { guess.write == write }
        }
      }
    }
}

// Rules 1 and 2: a disk that has no up-to-date copy only gets one when a repair onto it finishes,
// or when the block first begins.
pub proof fn only_a_finished_repair_adds_a_copy(
  cluster: Cluster,
  past: [Event],
  event: Event,
  block: BlockId,
  disk: DiskId,
) {
  claim if survives(cluster, past + [event], block, disk)
      and not survives(cluster, past, block, disk) {
    if event is :created(each, disks) {
      each == block and disks.has(disk) and not has_begun(cluster, past, block)
    } else {
      event is :finished(repair, _)
        and job_of(past, repair) is some(job)
        and job.block == block
        and job.target == disk
    }
  }
}

// Rule 11: whatever comes later, a dropped or corrupt copy stays gone until a repair onto its disk
// finishes.
pub proof fn a_removed_copy_stays_gone(
  cluster: Cluster,
  events: [Event],
  at: Int,
  block: BlockId,
  disk: DiskId,
) {
  require 0 <= at < events.size and has_begun(cluster, events[..at], block)
  require events[at] is :removed(each, from, _) and each == block and from == disk
  claim if survives(cluster, events, block, disk) {
    any later in at + 1..events.size {
      events[later] is :finished(repair, _)
        and job_of(events[..later], repair) is some(job)
        and job.block == block
        and job.target == disk
    }
  }

  if at + 1 < events.size {
    past = events[..events.size - 1]
    a_removed_copy_stays_gone(cluster, past, at, block, disk)
  }
}

pub proof fn a_block_stays_begun(cluster: Cluster, events: [Event], done: Int, block: BlockId) {
  require 0 <= done <= events.size
  claim if has_begun(cluster, events[..done], block) { has_begun(cluster, events, block) }
}

// Rule 2: a repair can't pass off a stale or destroyed copy as a new one. Unless writes are
// forwarded, that takes a source that's still up to date.
pub proof fn a_repair_only_copies_what_survives(
  cluster: Cluster,
  events: [Event],
  repair: Text,
  source: DiskId,
) {
  claim if not cluster.forwards_writes and is_copying(cluster, events, repair, source) {
    job_of(events, repair) is some(job) and survives(cluster, events, job.block, source)
  }
}

// Rule 2: even if writes are forwarded, a repair is only good if its source was up to date when it
// started, and its target has taken every write since.
pub proof fn a_repair_has_every_write(
  cluster: Cluster,
  events: [Event],
  repair: Text,
  source: DiskId,
) {
  claim if is_copying(cluster, events, repair, source) {
    job_of(events, repair) is some(job) and any start in 0..events.size {
      events[start] == :started(repair, job)
        and survives(cluster, events[..start], job.block, source)
        and every later in start + 1..events.size {
          if is_stored_write(cluster, events, later, job.block) {
            cluster.forwards_writes and is_up(events[..later], job.target)
          }
        }
    }
  }

  if events.size > 0 {
    a_repair_has_every_write(cluster, events[..events.size - 1], repair, source)
  }
}

// Rule 2: once a disk has been out of service for a write, only a repair that starts after that
// write can give it an up-to-date copy. One that was already running can't, and nor can its return.
pub proof fn a_missed_write_takes_a_new_repair(
  cluster: Cluster,
  events: [Event],
  at: Int,
  block: BlockId,
  disk: DiskId,
) {
  require is_stored_write(cluster, events, at, block) and has_begun(cluster, events[..at], block)
  require not is_up(events[..at], disk)
  claim if survives(cluster, events, block, disk) {
    any later in at + 1..events.size {
      events[later] is :started(_, job) and job.block == block and job.target == disk
    }
  }

  if at + 1 < events.size {
    past = events[..events.size - 1]
    a_missed_write_takes_a_new_repair(cluster, past, at, block, disk)
    if events[events.size - 1] is :finished(repair, _)
        and job_of(past, repair) is some(job)
        and job.block == block
        and job.target == disk {
      prove every source: DiskId {
        if is_copying(cluster, past, repair, source) {
          any start in at + 1..past.size { past[start] == :started(repair, job) }
        }
      } by {
        a_repair_has_every_write(cluster, past, repair, source)
      }
    }
  }
}

pub spec fn is_stored_write(cluster: Cluster, events: [Event], at: Int, block: BlockId) -> Bool {
  0 <= at < events.size
    and events[at] == :write(block)
    and is_reachable(cluster, events[..at], block)
}

// Rule 4: a block only loses its last copy if that's dropped or corrupt, or its disk is destroyed.
pub proof fn an_outage_never_destroys_a_block(
  cluster: Cluster,
  past: [Event],
  event: Event,
  block: BlockId,
) {
  claim if event is not :destroyed(_)
      and is_live(cluster, past, block)
      and is_destroyed(cluster, past + [event], block) {
    is_destroyed(cluster, past, block) or (event is :removed(each, _, _) and each == block)
  }
}

// Rule 4: destroyed data never comes back, even as unreachable data.
pub proof fn a_destroyed_block_stays_destroyed(
  cluster: Cluster,
  past: [Event],
  event: Event,
  block: BlockId,
) {
  claim if has_begun(cluster, past, block) and has_no_copy(cluster, past, block) {
    has_no_copy(cluster, past + [event], block)
  }
}

pub spec fn is_destroyed(cluster: Cluster, events: [Event], block: BlockId) -> Bool {
  is_live(cluster, events, block) and has_no_copy(cluster, events, block)
}

pub spec fn has_no_copy(cluster: Cluster, events: [Event], block: BlockId) -> Bool {
  every disk: DiskId { not survives(cluster, events, block, disk) }
}
