// Finds the writes whose order is a guess. Such a write ties with a record that bears on its block,
// is in its second and is in another log, and so may have come before or after it.
import ./cluster { BlockId, Cluster, DiskId }
import ./history { Guess }
import ./logs { Record }
import ./replay { Replay }
import ./rules

// Goes through the records alongside the replay, a second at a time. It only asks the replay which
// disks a block's writes were being sent to.
pub type Finder {
  pub readonly cluster: read Cluster,
  pub readonly records: [Record],
  subjects: List<Subject?>,
  pub readonly next_second: Size = 0,  // The position of the first record that it hasn't seen.
  pub readonly guesses: List<Guess> = [],
}
  claim logs.is_in_exact_order(@records) and are_subjects_of(@subjects, @records)
  claim @next_second <= @records.size and begins_a_second(@records, @next_second)
  claim rules.are_true_guesses(@cluster, @records, 0, @next_second, @guesses)

pub fn Finder.new(cluster: Cluster, records: [Record]) -> Finder {
  proved require logs.is_in_exact_order(records)
  claim identical(result.cluster, cluster) and result.records == records and result.next_second == 0

  Finder { cluster, records, subjects: subjects_of(records) }
}

// Call this before the record at each position is applied. If that begins a second, it looks ahead
// at the whole second, since ties go by the disks from before any of its records.
pub fn Finder.look_ahead(edit self, at: Size, state: Replay) {
  proved require at <= @next_second and at < @records.size
  proved require identical(state.cluster, @cluster)
    and state.agrees_with(rules.events_of(@records[..at]))
  claim identical(@cluster, old @cluster) and @records == old @records and at < @next_second

  if at < @next_second { return }
  second = Second.starting_at(@records, @subjects, at)
  for write in second.start..second.end {
    invariant rules.are_true_guesses(@cluster, @records, 0, write, @guesses)

    record = @records[write]
    :write(block) = record.event else continue
    disks = state.disks_written(block)

    // These are the disks that the rules ask about, from before any record of the write's second.
    prove rules.events_before(@records, record) == rules.events_of(@records[..at])
    prove every other: Int {
      rules.is_tied(@cluster, @records, write, other)
        == second.bears_on(record.file, block, disks, other)
    }

    if second.first_for_write(record.file, block, disks) is some(other) {
      @guesses.push(Guess { write, block, other })
    }
  }

  @next_second = second.end
}

// The disk that fails or returns, or the block that loses a copy or whose repair starts or
// finishes.
type Subject = disk(DiskId) | block(BlockId)

spec fn subject_at(records: [Record], at: Int) -> Subject? {
  record = records.get(at) else return none
  match record.event {
    :down(disk) | :destroyed(disk) | :returned(disk) => :disk(disk)
    :removed(block, _, _) => :block(block)
    :started(_, job) => :block(job.block)
    :finished(repair, _) =>
      rules.job_of(rules.events_of(records[..at]), repair).map(job => Subject.block(job.block))
    else => none
  }
}

spec fn are_subjects_of(subjects: [Subject?], records: [Record]) -> Bool {
  subjects.size == records.size
    and every at, subject in subjects { subject == subject_at(records, at) }
}

// Returns each record's subject, or none if a write can't tie with it.
fn subjects_of(records: [Record]) -> List<Subject?> {
  claim are_subjects_of(result, records)

  var subjects = List<Subject?>(), running = Map<Text, BlockId>()
  for done, record in records {
    invariant subjects.size == done
      and every at, subject in subjects { subject == subject_at(records, at) }
    invariant every repair: Text {
      running.get(repair) == rules.job_of(rules.events_of(records[..done]), repair)?.block
    }

    prove rules.events_of(records[..done + 1]) == rules.events_of(records[..done]) + [record.event]
    subjects.push(match record.event {
      :down(disk) | :destroyed(disk) | :returned(disk) => :disk(disk)
      :removed(block, _, _) => :block(block)
      :started(repair, job) => {
        running[repair] = job.block
        :block(job.block)
      }
      :finished(repair, _) => running.swap_remove(repair).map(block => Subject.block(block))
      :canceled(repair, _) => {
        _ = running.swap_remove(repair)
        none
      }
      :created(_, _) | :deleted(_) | :write(_) | :queued(_, _) => none
    })
  }

  subjects
}

// The first record about a subject, and the first that's in a different log from that one.
// Whichever log a write is in, one of these is the first outside it.
type Firsts { overall: Size, in_other_log: Size? = none }

// The records from `start` up to `end` are all those of one second, whether or not any tie.
type Second { records: [Record], start: Size, end: Size, firsts: Map<Subject, Firsts> }
  claim @start < @end <= @records.size
  claim every at, record in @records {
    rules.share_a_second(record, @records[@start]) == (@start <= at < @end)
  }

  claim are_firsts(@firsts, @records, @start, @end)

spec fn are_firsts(firsts: Map<Subject, Firsts>, records: [Record], start: Int, end: Int) -> Bool {
  0 <= start <= end <= records.size
    and (every subject, seen in firsts {
      start <= seen.overall < end
        and subject_at(records, seen.overall) == subject
        and if seen.in_other_log is some(at) {
          start <= at < end
            and subject_at(records, at) == subject
            and records[at].file != records[seen.overall].file
        }
    })
    and every at in start..end {
      if subject_at(records, at) is some(subject) {
        firsts.get(subject) is some(seen)
          and seen.overall <= at
          and (records[at].file == records[seen.overall].file
            or (seen.in_other_log is some(other) and other <= at))
      }
    }
}

// No record before this position has the same second as the one at it.
spec fn begins_a_second(records: [Record], at: Int) -> Bool {
  not (0 < at < records.size and rules.share_a_second(records[at - 1], records[at]))
}

fn Second.starting_at(records: [Record], subjects: [Subject?], start: Size) -> Second {
  proved require logs.is_in_exact_order(records) and are_subjects_of(subjects, records)
  proved require start < records.size and begins_a_second(records, start)
  claim result.records == records and result.start == start and begins_a_second(records, result.end)

  var end = start, firsts = Map<Subject, Firsts>()
  while end < records.size and records[end].second() == records[start].second() {
    invariant are_firsts(firsts, records, start, end)

    if subjects[end] is some(subject) {
      edit seen = firsts.get_or_insert(subject, Firsts { overall: end })
      if seen.in_other_log is none and records[end].file != records[seen.overall].file {
        seen.in_other_log = end
      }
    }

    end += 1
  }

  Second { records, start, end, firsts }
}

// The record at this position is one of this second's, is outside log `file`, and has this subject.
spec fn Second.has_outside(self, file: Int, subject: Subject, at: Int) -> Bool {
  @start <= at < @end and @records[at].file != file and subject_at(@records, at) == subject
}

spec fn Second.bears_on(self, file: Int, block: BlockId, disks: [DiskId], at: Int) -> Bool {
  @has_outside(file, :block(block), at)
    or (subject_at(@records, at) is some(:disk(disk))
      and disks.has(disk)
      and @has_outside(file, :disk(disk), at))
}

// Returns the first record that ties with a write in log `file`, to a block whose writes were
// being sent to these disks.
fn Second.first_for_write(self, file: Size, block: BlockId, disks: [DiskId]) -> Size? {
  claim if result is some(first) { @bears_on(file, block, disks, first) }
  claim every at in @start..@end {
    if @bears_on(file, block, disks, at) { result is some(first) and first <= at }
  }

  subjects = disks.map(disk => Subject.disk(disk)) + [:block(block)]
  subjects.filter_map(subject => @first_outside(file, subject)).min()
}

fn Second.first_outside(self, file: Size, subject: Subject) -> Size? {
  claim if result is some(first) { @has_outside(file, subject, first) }
  claim every at in @start..@end {
    if @has_outside(file, subject, at) { result is some(first) and first <= at }
  }

  seen = try @firsts.get(subject)
  if @records[seen.overall].file == file { seen.in_other_log } else { seen.overall }
}
