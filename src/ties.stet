// Finds the records that a write ties with, where only the order of the logs says which came first.
import ./cluster { BlockId, DiskId }
import ./copies { Copies }
import ./logs { Record }

// The disk that fails or returns, or the block whose repair starts or finishes.
pub type Subject = disk(DiskId) | block(BlockId)

// Returns each record's subject, or none if a write can't tie with it.
pub fn subjects_of(records: [Record]) -> List<Subject?> {
  var subjects = List<Subject?>(), running = Map<Text, BlockId>()
  for record in records {
    subjects.push(match record.event {
      :down(disk) | :destroyed(disk) | :returned(disk) => :disk(disk)
      :started(repair, job) => {
        running[repair] = job.block
        :block(job.block)
      }
      :finished(repair, _) => running.swap_remove(repair).map(block => Subject.block(block))
      :canceled(repair, _) => {
        _ = running.swap_remove(repair)
        none
      }
      :write(_) | :queued(_, _) => none
    })
  }

  subjects
}

// The first record about a subject, and the first that's in a different log from that one.
// Whichever log a write is in, one of these is the first outside it.
type Firsts { overall: Size, in_other_log: Size? = none }

// The records from `start` up to `end` are all those that have one time.
pub type Tie {
  records: [Record],
  start: Size,
  pub readonly end: Size,
  firsts: Map<Subject, Firsts>,
}

pub fn Tie.starting_at(records: [Record], subjects: [Subject?], start: Size) -> Tie {
  var end = start, firsts = Map<Subject, Firsts>()
  while end < records.size and records[end].time() == records[start].time() {
    if subjects[end] is some(subject) {
      edit seen = firsts.get_or_insert(subject, Firsts { overall: end })
      if seen.in_other_log is none and records[end].file != records[seen.overall].file {
        seen.in_other_log = end
      }
    }

    end += 1
  }

  Tie { records, start, end, firsts }
}

// Returns the first record that ties with a write in log `file`, to a block that had these copies.
pub fn Tie.first_for_write(self, file: Size, block: BlockId, copies: Copies) -> Size? {
  subjects = (copies.usable + copies.unreachable).map(disk => Subject.disk(disk)) + [:block(block)]
  subjects.filter_map(subject => @first_outside(file, subject)).min()
}

fn Tie.first_outside(self, file: Size, subject: Subject) -> Size? {
  seen = try @firsts.get(subject)
  if @records[seen.overall].file == file { seen.in_other_log } else { seen.overall }
}
