// Keeps the books on the repairs that are waiting or running, and refuses a record that contradicts
// them. Whether a repair makes a copy is for the replay to decide.
import ./attempt { Attempt }
import ./cluster { BlockId, Cluster, DiskId }
import ./forwarding { Recipients }
import ./history { History, Repair, RepairId }
import ./logs { Contradiction, Details }

// It has no attempt while it waits.
pub data OpenRepair { id: RepairId, attempt: Attempt? = none }

pub type OpenRepairs {
  pub readonly cluster: read Cluster,
  pub readonly by_name: Map<Text, OpenRepair> = Map(),
  pub readonly recipients: Recipients = Recipients.new(),
}
  // If writes are forwarded, each recipient counts the repairs that are copying its block to it.
  // Otherwise there are none.
  claim every block: BlockId {
    every disk: DiskId {
      @recipients.repairs_onto(block, disk)
        == if @cluster.forwards_writes { count_onto(@by_name, block, disk) } else { 0 }
    }
  }

spec fn OpenRepair.copies_to(self, block: BlockId, disk: DiskId) -> Bool {
  @attempt is some(attempt) and attempt.job.block == block and attempt.job.target == disk
}

spec fn count_onto(repairs: Map<Text, OpenRepair>, block: BlockId, disk: DiskId) -> Int {
  repairs.values().count(open => open.copies_to(block, disk))
}

pub fn OpenRepairs.new(cluster: Cluster) -> OpenRepairs { OpenRepairs { cluster } }

// Returns none unless a repair with this name is running.
pub fn OpenRepairs.attempt_of(self, name: Str) -> read Attempt? { @by_name.get(name)?.attempt }

pub fn OpenRepairs.queue(edit self, edit history: History, name: Str, block: BlockId, at: Moment) {
  if @by_name.has(name) {
    fail Contradiction { message: "repair {name} is queued, but is already waiting or running" }
  }

  @by_name[name] = open_repair(edit history, Repair { name, block, queued: at })
}

pub fn OpenRepairs.start(
  edit self,
  edit history: History,
  name: Str,
  take attempt: Attempt,
  at: Moment,
) {
  job = attempt.job
  edit open = @by_name.get_or_insert_by(name, () => open_repair(edit history, Repair {
    name,
    block: job.block,
  }))

  edit repair = history.repairs[open.id]
  if open.attempt is not none {
    fail Contradiction { message: "repair {name} is already running" }
  }

  if repair.block != job.block {
    fail Contradiction {
      message: "repair {name} was queued for block {@cluster.blocks[repair.block].name}",
    }
  }

  open.attempt = attempt
  repair.started = at
  if @cluster.forwards_writes { @recipients.add_repair(job.block, job.target) }
}

fn open_repair(edit history: History, take repair: Repair) -> OpenRepair {
  history.repairs.push(repair)
  OpenRepair { id: RepairId.at(history.repairs, history.repairs.size - 1) }
}

// The name is then free for another repair.
pub fn OpenRepairs.close(
  edit self,
  edit history: History,
  name: Str,
  details: Details,
  at: Moment,
) -> OpenRepair {
  closed = @by_name.swap_remove(name)
    else fail Contradiction { message: "repair {name} ends, but isn't waiting or running" }
  if @cluster.forwards_writes and closed.attempt is some(attempt) {
    @recipients.remove_repair(attempt.job.block, attempt.job.target)
  }

  if @disagreement(history, closed, details) is some(earlier) {
    fail Contradiction { message: "repair {name} {earlier}" }
  }

  history.repairs[closed.id].ended = at
  closed
}

pub fn OpenRepairs.forward_write(edit self, block: BlockId, is_up: fn(DiskId) -> Bool) {
  @recipients.forward_write(block, is_up)
}

// Returns what the repair's earlier records say, if `details` says otherwise.
fn OpenRepairs.disagreement(self, history: History, open: OpenRepair, details: Details) -> Text? {
  block = history.repairs[open.id].block
  if details.block is some(named) and named != block {
    return "is for block {@cluster.blocks[block].name}"
  }

  job = (try open.attempt).job
  if details.target is some(named) and named != job.target {
    return "was started with disk {@cluster.disks[job.target].name}"
  }

  if details.source is some(named) and job.source is some(source) and named != source {
    return "was started with source {@cluster.disks[source].name}"
  }

  none
}
