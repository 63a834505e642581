// Keeps track of the disks that writes are forwarded to, and of how many each has taken.
import ./cluster { BlockId, DiskId }

// A disk that some of a block's running repairs are copying to.
type Recipient {
  repairs: Int = 0,
  writes_taken: Int = 0,  // Since it became a recipient.
}

pub type Recipients { by_block: Map<BlockId, Map<DiskId, Recipient>> = Map() }
  // A recipient is forgotten with its last repair, so that later writes don't pay for it.
  claim every _, of_block in @by_block {
    every _, recipient in of_block { recipient.repairs > 0 }
  }

pub spec fn Recipients.repairs_onto(self, block: BlockId, disk: DiskId) -> Int {
  @by_block.get(block)?.get(disk)?.repairs else 0
}

pub spec fn Recipients.taken_by(self, block: BlockId, disk: DiskId) -> Int {
  @by_block.get(block)?.get(disk)?.writes_taken else 0
}

// One disk's repairs of one block have changed by `step`. No disk that still has any has lost its
// count of writes, and a new recipient's count is 0.
spec fn Recipients.is_step_from(
  self,
  before: Recipients,
  block: BlockId,
  disk: DiskId,
  step: Int,
) -> Bool {
  every each: BlockId {
    every other: DiskId {
      change = if each == block and other == disk { step } else { 0 }
      @repairs_onto(each, other) == before.repairs_onto(each, other) + change
        and @taken_by(each, other)
          == if @repairs_onto(each, other) > 0 { before.taken_by(each, other) } else { 0 }
    }
  }
}

pub fn Recipients.new() -> Recipients { Recipients {} }

pub fn Recipients.disks_of(self, block: BlockId) -> List<DiskId> {
  claim every disk: DiskId { result.has(disk) == (@repairs_onto(block, disk) > 0) }

  @by_block.get(block)?.keys() else []
}

// A disk that isn't a recipient has taken none.
pub fn Recipients.writes_taken(self, block: BlockId, disk: DiskId) -> Int {
  @by_block.get(block)?.get(disk)?.writes_taken else 0
}

pub fn Recipients.add_repair(edit self, block: BlockId, disk: DiskId) {
  claim @is_step_from(old self, block, disk, 1)

  @by_block.get_or_insert(block, Map()).get_or_insert(disk, Recipient {}).repairs += 1
}

pub fn Recipients.remove_repair(edit self, block: BlockId, disk: DiskId) {
  claim @is_step_from(old self, block, disk, -1)

  edit of_block = @by_block[block]
  of_block[disk].repairs -= 1
  if of_block[disk].repairs == 0 { of_block.swap_remove(disk) }
  if of_block.is_empty() { @by_block.swap_remove(block) }
}

// A recipient that's out of service misses the write, as any copy would.
pub fn Recipients.forward_write(edit self, block: BlockId, is_up: fn(DiskId) -> Bool) {
  claim every each: BlockId {
    every disk: DiskId {
      is_taken = each == block and @repairs_onto(each, disk) > 0 and is_up(disk)
      @repairs_onto(each, disk) == (old self).repairs_onto(each, disk)
        and @taken_by(each, disk) == (old self).taken_by(each, disk) + Int(is_taken)
    }
  }

  if edit @by_block.get(block) is some(of_block) { count_write(edit of_block, is_up) }
}

fn count_write(edit recipients: Map<DiskId, Recipient>, is_up: fn(DiskId) -> Bool) {
  claim every disk: DiskId {
    recipients.has(disk) == (old recipients).has(disk)
      and if recipients.get(disk) is some(now) and (old recipients).get(disk) is some(before) {
        now.writes_taken == before.writes_taken + Int(is_up(disk)) and now.repairs == before.repairs
      }
  }

  for disk, edit recipient in recipients {
    if is_up(disk) { recipient.writes_taken += 1 }
  }
}
