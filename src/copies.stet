// The up-to-date copies of one block. A copy that's destroyed or misses a write is forgotten, so
// only a repair can put it back.
import ./cluster { Disk, DiskId }
import ./margin { Margin }

pub type Copies { pub readonly usable: List<DiskId>, pub readonly unreachable: List<DiskId> }
  // No disk counts twice.
  claim every disk: DiskId {
    @usable.count(each => each == disk) + @unreachable.count(each => each == disk) <= 1
  }

pub fn Copies.on(disks: [DiskId]) -> Copies {
  claim every disk: DiskId { result.usable.has(disk) == disks.has(disk) }
  claim result.unreachable.is_empty()

  var usable = List<DiskId>()
  for disk in disks { usable.push_unique(disk) }
  Copies { usable, unreachable: [] }
}

pub fn Copies.survives_on(self, disk: DiskId) -> Bool {
  claim result == (@usable + @unreachable).has(disk)

  @usable.has(disk) or @unreachable.has(disk)
}

pub fn Copies.is_destroyed(self) -> Bool { @usable.is_empty() and @unreachable.is_empty() }

// The disk goes down. Like the next two methods, this returns whether it had a copy to affect.
pub fn Copies.disconnect(edit self, disk: DiskId) -> Bool {
  claim result == (old @usable).has(disk)
  claim every each: DiskId {
    @usable.has(each) == ((old @usable).has(each) and each != disk)
  }

  // An outage destroys nothing.
  claim every each: DiskId { @survives_on(each) == (old self).survives_on(each) }

  if not @usable.has(disk) { return false }
  @usable.retain(each => each != disk)
  @unreachable.push(disk)
  true
}

pub fn Copies.reconnect(edit self, disk: DiskId) -> Bool {
  claim result == (old @unreachable).has(disk)
  claim every each: DiskId {
    @usable.has(each) == ((old @usable).has(each) or (each == disk and result))
  }

  // A return never revives a copy that's stale or destroyed.
  claim every each: DiskId { @survives_on(each) == (old self).survives_on(each) }

  if not @unreachable.has(disk) { return false }
  @unreachable.retain(each => each != disk)
  @usable.push(disk)
  true
}

pub fn Copies.destroy(edit self, disk: DiskId) -> Bool {
  claim result == (old self).survives_on(disk)
  claim every each: DiskId {
    @usable.has(each) == ((old @usable).has(each) and each != disk)
  }

  claim every each: DiskId {
    @survives_on(each) == ((old self).survives_on(each) and each != disk)
  }

  if not @survives_on(disk) { return false }
  @usable.retain(each => each != disk)
  @unreachable.retain(each => each != disk)
  true
}

// Returns the disks that missed the write, or none if no copy could be reached to store it.
pub fn Copies.write(edit self) -> List<DiskId>? {
  claim (result is none) == (old @usable).is_empty()
  claim @usable == old @usable
  claim if result is some(missed) {
    missed == old @unreachable and @unreachable.is_empty()
  } else {
    @unreachable == old @unreachable
  }

  // A write never turns unreachable data into destroyed data.
  claim @is_destroyed() == (old self).is_destroyed()

  if @usable.is_empty() { return none }
  replace(edit @unreachable, [])
}

// Adds a finished repair's copy. Returns false if the disk already had a usable one.
pub fn Copies.add(edit self, disk: DiskId) -> Bool {
  claim result == not (old @usable).has(disk)
  claim every each: DiskId {
    @usable.has(each) == ((old @usable).has(each) or each == disk)
  }

  claim every each: DiskId {
    @survives_on(each) == ((old self).survives_on(each) or each == disk)
  }

  if @usable.has(disk) { return false }
  @unreachable.retain(each => each != disk)
  @usable.push(disk)
  true
}

pub spec fn Copies.has_margin(self, margin: Margin, disks: [Disk]) -> Bool {
  margin.usable == @usable.size
    and margin.surviving == @usable.size + @unreachable.size
    and (every disk in @usable { Int(disk) < disks.size })
    and margin.racks == Set.of(@usable.map(disk => disks[Int(disk)].rack)).size
}

// `disks` is the cluster's list of all its disks.
pub fn Copies.margin(self, disks: [Disk]) -> Margin {
  claim @has_margin(result, disks)
  claim result.is_possible()
  claim (result.level() == :destroyed) == (@usable.is_empty() and @unreachable.is_empty())
  claim (result.level() == :unreachable) == (@usable.is_empty() and not @unreachable.is_empty())

  // Copies that one rack's failure would take all at once never count as rack-safe.
  claim (result.racks <= 1)
    == every disk in @usable { disks[Int(disk)].rack == disks[Int(@usable[0])].rack }

  racks = Set.of(@usable.map(disk => disks[Int(disk)].rack))
  Margin { racks: racks.size, usable: @usable.size, surviving: @usable.size + @unreachable.size }
}
