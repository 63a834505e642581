// The disks, their racks, where each block's copies are when the logs begin, and where writes go.
import unicode
import ./sheet { Rows, Sheet }

pub type RackId = index of Cluster.racks
pub type DiskId = index of Cluster.disks
pub type BlockId = index of Cluster.blocks

pub data Rack { name: Text }
pub data Disk { name: Text, rack: RackId }

// A block that a log creates has no starting disks.
pub data Block { name: Text, starting_disks: List<DiskId> = [] }

pub type Cluster {
  pub readonly racks: List<Rack> = [],
  pub readonly disks: List<Disk> = [],
  pub readonly blocks: List<Block> = [],
  // Each write is also sent to the target of each running repair of its block.
  pub readonly forwards_writes: Bool,
  disk_ids: Map<Text, DiskId> = Map(),
  block_ids: Map<Text, BlockId> = Map(),
}

pub fn Cluster.read(layout: Sheet, placement: Sheet, forwards_writes: Bool = false) -> Cluster {
  var cluster = Cluster { forwards_writes }
  cluster.read_layout(layout)
  cluster.read_placement(placement)
  cluster
}

fn Cluster.read_layout(edit self, layout: Sheet) {
  var rows = layout.rows(["disk", "rack"]), rack_ids = Map<Text, RackId>()
  while rows.next() {
    name = rows.required("disk")
    if @disk_ids.has(name) { fail rows.invalid("disk {name} is listed twice") }

    rack_name = rows.required("rack")
    rack = rack_ids.get_or_insert_by(rack_name, () => {
      @racks.push(Rack { name: rack_name })
      RackId.at(@racks, @racks.size - 1)
    })

    @disks.push(Disk { name, rack })
    @disk_ids[name] = DiskId.at(@disks, @disks.size - 1)
  }
}

fn Cluster.read_placement(edit self, placement: Sheet) {
  var rows = placement.rows(["block", "disk"])
  while rows.next() {
    name = rows.required("block")
    disk = @disk_in(rows, "disk")
    block = @add_block(name)
    edit disks = @blocks[block].starting_disks
    if disks.has(disk) {
      fail rows.invalid("block {name} is on disk {@disks[disk].name} twice")
    }

    disks.push(disk)
  }
}

// Adds the block, unless there's already one with this name.
pub fn Cluster.add_block(edit self, name: Str) -> BlockId {
  @block_ids.get_or_insert_by(name, () => {
    @blocks.push(Block { name })
    BlockId.at(@blocks, @blocks.size - 1)
  })
}

pub fn Cluster.find_block(self, name: Str) -> BlockId? { @block_ids.get(name) }

// Returns the disk that the current row names in `column`.
pub fn Cluster.disk_in(self, rows: Rows, column: Str) -> DiskId {
  @disk_named(rows, rows.required(column))
}

// Returns the disks that the current row lists, with a semicolon between each and the next.
pub fn Cluster.disks_in(self, rows: Rows) -> List<DiskId> {
  var disks = List<DiskId>()
  for part in rows.required("disk").split(';') {
    name = unicode.trim(part)
    if name.is_empty() { fail rows.invalid("the list of disks has a blank") }

    disk = @disk_named(rows, name)
    if disks.has(disk) { fail rows.invalid("disk {name} is listed twice") }
    disks.push(disk)
  }

  disks
}

fn Cluster.disk_named(self, rows: Rows, name: Str) -> DiskId {
  @disk_ids.get(name) else fail rows.invalid("disk {name} isn't in the rack layout")
}

// Returns the block that the current row names.
pub fn Cluster.block_in(self, rows: Rows) -> BlockId {
  name = rows.required("block")
  @find_block(name) else fail rows.invalid("block {name} isn't in the placement")
}
