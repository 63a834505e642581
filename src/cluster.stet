// The disks, their racks, and where each block's copies are when the logs begin.
import ./sheet { Rows, Sheet }

pub type RackId = index of Cluster.racks
pub type DiskId = index of Cluster.disks
pub type BlockId = index of Cluster.blocks

pub data Rack { name: Text }
pub data Disk { name: Text, rack: RackId }
pub data Block { name: Text, starting_disks: List<DiskId> = [] }

pub type Cluster {
  pub readonly racks: List<Rack> = [],
  pub readonly disks: List<Disk> = [],
  pub readonly blocks: List<Block> = [],
  disk_ids: Map<Text, DiskId> = Map(),
  block_ids: Map<Text, BlockId> = Map(),
}

pub fn Cluster.read(layout: Sheet, placement: Sheet) -> Cluster {
  var cluster = Cluster {}
  cluster.read_layout(layout)
  cluster.read_placement(placement)
  cluster
}

fn Cluster.read_layout(edit self, layout: Sheet) {
  var rows = layout.rows(["disk", "rack"]), rack_ids = Map<Text, RackId>()
  while rows.next() {
    name = rows.required("disk")
    if @disk_ids.has(name) { fail rows.invalid("disk {name} is listed twice") }

    rack_name = rows.required("rack")
    rack = rack_ids.get_or_insert_by(rack_name, () => {
      @racks.push(Rack { name: rack_name })
      RackId.at(@racks, @racks.size - 1)
    })

    @disks.push(Disk { name, rack })
    @disk_ids[name] = DiskId.at(@disks, @disks.size - 1)
  }
}

fn Cluster.read_placement(edit self, placement: Sheet) {
  var rows = placement.rows(["block", "disk"])
  while rows.next() {
    name = rows.required("block")
    disk = @disk_in(rows, "disk")
    block = @block_ids.get_or_insert_by(name, () => {
      @blocks.push(Block { name })
      BlockId.at(@blocks, @blocks.size - 1)
    })

    edit disks = @blocks[block].starting_disks
    if disks.has(disk) {
      fail rows.invalid("block {name} is on disk {@disks[disk].name} twice")
    }

    disks.push(disk)
  }
}

pub fn Cluster.find_block(self, name: Str) -> BlockId? { @block_ids.get(name) }

// Returns the disk that the current row names in `column`.
pub fn Cluster.disk_in(self, rows: Rows, column: Str) -> DiskId {
  name = rows.required(column)
  @disk_ids.get(name) else fail rows.invalid("disk {name} isn't in the rack layout")
}

// Returns the block that the current row names.
pub fn Cluster.block_in(self, rows: Rows) -> BlockId {
  name = rows.required("block")
  @find_block(name) else fail rows.invalid("block {name} isn't in the placement")
}
