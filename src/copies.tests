import ./cluster { Cluster }
import ./sheet { Sheet }

fn three_disks() -> Cluster {
  Cluster.read(
    Sheet { name: "racks.csv", contents: "disk,rack\na1,a\na2,a\nb1,b" },
    Sheet { name: "placement.csv", contents: "block,disk\nx,a1\nx,a2\nx,b1" },
  )
}

test "two copies in one rack count as one rack" {
  cluster = three_disks()
  disks = cluster.blocks[0].starting_disks
  var copies = Copies.on(disks)
  expect copies.margin(cluster.disks) == Margin { racks: 2, usable: 3, surviving: 3 }
  expect copies.disconnect(disks[2])
  expect copies.margin(cluster.disks) == Margin { racks: 1, usable: 2, surviving: 3 }
  expect copies.margin(cluster.disks).level() == :one_rack
}

test "a returning copy counts only if it missed no write" {
  disks = three_disks().blocks[0].starting_disks
  var copies = Copies.on(disks)
  expect copies.disconnect(disks[0]) and copies.reconnect(disks[0])
  expect copies.disconnect(disks[0])
  expect copies.write() is some(missed) and missed == [disks[0]]
  expect not copies.reconnect(disks[0]) and copies.usable.size == 2
  expect copies.add(disks[0]) and not copies.add(disks[0]) and copies.usable.size == 3
}

test "a block is unreachable until its last surviving copy is destroyed" {
  cluster = three_disks()
  disks = cluster.blocks[0].starting_disks
  var copies = Copies.on(disks)
  expect copies.destroy(disks[0]) and copies.destroy(disks[1])
  expect copies.margin(cluster.disks).level() == :last_copy
  expect copies.disconnect(disks[2]) and copies.write() is none
  expect copies.margin(cluster.disks).level() == :unreachable
  expect copies.destroy(disks[2]) and not copies.reconnect(disks[2])
  expect copies.margin(cluster.disks).level() == :destroyed
}
