fn read_texts(layout: Str, placement: Str) -> Cluster {
  Cluster.read(
    Sheet { name: "racks.csv", contents: layout },
    Sheet { name: "placement.csv", contents: placement },
  )
}

fn refusal(layout: Str, placement: Str) -> Text {
  _ = read_texts(layout, placement) catch e { return e.text() }
  "accepted"
}

const two_racks = "disk,rack\na1,a\nb1,b\na2,a\n"

test "disks share a rack, and a block's rows needn't be together" {
  cluster = read_texts(two_racks, "block,disk\nx,a1\ny,b1\nx,a2\n")
  expect cluster.disks.map(disk => Int(disk.rack)) == [0, 1, 0]
  expect cluster.blocks.map(block => block.starting_disks.map(disk => Int(disk))) == [[0, 2], [1]]
  expect cluster.find_block("y") is some(y) and Int(y) == 1
  expect cluster.find_block("z") is none
}

test "columns may be in any order, padded, in capitals or unknown" {
  cluster = read_texts("Rack, model, Disk\r\na, big, a1\r\n\r\n", "disk,block\n a1 ,x")
  expect cluster.disks[0].name == "a1" and cluster.racks[0].name == "a"
  expect cluster.blocks[0].name == "x"
}

test "a byte-order mark isn't part of the first column's name" {
  expect refusal("\u{feff}disk,rack\na1,a\n", "block,disk\n") == "accepted"
}

test "unknown columns may share a name" {
  expect refusal("id,disk,id,rack\n7,a1,3,a\n", "block,disk\n") == "accepted"
}

test "a no-break space doesn't make a second rack" {
  cluster = read_texts("disk,rack\na1,a\na2,a\u{a0}\n", "block,disk\n")
  expect cluster.racks.size == 1
}

test "a mistake is refused with its file and line" {
  expect refusal("", "") == "racks.csv:1: the header has no disk column"
  expect refusal("disk,rack\na1,a\na1,b\n", "") == "racks.csv:3: disk a1 is listed twice"
  expect refusal("disk,rack\n{each("a1", "a1,a,")}\n", "")
    == "racks.csv:2: a row has a different number of cells than the header"
  expect refusal("disk,rack, Rack\n", "") == "racks.csv:1: two columns have the same name"
  expect refusal("disk,rack\na1, \n", "") == "racks.csv:2: the rack is missing"
  expect refusal("disk,rack\n\"a1,a\n", "") == "racks.csv:2: a quote isn't closed"
  expect refusal(two_racks, "block,disk\nx,c1\n")
    == "placement.csv:2: disk c1 isn't in the rack layout"
  expect refusal(two_racks, "block,disk\nx,a1\nx,a1\n")
    == "placement.csv:3: block x is on disk a1 twice"
}
