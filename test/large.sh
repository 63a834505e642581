#!/bin/sh
# Replays a large month, with one near miss planted in it. Set BLOCKS to try another size.
set -eu
. "$(dirname "$0")/helpers.sh"
blocks=${BLOCKS:-200000}

# There are 1,000 disks in 50 racks, and each block is on three disks in different racks.
#   Day 2: every block is written.
#   Days 3 to 27: each rack in turn loses power for an hour.
#   Day 28: a rack is destroyed, and its blocks are repaired in the order of their numbers. The
#           last of them loses a second copy while it waits.
awk -v blocks="$blocks" '
function at(day, ms) {
  return sprintf("2026-12-%02dT%02d:%02d:%02d.%03dZ", day, ms / 3600000, ms / 60000 % 60,
    ms / 1000 % 60, ms % 1000)
}

function disk_in(rack) { return "d" (rack % 50) "-" int(rand() * 20) }

function repair(name, target, turn) {
  print at(28, 1000) ",queued,r-" name "," name "," > "repairs.csv"
  print at(28, 2000 + turn * 10) ",started,r-" name "," name "," target > "repairs.csv"
  print at(28, 2010 + turn * 10) ",finished,r-" name ",," > "repairs.csv"
}

BEGIN {
  print "disk,rack" > "racks.csv"
  print "block,disk" > "placement.csv"
  print "time,event,disk" > "disks.csv"
  print "time,event,block" > "writes.csv"
  print "time,event,repair,block,disk" > "repairs.csv"

  for (rack = 0; rack < 50; rack++) for (slot = 0; slot < 20; slot++) {
    disk = "d" rack "-" slot
    print disk ",k" rack > "racks.csv"
    print at(3 + int(rack / 2), rack % 2 * 7200000) ",down," disk > "disks.csv"
    print at(3 + int(rack / 2), rack % 2 * 7200000 + 3600000) ",returned," disk > "disks.csv"
    if (rack == 0) print at(28, 0) ",destroyed," disk > "disks.csv"
  }

  for (block = 0; block < blocks; block++) {
    for (copy = 0; copy < 3; copy++) print "b" block "," disk_in(block + copy) > "placement.csv"
    print at(2, int(rand() * 86400000)) ",write,b" block > "writes.csv"
    if ((block + 2) % 50 < 3) repair("b" block, disk_in(25), turns++)
  }

  print "spare,k1" > "racks.csv"
  print "planted,d0-0\nplanted,spare\nplanted,d2-0" > "placement.csv"
  print at(28, 1500) ",down,spare" > "disks.csv"
  repair("planted", "d25-0", turns)
}'

"$PROGRAM" racks.csv placement.csv disks.csv writes.csv repairs.csv > out

repairs=$(($(grep -c queued repairs.csv) - 1))
expect_text out 'No data was destroyed.'
expect_text out 'last copy    1 block (planted)'
expect_text out '#1 LAST COPY: block planted at 2026-12-28 00:00:01'
expect_text out 'r-planted for block planted, in episode #1'
tr -d , < out | grep -qF "; $repairs less urgent repairs started ahead of it"

# Each repair's block is now written halfway through it. That spoils them all, unless writes are
# forwarded. Then the report is as it was, apart from the count of records on its second line,
# and that each write is a guess, since it's in the second of its repair's start or finish.
# The planted block isn't written, since that would make its unreachable copy stale.
awk -F , '
BEGIN { print "time,event,block" }
$2 == "started" && $4 != "planted" { sub(/0Z$/, "5Z", $1); print $1 ",write," $4 }' repairs.csv > busy.csv

sed 2d out > quiet
"$PROGRAM" racks.csv placement.csv disks.csv writes.csv busy.csv repairs.csv > out
tr -d , < out | grep -qF "$repairs records didn't count"
"$PROGRAM" racks.csv placement.csv disks.csv writes.csv busy.csv repairs.csv --forward-writes > out
tr -d , < out | grep -qF "The order of $repairs writes is a guess"
sed '2d; /^The order of /d; /^Writes whose order/,$d' out | sed '$d' | diff quiet -

# Every block is now written just as the rack is destroyed. The order is a guess for each block that
# was in that rack, and each of those has one repair.
awk -v blocks="$blocks" 'BEGIN {
  print "time,event,block"
  for (block = 0; block < blocks; block++) print "2026-12-28T00:00:00Z,write,b" block
}' > tied.csv

"$PROGRAM" racks.csv placement.csv disks.csv writes.csv tied.csv repairs.csv > out
expect_text out 'tied.csv:2  '
expect_text out 'taken after disks.csv:'
tr -d , < out | grep -qF "The order of $repairs writes is a guess"

# As many blocks again come and go. Each is created and then moved on day 1, and every hundredth has
# a bad copy repaired. They're deleted before the rack is destroyed, so none adds a near miss.
awk -v blocks="$blocks" '
function disk(rack) { return "d" ((block + rack) % 50) "-" (int(block / 50) % 20) }

function record(time, event, disks, repair) {
  print "2026-12-" time ":00:00Z," event ",n" block "," disks "," repair
}

BEGIN {
  print "time,event,block,disk,repair"
  for (block = 0; block < blocks; block++) {
    record("01T01", "created", disk(0) ";" disk(1) ";" disk(2))
    record("01T02", "started", disk(3), "m" block)
    record("01T03", "finished", "", "m" block)
    record("01T03", "dropped", disk(0))
    if (block % 100 == 0) {
      record("01T04", "corrupt", disk(1))
      record("01T05", "started", disk(1), "m" block)
      record("01T06", "finished", "", "m" block)
    }

    record("27T23", "deleted")
  }
}' > churn.csv

"$PROGRAM" racks.csv placement.csv disks.csv writes.csv repairs.csv churn.csv > out
expect_text out 'No data was destroyed.'
expect_text out 'unreachable  none'
expect_text out 'last copy    1 block (planted)'
tr -d , < out | grep -qF "$((2 * blocks + 1)) blocks on"
tr -d , < out | grep -qF "Created: $blocks blocks (n0 n1 "
tr -d , < out | grep -qF "Deleted: $blocks blocks (n0 n1 "
