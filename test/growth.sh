#!/bin/sh
# An outage or a write should only cost what's there at the time, whatever was there before.
# Set BLOCKS to try another size.
set -eu
blocks=${BLOCKS:-200000}

clock='function at(s) {
  return sprintf("2026-12-%02dT%02d:%02d:%02dZ", 1 + s / 86400, s / 3600 % 24, s / 60 % 60, s % 60)
}'

printf 'disk,rack\na1,A\na2,A\nb1,B\nc1,C\nz1,A\n' > racks.csv

# Puts that many blocks on a1, b1 and c1.
place() {
  awk -v blocks="$1" 'BEGIN {
    print "block,disk"
    for (b = 0; b < blocks; b++) print b ",a1\n" b ",b1\n" b ",c1"
  }' > placement.csv
}

# Has a disk drop out that many times, for 30 seconds in every two minutes from day 4.
drop_out() {
  awk -v disk="$1" -v times="$2" "$clock"'BEGIN {
    print "time,event,disk"
    for (s = 3 * 86400; times-- > 0; s += 120) print at(s) ",down," disk "\n" at(s + 30) ",returned," disk
  }' > disks.csv
}

# Saves the report in the file out, and prints the milliseconds of CPU time that it took.
cost() {
  sh -ec '"$PROGRAM" racks.csv placement.csv disks.csv log.csv "$@" > out; times' sh "$@" > times
  awk -F '[ms]' 'END { printf "%d\n", ($1 + $3) * 60000 + ($2 + $4) * 1000 }' times
}

# The faults that this looks for cost eight times as much, or far more.
expect_like() {
  [ "$2" -le $((3 * $3 + 500)) ] || { echo "$1: took $2 ms, against $3 ms"; exit 1; }
}

# Every block is moved off a1, which should then be like a disk that was always empty.
place "$blocks"
awk -v blocks="$blocks" "$clock"'BEGIN {
  print "time,event,repair,block,disk"
  for (b = 0; b < blocks; b++) {
    print at(b / 5) ",started,m" b "," b ",a2"
    print at(b / 5 + 1) ",finished,m" b ",,\n" at(b / 5 + 1) ",dropped,," b ",a1"
  }
}' > log.csv

drop_out z1 20000
plain=$(cost)
mv out expected
drop_out a1 20000
costly=$(cost)
diff expected out
expect_like 'an emptied disk' "$costly" "$plain"

# Has that many blocks written during each of that many dropouts, and then repaired back onto a1.
resync() {
  place "$1"
  drop_out a1 "$2"
  awk -v blocks="$1" -v times="$2" "$clock"'BEGIN {
    print "time,event,repair,block,disk"
    for (s = 3 * 86400; times-- > 0; s += 120) {
      written = at(s + 1); started = at(s + 31); finished = at(s + 40)
      for (b = 0; b < blocks; b++) {
        print written ",write,," b ",\n" started ",started,r" b "," b ",a1\n" finished ",finished,r" b ",,"
      }
    }
  }' > log.csv
}

# These have as many writes, repairs and shortages as each other.
resync $((blocks / 500)) 1000
plain=$(cost)
resync $((blocks / 10000)) 20000
costly=$(cost)
grep -qF '... and 19,990 more' out
expect_like 'a disk that is repaired back onto' "$costly" "$plain"

# One block has had a spare copy on each of many disks, and is then written over and over.
place 1
drop_out z1 0
awk -v writes="$blocks" "$clock"'BEGIN {
  print "time,event,repair,block,disk"
  for (s = 0; s < 10000; s++) {
    print "d" s ",D" >> "racks.csv"
    print at(s) ",started,r,0,d" s "\n" at(s) ",finished,r,,\n" at(s) ",dropped,,0,d" s
  }

  while (writes-- > 0) print at(s++) ",write,,0,"
}' > log.csv

plain=$(cost)
mv out expected
costly=$(cost --forward-writes)
diff expected out
expect_like 'a block with many past targets' "$costly" "$plain"
