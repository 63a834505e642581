1 block on 6 disks in 3 racks.
10 records from 1970-01-01 00:59:59 to 1970-01-01 03:10:00 UTC.

Outcome
-------
No data was destroyed.
Blocks that fell short, by the closest that each came to loss:
  destroyed    none
  unreachable  none
  last copy    1 block (x)
  one rack     none
  degraded     none
The order of 2 writes is a guess, which may change this outcome.
1 record didn't count. See the last section.

Episodes, closest to loss first
-------------------------------
#1 LAST COPY: block x at 1970-01-01 01:00:00, for 30m
   Copies at its closest, 1970-01-01 01:00:00: 1 usable, 1 unreachable
     a1 (rack a)  usable
     b1 (rack b)  unreachable  down 1970-01-01 01:00:00, back 1970-01-01 01:30:00
   Fell short: 1 block (x)
   From 1970-01-01 01:00:00 to 1970-01-01 01:30:00 (30m)

#2 LAST COPY: block x at 1970-01-01 03:00:00, for 10m
   Copies at its closest, 1970-01-01 03:00:00: 1 usable, 1 unreachable
     b1 (rack b)  usable
     a1 (rack a)  unreachable  down 1970-01-01 03:00:00, back 1970-01-01 03:10:00
   Fell short: 1 block (x)
   From 1970-01-01 03:00:00 to 1970-01-01 03:10:00 (10m)

Repairs that queued behind less urgent work
-------------------------------------------
0 of 0 queued repairs.

Writes whose order is a guess
-----------------------------
writes.csv:3  block x  taken before disks.csv:2
writes.csv:4  block x  taken after repairs.csv:2

Finished repairs and writes that didn't count
---------------------------------------------
repairs.csv:3  block x  the block was written while the repair ran
