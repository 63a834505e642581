3 blocks on 6 disks in 3 racks.
9 records from 1970-01-01 01:00:00 to 1970-01-01 02:00:00 UTC.
Deleted: 2 blocks (x, z)

Outcome
-------
No data was destroyed.
Blocks that fell short, by the closest that each came to loss:
  destroyed    none
  unreachable  none
  last copy    3 blocks (x, y, z)
  one rack     none
  degraded     none
Left with one surviving copy, reachable or not: 3 blocks (x, y, z)
1 record didn't count. See the last section.

Episodes, closest to loss first
-------------------------------
#1 LAST COPY: block y at 1970-01-01 01:00:00, for 1h
   Copies at its closest, 1970-01-01 01:00:00: 1 usable
     b2 (rack b)  usable
     a1 (rack a)  destroyed  destroyed 1970-01-01 01:00:00
   Fell short: 3 blocks (y, x, z)
   From 1970-01-01 01:00:00 to 1970-01-01 02:00:00 (1h)

Repairs that queued behind less urgent work
-------------------------------------------
1 of 2 queued repairs.

r2 for block y, in episode #1
   Queued 1970-01-01 01:06:00, and started after 44m
   Behind less urgent work for 30m; 0 less urgent repairs started ahead of it
   At its most urgent, 1970-01-01 01:20:00:
     waiting  r2 for block y  1 usable
     running  r1 for block x  deleted

Finished repairs and writes that didn't count
---------------------------------------------
log.csv:8  block x  the block had been deleted
