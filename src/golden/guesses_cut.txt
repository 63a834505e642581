2 blocks on 6 disks in 3 racks.
9 records from 1970-01-01 01:00:00 to 1970-01-01 03:10:00 UTC.

Outcome
-------
No data was destroyed.
Blocks that fell short, by the closest that each came to loss:
  destroyed    none
  unreachable  1 block (x)
  last copy    1 block (y)
  one rack     none
  degraded     none
Left with one surviving copy, reachable or not: 2 blocks (x and 1 more)
The order of 2 writes is a guess, which may change this outcome.
1 record didn't count. See the last section.

Episodes, closest to loss first
-------------------------------
#1 UNREACHABLE: block x at 1970-01-01 02:00:00, for 1m
   Copies at its closest, 1970-01-01 02:00:00: 0 usable, 1 unreachable
     a1 (rack a)  destroyed    destroyed 1970-01-01 01:00:00
     b1 (rack b)  unreachable  down 1970-01-01 02:00:00, back 1970-01-01 02:01:00
   Fell short: 2 blocks (x and 1 more)
   From 1970-01-01 01:00:00, and still short when the logs end

Repairs that queued behind less urgent work
-------------------------------------------
0 of 0 queued repairs.

Writes whose order is a guess
-----------------------------
writes.csv:2  block x  taken after repairs.csv:2
... and 1 more

Finished repairs and writes that didn't count
---------------------------------------------
repairs.csv:3  block x  the block was written while the repair ran
