1 block on 6 disks in 3 racks.
7 records from 1970-01-01 01:00:00 to 1970-01-01 02:00:00 UTC.

Outcome
-------
DATA WAS DESTROYED.
Blocks that fell short, by the closest that each came to loss:
  destroyed    1 block (x)
  unreachable  none
  last copy    none
  one rack     none
  degraded     none
The order of 1 write is a guess, which may change this outcome.
1 record didn't count. See the last section.

Episodes, closest to loss first
-------------------------------
#1 DESTROYED: block x at 1970-01-01 02:00:00
   Copies at its closest, 1970-01-01 02:00:00: none survive
     b1 (rack b)  destroyed  destroyed 1970-01-01 01:00:00
     a1 (rack a)  destroyed  destroyed 1970-01-01 02:00:00
   Fell short: 1 block (x)
   From 1970-01-01 01:00:00, and still short when the logs end

Repairs that queued behind less urgent work
-------------------------------------------
0 of 0 queued repairs.

Writes whose order is a guess
-----------------------------
writes.csv:2  block x  taken after disks.csv:3

Finished repairs and writes that didn't count
---------------------------------------------
repairs.csv:3  block x  the block was written while the repair ran
