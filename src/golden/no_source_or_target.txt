1 block on 6 disks in 3 racks.
8 records from 1970-01-01 01:00:00 to 1970-01-01 02:20:00 UTC.

Outcome
-------
No data was destroyed.
Blocks that fell short, by the closest that each came to loss:
  destroyed    none
  unreachable  1 block (x)
  last copy    none
  one rack     none
  degraded     none
Left with one surviving copy, reachable or not: 1 block (x)
STILL UNREACHABLE when the logs end: 1 block (x)
2 records didn't count. See the last section.

Episodes, closest to loss first
-------------------------------
#1 UNREACHABLE: block x at 1970-01-01 02:00:00, for 20m
   Copies at its closest, 1970-01-01 02:00:00: 0 usable, 1 unreachable
     a1 (rack a)  destroyed    destroyed 1970-01-01 01:00:00
     b1 (rack b)  unreachable  down 1970-01-01 02:00:00
   Fell short: 1 block (x)
   From 1970-01-01 01:00:00, and still short when the logs end

Repairs that queued behind less urgent work
-------------------------------------------
0 of 0 queued repairs.

Finished repairs and writes that didn't count
---------------------------------------------
log.csv:6  block x  the repair's target was out of service when it started or finished
log.csv:9  block x  the repair had no usable source when it started
