1 block on 6 disks in 3 racks.
7 records from 1970-01-01 01:00:00 to 1970-01-01 01:40:00 UTC.

Outcome
-------
No data was destroyed.
Blocks that fell short, by the closest that each came to loss:
  destroyed    none
  unreachable  1 block (x)
  last copy    none
  one rack     none
  degraded     none
Left with one surviving copy, reachable or not: 1 block (x)
1 record didn't count. See the last section.

Episodes, closest to loss first
-------------------------------
#1 UNREACHABLE: block x at 1970-01-01 01:20:00, for 10m
   Copies at its closest, 1970-01-01 01:20:00: 0 usable, 1 unreachable
     a1 (rack a)  destroyed    destroyed 1970-01-01 01:00:00
     b1 (rack b)  unreachable  down 1970-01-01 01:20:00, back 1970-01-01 01:30:00
   Fell short: 1 block (x)
   From 1970-01-01 01:00:00 to 1970-01-01 01:40:00 (40m)

Repairs that queued behind less urgent work
-------------------------------------------
0 of 0 queued repairs.

Finished repairs and writes that didn't count
---------------------------------------------
log.csv:5  block x  no copy was reachable to store the write
