1 block on 6 disks in 3 racks.
7 records from 1970-01-01 01:00:00 to 1970-01-01 02:00:00 UTC.

Outcome
-------
No data was destroyed.
Blocks that fell short, by the closest that each came to loss:
  destroyed    none
  unreachable  none
  last copy    1 block (x)
  one rack     none
  degraded     none
Left with one surviving copy, reachable or not: 1 block (x)
The order of 1 write is a guess, which may change this outcome.

Episodes, closest to loss first
-------------------------------
#1 LAST COPY: block x at 1970-01-01 01:00:00, for 40m
   Copies at its closest, 1970-01-01 01:00:00: 1 usable
     a1 (rack a)  usable
     b1 (rack b)  destroyed  destroyed 1970-01-01 01:00:00
   Fell short: 1 block (x)
   From 1970-01-01 01:00:00 to 1970-01-01 01:40:00 (40m)

#2 LAST COPY: block x at 1970-01-01 02:00:00, for 0s
   Copies at its closest, 1970-01-01 02:00:00: 1 usable
     c1 (rack c)  usable
     a1 (rack a)  destroyed  destroyed 1970-01-01 02:00:00
   Fell short: 1 block (x)
   From 1970-01-01 02:00:00, and still short when the logs end

Repairs that queued behind less urgent work
-------------------------------------------
0 of 0 queued repairs.

Writes whose order is a guess
-----------------------------
writes.csv:2  block x  taken before disks.csv:3
