1 block on 6 disks in 3 racks.
11 records from 1970-01-01 01:00:00 to 1970-01-01 06:00:00 UTC.

Outcome
-------
No data was destroyed.
Blocks that fell short, by the closest that each came to loss:
  destroyed    none
  unreachable  1 block (x)
  last copy    none
  one rack     none
  degraded     none
Left with one surviving copy, reachable or not: 1 block (x)
The order of 1 write is a guess, which may change this outcome.

Episodes, closest to loss first
-------------------------------
#1 UNREACHABLE: block x at 1970-01-01 04:00:00, for 1h
   Copies at its closest, 1970-01-01 04:00:00: 0 usable, 1 unreachable
     a1 (rack a)  stale        down 1970-01-01 01:00:00, back 1970-01-01 02:00:00
     b1 (rack b)  unreachable  down 1970-01-01 04:00:00, back 1970-01-01 05:00:00
   Fell short: 1 block (x)
   From 1970-01-01 01:00:00, and still short when the logs end

Repairs that queued behind less urgent work
-------------------------------------------
0 of 1 queued repair.

Writes whose order is a guess
-----------------------------
other.csv:4  block x  taken after disks.csv:7
