2 blocks on 6 disks in 3 racks.
13 records from 1970-01-01 00:50:00 to 1970-01-01 02:30:00 UTC.

Outcome
-------
No data was destroyed.
Blocks that fell short, by the closest that each came to loss:
  destroyed    none
  unreachable  none
  last copy    1 block (x)
  one rack     none
  degraded     none

Episodes, closest to loss first
-------------------------------
#1 LAST COPY: block x at 1970-01-01 02:00:00, for 20m
   Copies at its closest, 1970-01-01 02:00:00: 1 usable, 1 unreachable
     b1 (rack b)  usable
     a1 (rack a)  unreachable  down 1970-01-01 02:00:00, back 1970-01-01 02:20:00
   Fell short: 1 block (x)
   From 1970-01-01 02:00:00 to 1970-01-01 02:20:00 (20m)

#2 LAST COPY: block x at 1970-01-01 01:00:00, for 10m
   Copies at its closest, 1970-01-01 01:00:00: 1 usable, 1 unreachable
     b1 (rack b)  usable
     a1 (rack a)  unreachable  down 1970-01-01 01:00:00, back 1970-01-01 01:10:00
   Fell short: 1 block (x)
   From 1970-01-01 01:00:00 to 1970-01-01 01:10:00 (10m)

Repairs that queued behind less urgent work
-------------------------------------------
2 of 2 queued repairs.

r1 for block x, in episode #2
   Queued 1970-01-01 01:01:00, and was canceled after 1h 11m
   Behind less urgent work for 16m; 2 less urgent repairs started ahead of it
   At its most urgent, 1970-01-01 01:01:00:
     waiting  r1 for block x  1 usable, 1 unreachable
     running  m1 for block y  3 usable in 3 racks

r2 for block x, in episode #1
   Queued 1970-01-01 02:01:00, and was still waiting after 29m
   Behind less urgent work for 15m; 2 less urgent repairs started ahead of it
   At its most urgent, 1970-01-01 02:05:00:
     waiting  r2 for block x  1 usable, 1 unreachable
     running  m2 for block y  3 usable in 3 racks
