2 blocks on 6 disks in 3 racks.
11 records from 1970-01-01 01:00:00 to 1970-01-01 04:00:00 UTC.
Deleted: 1 block (x)

Outcome
-------
No data was destroyed.
Blocks that fell short, by the closest that each came to loss:
  destroyed    none
  unreachable  1 block (x)
  last copy    1 block (y)
  one rack     none
  degraded     none
Left with one surviving copy, reachable or not: 2 blocks (x, y)
The order of 2 writes is a guess, which may change this outcome.

Episodes, closest to loss first
-------------------------------
#1 UNREACHABLE: block x at 1970-01-01 02:30:00, for 5m
   Copies at its closest, 1970-01-01 02:30:00: 0 usable, 1 unreachable
     b1 (rack b)  destroyed    copy of x corrupt 1970-01-01 01:30:00
     a1 (rack a)  unreachable  down 1970-01-01 02:30:00, back 1970-01-01 02:35:00
   Fell short: 2 blocks (x, y)
   From 1970-01-01 01:30:00 to 1970-01-01 04:00:00 (2h 30m)

#2 LAST COPY: block y at 1970-01-01 01:00:00, for 1h
   Copies at its closest, 1970-01-01 01:00:00: 1 usable
     a1 (rack a)  usable
     b1 (rack b)  destroyed  copy of y corrupt 1970-01-01 01:00:00
   Fell short: 1 block (y)
   From 1970-01-01 01:00:00 to 1970-01-01 02:00:00 (1h)

Repairs that queued behind less urgent work
-------------------------------------------
0 of 0 queued repairs.

Writes whose order is a guess
-----------------------------
writes.csv:2  block y  taken before copies.csv:2
writes.csv:3  block x  taken before copies.csv:4
