1 block on 6 disks in 3 racks.
13 records from 1970-01-01 01:00:00 to 1970-01-01 04:00:00 UTC.

Outcome
-------
No data was destroyed.
Blocks that fell short, by the closest that each came to loss:
  destroyed    none
  unreachable  none
  last copy    1 block (x)
  one rack     none
  degraded     none
Left with one surviving copy, reachable or not: 1 block (x)

Episodes, closest to loss first
-------------------------------
#1 LAST COPY: block x at 1970-01-01 01:02:00, for 2h 58m
   Copies at its closest, 1970-01-01 01:10:00: 1 usable
     c1 (rack c)  usable
     a1 (rack a)  stale   down 1970-01-01 01:00:00, back 1970-01-01 01:20:00, destroyed 1970-01-01 02:30:00
     a2 (rack a)  stale   down 1970-01-01 01:01:00, destroyed 1970-01-01 01:21:00, replaced 1970-01-01 03:00:00
     b1 (rack b)  stale   down 1970-01-01 01:02:00, back 1970-01-01 01:22:00
   Fell short: 1 block (x)
   From 1970-01-01 01:00:00, and still short when the logs end
