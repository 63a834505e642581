1 block on 6 disks in 3 racks.
7 records from 1970-01-01 01:00:00 to 1970-01-01 03:20:00 UTC.

Outcome
-------
No data was destroyed.
Blocks that fell short, by the closest that each came to loss:
  destroyed    none
  unreachable  none
  last copy    1 block (x)
  one rack     none
  degraded     none

Episodes, closest to loss first
-------------------------------
#1 LAST COPY: block x at 1970-01-01 03:00:00, for 20m
   Copies at its closest, 1970-01-01 03:00:00: 1 usable, 1 unreachable
     c1 (rack c)  usable
     b1 (rack b)  unreachable  down 1970-01-01 03:00:00, back 1970-01-01 03:20:00
   Fell short: 1 block (x)
   From 1970-01-01 03:00:00 to 1970-01-01 03:20:00 (20m)

Repairs that queued behind less urgent work
-------------------------------------------
0 of 0 queued repairs.
