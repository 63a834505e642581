2 blocks on 6 disks in 3 racks.
4 records from 1970-01-01 01:00:00 to 1970-01-01 03:10:00 UTC.

Outcome
-------
No data was destroyed.
Blocks that fell short, by the closest that each came to loss:
  destroyed    none
  unreachable  none
  last copy    none
  one rack     1 block (x)
  degraded     1 block (y)

Episodes, closest to loss first
-------------------------------
#1 ONE RACK: block x at 1970-01-01 01:00:00, for 45m
   Copies at its closest, 1970-01-01 01:00:00: 2 usable in 1 rack, 1 unreachable
     a1 (rack a)  usable
     a2 (rack a)  usable
     b1 (rack b)  unreachable  down 1970-01-01 01:00:00, back 1970-01-01 01:45:00
   Fell short: 1 block (x)
   From 1970-01-01 01:00:00 to 1970-01-01 01:45:00 (45m)

#2 DEGRADED: block y at 1970-01-01 03:00:00, for 10m
   Copies at its closest, 1970-01-01 03:00:00: 2 usable in 2 racks, 1 unreachable
     a1 (rack a)  usable
     b2 (rack b)  usable
     c1 (rack c)  unreachable  down 1970-01-01 03:00:00, back 1970-01-01 03:10:00
   Fell short: 1 block (y)
   From 1970-01-01 03:00:00 to 1970-01-01 03:10:00 (10m)
