2 blocks on 6 disks in 3 racks.
6 records from 1970-01-01 01:00:00 to 1970-01-01 03:30:00 UTC.

Outcome
-------
No data was destroyed.
Blocks that fell short, by the closest that each came to loss:
  destroyed    none
  unreachable  none
  last copy    1 block (y)
  one rack     none
  degraded     none

Episodes, closest to loss first
-------------------------------
#1 LAST COPY: block y at 1970-01-01 03:05:00, for 5m
   Copies at its closest, 1970-01-01 03:05:00: 1 usable, 2 unreachable
     a1 (rack a)  usable
     c1 (rack c)  unreachable  down 1970-01-01 03:00:00, back 1970-01-01 03:10:00
     b2 (rack b)  unreachable  down 1970-01-01 03:05:00, back 1970-01-01 03:30:00
   Fell short: 1 block (y)
   From 1970-01-01 03:05:00 to 1970-01-01 03:10:00 (5m)
