2 blocks on 6 disks in 3 racks.
6 records from 1970-01-01 00:01:00 to 1970-01-01 00:06:00 UTC.
Below target from the start: 1 block (y)

Outcome
-------
DATA WAS DESTROYED.
Blocks that fell short, by the closest that each came to loss:
  destroyed    1 block (y)
  unreachable  1 block (x)
  last copy    none
  one rack     none
  degraded     none
Left with one surviving copy, reachable or not: 1 block (x)

Episodes, closest to loss first
-------------------------------
#1 DESTROYED: block y at 1970-01-01 00:04:00
   Copies at its closest, 1970-01-01 00:04:00: none survive
     c1 (rack c)  destroyed  down 1970-01-01 00:03:00, destroyed 1970-01-01 00:04:00, replaced 1970-01-01 00:05:00
   Fell short: 1 block (y)
   From 1970-01-01 00:03:00, and still short when the logs end

#2 UNREACHABLE: block x at 1970-01-01 00:02:00, for 4m
   Copies at its closest, 1970-01-01 00:02:00: 0 usable, 1 unreachable
     a1 (rack a)  unreachable  down 1970-01-01 00:01:00, back 1970-01-01 00:06:00
     b1 (rack b)  destroyed    destroyed 1970-01-01 00:02:00
   Fell short: 1 block (x)
   From 1970-01-01 00:01:00, and still short when the logs end
