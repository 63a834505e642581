3 blocks on 6 disks in 3 racks.
10 records from 1970-01-01 01:00:00 to 1970-01-01 04:00:00 UTC.
Created: 2 blocks (z, y)
Deleted: 2 blocks (z, y)
Below target from the start: 1 block (y)

Outcome
-------
No data was destroyed.
Blocks that fell short, by the closest that each came to loss:
  destroyed    none
  unreachable  1 block (y)
  last copy    1 block (z)
  one rack     none
  degraded     none
Left with one surviving copy, reachable or not: 1 block (y)
3 records didn't count. See the last section.

Episodes, closest to loss first
-------------------------------
#1 UNREACHABLE: block y at 1970-01-01 02:00:00, for 10m
   Copies at its closest, 1970-01-01 02:00:00: 0 usable, 1 unreachable
     a2 (rack a)  unreachable  down 1970-01-01 02:00:00
   Fell short: 2 blocks (y, z)
   From 1970-01-01 02:00:00 to 1970-01-01 03:00:00 (1h)

Finished repairs and writes that didn't count
---------------------------------------------
log.csv:3  block z  a disk was out of service when the block was created
log.csv:4  block y  a disk was out of service when the block was created
log.csv:8  block y  the block had been deleted
