1 block on 6 disks in 3 racks.
6 records from 1970-01-01 01:00:00 to 1970-01-01 03:00:00 UTC.
Deleted: 1 block (x)

Outcome
-------
No data was destroyed.
Blocks that fell short, by the closest that each came to loss:
  destroyed    none
  unreachable  none
  last copy    1 block (x)
  one rack     none
  degraded     none
Left with one surviving copy, reachable or not: 1 block (x)
The order of 1 write is a guess, which may change this outcome.
1 record didn't count. See the last section.

Episodes, closest to loss first
-------------------------------
#1 LAST COPY: block x at 1970-01-01 01:00:00, for 1h
   Copies at its closest, 1970-01-01 01:10:00: 1 usable
     b1 (rack b)  usable
     a1 (rack a)  stale   down 1970-01-01 01:00:00, back 1970-01-01 01:20:00, dropped 1970-01-01 03:00:00
   Fell short: 1 block (x)
   From 1970-01-01 01:00:00 to 1970-01-01 02:00:00 (1h)

Writes whose order is a guess
-----------------------------
writes.csv:2  block x  taken after log.csv:6

Finished repairs and writes that didn't count
---------------------------------------------
writes.csv:2  block x  the block had been deleted
