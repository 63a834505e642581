2 blocks on 6 disks in 3 racks.
11 records from 1970-01-01 01:00:00 to 1970-01-01 05:00:00 UTC.
Deleted: 1 block (x)

Outcome
-------
DATA WAS DESTROYED.
Blocks that fell short, by the closest that each came to loss:
  destroyed    1 block (x)
  unreachable  none
  last copy    none
  one rack     none
  degraded     none
1 record didn't count. See the last section.

Episodes, closest to loss first
-------------------------------
#1 DESTROYED: block x at 1970-01-01 02:30:00
   Copies at its closest, 1970-01-01 02:30:00: none survive
     c1 (rack c)  stale      down 1970-01-01 01:00:00, back 1970-01-01 01:10:00, dropped 1970-01-01 01:15:00
     a1 (rack a)  destroyed  copy of x corrupt 1970-01-01 02:10:00
     b1 (rack b)  destroyed  copy of x dropped 1970-01-01 02:30:00
   Other failures in this episode:
     b1 (rack b)  down 1970-01-01 02:00:00, back 1970-01-01 02:40:00
   Fell short: 1 block (x)
   From 1970-01-01 01:00:00 to 1970-01-01 05:00:00 (4h)

Repairs that queued behind less urgent work
-------------------------------------------
0 of 0 queued repairs.

Finished repairs and writes that didn't count
---------------------------------------------
log.csv:9  block x  the repair's source was destroyed before it finished
