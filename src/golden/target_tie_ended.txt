2 blocks on 6 disks in 3 racks.
9 records from 1970-01-01 01:10:00 to 1970-01-01 01:55:00 UTC.

Outcome
-------
No data was destroyed.
No block fell short of copies or racks.
The order of 1 write is a guess, which may change this outcome.

Repairs that queued behind less urgent work
-------------------------------------------
0 of 0 queued repairs.

Writes whose order is a guess
-----------------------------
writes.csv:3  block x  taken after disks.csv:3
