# Notes

## Open questions
None.

## Rules that must always hold
1. A repair copy never counts before it has finished.
2. A copy that missed a write never counts again, even when its disk returns.
3. Two copies in one rack count as one for rack safety.
4. Data that's only unreachable is never called destroyed, and destroyed data is never called
   unreachable.
5. Every shortage is in exactly one episode, along with every shortage that shares a failure with it.
6. The closest call comes first, and no moment of a block's history is overlooked in finding it.
7. A repair is shown as delayed exactly when it waited while less urgent work ran.
8. Every write whose order is a guess is counted as one, and no other write is.
9. A stale copy whose disk is later destroyed is never shown without that destruction.

## Other rules
The owner has settled these:
- A repair doesn't pick up writes that arrive while it runs, so its copy is stale and doesn't count.
  If the storage system catches up, log the repair as canceled and started again at its last catch-up.
- A repair that names no source read one of the copies that were usable when it started. It's spoiled
  if all of those are destroyed, even if another disk has returned meanwhile. If repairs can switch
  to such a disk, log the switch as a cancel and a start.
- A repair that finishes while its source is down counts, even if the source never returns.
- All repairs share one queue.
- A dead disk's data is destroyed at its `destroyed` record. If a `down` record came first, the data
  is unreachable in between.
- A `down`, `destroyed` or `returned` record is about a whole disk, and is refused if it names a block.
- Unless options say otherwise, a block should have as many copies as it starts with, and at least
  two, in at least two racks. For data that's meant to have one copy, pass `--copies 1`.
- Unreachable data ranks as closer to loss than data on its last copy. The report also gives the
  fewest copies that survived.
- Of two records with the same time, the first is the one in the earlier file on the command line, or
  on the earlier line. A write's order is a guess if a different log has a record with exactly its
  time that starts or finishes a repair of its block, or is about a disk that had a surviving copy of
  its block just before any record of that time. The report counts and lists those writes, each with
  the first record that it ties with, even if the order made no difference or the write didn't count.
- A write that finds no reachable copy has failed, so no disk missed it. The report lists it.
- No block is created, and no copy deleted, during the period. A record that names an unknown block
  is refused.
- A failure that leaves a block at its target isn't to blame, unless it costs the block a surviving
  copy during a later shortage. So with `--copies 2`, a block that loses two of three disks is shown
  with just the second.
- A block that starts on its last copy is listed in the outcome, and its repairs can be delayed. It
  has no episode until it loses a copy.
- If a stale copy's times show no destruction, its row ends with the first time that its disk is
  destroyed later in the logs, even after the episode's closest moment. The row still says `stale`.
- Names are compared exactly, apart from white space at their ends, so `A` and `a` are two racks.

These are finer points:
- For a write's ties, the surviving copies are those from before the first record of that time. A
  copy that's lost at that time is one of them, and a copy that's made at that time isn't.
- Each log on the command line is a different log, even if one file is named twice.
- Episodes that came equally close are ranked by how many blocks came that close, then by how long
  the closest block spent at its level, and then by which came first.
- The time in an episode's title adds up every visit that its block made to that level during the
  shortage, and stops at the last record.
- A block that starts below its target is only held to the best that it has reached so far.
- A repeated `down` or `destroyed` record changes nothing, and nor does `down` after `destroyed`.
  A repeated `returned` record is refused, since it may mean that an outage wasn't logged.
- A disk that's down for only the middle of a repair doesn't spoil it.
- A repair's source is the one on its `started` record. One that's only named at its end isn't used.
- A destroyed block stays destroyed. Later writes and repairs of it don't count.
- A repair that never ends is taken to wait or run until the last record in any log.
- A repair's name can be used again once it has finished or been canceled.
- A repair that starts and ends at the same time delays nothing.
- Delayed repairs are ranked by how close their block was to loss, and then by their time behind.
- Records are put in order to the nanosecond, and durations are measured to the microsecond. A leap
  second is read as the second after it. Times that are then the same are a tie.
- Times are printed in UTC, without fractions of a second. Control characters in names are replaced.
