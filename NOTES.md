# Notes

## Open questions
There are none.

## Rules that must always hold
1. A repair copy never counts before it has finished, even if writes are forwarded to it.
2. A copy that missed a write never counts again, even when its disk returns.
3. Two copies in one rack count as one for rack safety.
4. Data that's only unreachable is never called destroyed, and destroyed data is never called
   unreachable.
5. Every shortage is in exactly one episode, along with every shortage that shares a failure with it.
6. The closest call comes first, and no moment of a block's history is overlooked in finding it.
7. A repair is shown as delayed exactly when it waited while less urgent work ran.
8. Every write whose order is a guess is counted as one, and no other write is.
9. A stale copy whose disk is later destroyed is never shown without that destruction.
10. Deleting a block never counts as a loss, and never hides what happened to it before.
11. A dropped or corrupt copy never counts again, unless a finished repair replaces it.
12. Apart from guesses, logs without `created`, `deleted`, `dropped` or `corrupt` give the same answers
    as they did before those events were added.
13. Apart from guesses, every answer without `--forward-writes` is as it was before that option was
    added.

## Other rules
The owner has settled these:
- By default, a repair doesn't pick up writes that arrive while it runs, so its copy is stale and
  doesn't count. With `--forward-writes`, a write is also sent to the target of each running repair of
  its block, so a write alone spoils none. The other reasons that a repair doesn't count still apply.
- With `--forward-writes`, a target that's down when a write is stored doesn't catch up. Its repair is
  spoiled, as "the block was written while the repair ran".
- With `--forward-writes`, a repair counts even if its source goes stale while it runs.
- A repair that names no source read one of the copies that were usable when it started. It's spoiled
  if all of those are destroyed, even if another disk has returned meanwhile. If repairs can switch
  to such a disk, log the switch as a cancel and a start.
- A repair that finishes while its source is down counts, even if the source never returns.
- All repairs share one queue.
- A dead disk's data is destroyed at its `destroyed` record. If a `down` record came first, the data
  is unreachable in between.
- A `down`, `destroyed` or `returned` record is about a whole disk, and is refused if it names a block.
- Unless options say otherwise, a block should have as many copies as it starts with, and at least
  two, in at least two racks. For data that's meant to have one copy, pass `--copies 1`.
- Unreachable data ranks as closer to loss than data on its last copy. The report also gives the
  fewest copies that survived.
- Records are applied in order of their full times. Of two with the same time, the first is the one in
  the earlier file on the command line, or on the earlier line.
- A write's order is a guess if a different log has a record in its printed second that starts or
  finishes a repair of its block, is a `dropped` or `corrupt` of its block, or is about a whole disk
  that had a surviving copy of its block just before any record of that second. The report counts and
  lists those writes, each with the first record that it ties with, even if the order made no
  difference or the write didn't count. "First", "taken before" and "taken after" follow the order
  applied. Creations and deletions make no guess.
- With `--forward-writes`, a write also ties with a different log's `down`, `destroyed` or `returned`
  of the target of a repair of its block. That repair must have been running, spoiled or not, just
  before that second's first record.
- A write to a deleted block can be a guess, by a repair or a `dropped` or `corrupt` record of that
  block. It has no surviving copy, so a disk's record only ties with it as a repair's target.
- A write that finds no reachable copy has failed, even if a repair is running, so no disk missed it.
  The report lists it.
- A record is refused if its block is neither placed nor created, or is created by a later record.
- A created block is like a placed one that started with the copies that it got, target included. A
  listed disk that's out of service gets none, and the record is listed once as not counting. It's
  refused if no listed disk is in service, one is listed twice, or the name has ever been used.
- Created blocks follow placed ones, in order of creation. The report's first line counts every block.
- A block's history ends at its deletion, as do any shortage and its time at that level. Later writes
  and finished repairs don't count, always because "the block had been deleted". Other later records
  about it, except `created`, change no copies. A `deleted` record that names a disk is refused.
- Once a block is deleted, its waiting repairs aren't behind anything, and its running repairs are
  less urgent than any other.
- A `dropped` or `corrupt` record destroys one copy, usable or unreachable, and is a failure of its
  own, unless the disk has no surviving copy of the block. For a running repair of that block it's the
  destruction of that source, but it doesn't spoil a repair onto that disk.
- A failure that leaves a block at its target isn't to blame, unless it costs the block a surviving
  copy during a later shortage. So with `--copies 2`, a block that loses two of three disks is shown
  with just the second.
- A block that starts on its last copy is listed in the outcome, and its repairs can be delayed. It
  has no episode until it loses a copy.
- If a stale copy's times show no destruction, its row ends with the first time that its disk is
  destroyed later in the logs, even after the episode's closest moment. The row still says `stale`.
  After any destruction comes the first `dropped` or `corrupt` record for that copy since it went stale,
  even one that comes after its block's deletion.
- Names are compared exactly, apart from white space at their ends, so `A` and `a` are two racks.

These are finer points:
- For a write's ties, the surviving copies are those from before the first record of that second. A
  copy that's lost in that second is one of them, and a copy that's made or created in it isn't.
- Each log on the command line is a different log, even if one file is named twice.
- Episodes that came equally close are ranked by how many blocks came that close, then by how long
  the closest block spent at its level, and then by which came first.
- The time in an episode's title adds up every visit that its block made to that level during the
  shortage, and stops at the last record.
- A block that starts below its target is only held to the best that it has reached so far.
- A repeated `down` or `destroyed` record changes nothing, and nor does `down` after `destroyed`.
  A repeated `returned` record is refused, since it may mean that an outage wasn't logged.
- A disk that's down for only the middle of a repair doesn't spoil it, unless it's the target and
  misses a write.
- A repair's source is the one on its `started` record. One that's only named at its end isn't used.
- A source that's dropped or corrupt is given as the reason that a repair didn't count, even if it had
  already gone stale. That's so for a destroyed disk too.
- A blank in a `created` record's list of disks, as in `a1;`, is refused.
- Creations are read first. So in a log that has one, a broken header or row is refused ahead of any
  earlier mistake. A log that can't be read is taken to have one if `created` is a whole cell, or is
  anywhere in a line with the wrong number of commas.
- A row with no known event may be the creation of an unknown block that it names, if it has a disk or
  is broken. So it's refused in place of any earlier record about that block.
- For a created block, `--block` names only the disks that got a copy. It leaves out records that
  change no copy, such as the drop of a stale one or a second deletion.
- The records of a deleted block's repairs still have to agree with each other.
- A destroyed block stays destroyed. Later writes and repairs of it don't count, even a repair that
  took every write and whose stale source is intact.
- A repair that never ends is taken to wait or run until the last record in any log.
- A repair's name can be used again once it has finished or been canceled.
- A repair that starts and ends at the same time delays nothing.
- Delayed repairs are ranked by how close their block was to loss, and then by their time behind.
- Records are put in order to the nanosecond, and durations are measured to the microsecond. A leap
  second is read as the second after it. It ties with that second's records.
- Times are printed in UTC, without fractions of a second. Control characters in names are replaced.
