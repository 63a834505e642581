# Notes

## Open questions
- **Does a repair pick up writes that arrive while it runs?** The spec doesn't say, so we assume
  not: such a copy is stale when it finishes, and doesn't count. If the storage system catches up,
  log the repair as canceled and started again at its last catch-up.
- **What did a repair read, if the log names no source?** We assume one of the copies that were
  usable when it started. So it's spoiled if all of those are destroyed, even if another disk has
  returned meanwhile. If repairs can switch to such a disk, log the switch as a cancel and a start.
- **When was a dead disk's data destroyed?** At its `destroyed` record. If a `down` record came
  first, the data is unreachable in between, even though the disk may already have been dead.
- **How many copies should a block have?** The spec gives no number. Unless options say otherwise,
  it's as many as the block starts with, and at least two, in at least two racks. For data that's
  meant to have one copy, pass `--copies 1`.
- **Is unreachable data closer to loss than data on its last copy?** We rank it so, since nobody
  knew then that its disks would return. The report also gives the fewest copies that survived.
- **Which of two records with the same time came first?** The one in the earlier file on the command
  line, or on the earlier line. That decides whether a disk missed a write made as it returned, and
  so can decide whether data was destroyed. The report doesn't warn of such ties.
- **What does a write mean if no copy is reachable?** We take it to have failed, so no disk missed
  it, and list it in the report. Otherwise an outage alone would be reported as destroyed data.
- **Do all repairs share one queue?** We assume so, since the logs don't name workers or links.
- **Are blocks created, or copies deleted, during the period?** The spec lists no such records, so
  there are none. A record that names an unknown block is refused.
- **Is a failure to blame if it only costs a spare copy?** We say not, if it leaves the block at its
  target, unless it costs the block a surviving copy during a later shortage. So with `--copies 2`,
  a block that loses two of three disks is shown with just the second. Blaming both would join more
  shortages into each episode.
- **Is a block that starts on its last copy a near miss?** It's listed in the outcome, and its
  repairs can be delayed. But it has no episode until it loses a copy, as there's no failure to blame.
- **Can a repair finish while its source is down?** We believe the log, so the copy counts, even if
  the source never returns. Otherwise it would be spoiled, as it is when its target is down.
- **Should the report say whether a stale copy still exists?** It only says how the copy was lost.
  So one that's shown as stale may have been destroyed since, and can't be counted on as a backup.
- **Are `A` and `a` the same rack?** No, since names are compared exactly, apart from white space at
  their ends. A rack that's spelled in two ways counts as two.
- **Can a disk lose just one block?** No. A `block` on a `destroyed` record is ignored, and the whole
  disk is taken to be gone.

## Rules that must always hold
1. A repair copy never counts before it has finished.
2. A copy that missed a write never counts again, even when its disk returns.
3. Two copies in one rack count as one for rack safety.
4. Data that's only unreachable is never called destroyed, and destroyed data is never called
   unreachable.
5. Every shortage is in exactly one episode, along with every shortage that shares a failure with it.
6. The closest call comes first, and no moment of a block's history is overlooked in finding it.
7. A repair is shown as delayed exactly when it waited while less urgent work ran.

## Other rules
- Episodes that came equally close are ranked by how many blocks came that close, then by how long
  the closest block spent at its level, and then by which came first.
- The time in an episode's title adds up every visit that its block made to that level during the
  shortage, and stops at the last record.
- A block that starts below its target is only held to the best that it has reached so far.
- A repeated `down` or `destroyed` record changes nothing, and nor does `down` after `destroyed`.
  A repeated `returned` record is refused, since it may mean that an outage wasn't logged.
- A disk that's down for only the middle of a repair doesn't spoil it.
- A repair's source is the one on its `started` record. One that's only named at its end isn't used.
- A destroyed block stays destroyed. Later writes and repairs of it don't count.
- A repair that never ends is taken to wait or run until the last record in any log.
- A repair's name can be used again once it has finished or been canceled.
- A repair that starts and ends at the same time delays nothing.
- Delayed repairs are ranked by how close their block was to loss, and then by their time behind.
- Records are put in order to the nanosecond, and durations are measured to the microsecond. A leap
  second is read as the second after it.
- Times are printed in UTC, without fractions of a second. Control characters in names are replaced.
