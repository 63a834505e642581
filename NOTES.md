# Notes

## Rules that must always hold
1. A repair copy never counts before it has finished, even if writes are forwarded to it.
2. A copy that missed a write never counts again, even when its disk returns.
3. Two copies in one rack count as one for rack safety.
4. Data that's only unreachable is never called destroyed, and destroyed data is never called
   unreachable.
5. Every shortage is in exactly one episode, along with every shortage that shares a failure with it.
6. The closest call comes first, and no moment of a block's history is overlooked in finding it.
7. A repair is shown as delayed exactly when it waited while less urgent work ran.
8. Every write whose order is a guess is counted as one, and no other write is.
9. A stale copy whose disk is later destroyed is never shown without that destruction.
10. Deleting a block never counts as a loss, and never hides what happened to it before.
11. A dropped or corrupt copy never counts again, unless a finished repair replaces it.

## Other rules
These add to SPEC.md and README.md. The owner has settled those that are marked with a star.

### Reading the input
- Names are compared exactly, apart from white space at their ends, so `A` and `a` are two racks. ★
- A record is refused if its block is neither placed nor created. ★
- A blank in a `created` record's list of disks, as in `a1;`, is refused.
- A malformed line that may hide a creation is refused ahead of its turn, in two cases:
  - In a log that has a creation, a broken header or row is refused ahead of any earlier mistake. A
    log that can't be read is taken to have one if `created` is a whole cell, or is anywhere in a line
    with the wrong number of commas.
  - A row with no known event is refused in place of any earlier record about an unknown block that it
    names, if it has a disk or is broken.
- Records are put in order to the nanosecond, and durations are measured to the microsecond. A leap
  second is read as the second after it, for ties too.

### Disks and blocks
- A repeated `down` or `destroyed` record changes nothing, and nor does `down` after `destroyed`.
  A repeated `returned` record is refused, since it may mean that an outage wasn't logged.
- A write that finds no reachable copy has failed, so no disk missed it. ★
- A destroyed block stays destroyed, even if a repair took every write and its stale source is intact.
- A creation that misses any number of its disks is listed once as not counting. ★
- A deletion also ends its block's time at a level. Later writes and finished repairs don't count,
  always because "the block had been deleted", and other later records change no copies. ★
- The records of a deleted block's repairs still have to agree with each other.

### Repairs
- All repairs share one queue. ★
- A repair's name can be used again once it has finished or been canceled.
- A repair's source is the one on its `started` record. One that's only named at its end isn't used.
- A repair that names no source can't read from a disk that returns while it runs. If repairs can
  switch to such a disk, log the switch as a cancel and a start. ★
- A repair that finishes while its source is down counts, even if the source never returns. ★
- A disk that's down for only the middle of a repair doesn't spoil it, unless it's the target and
  misses a write.
- A repair whose target misses a write is listed as "the block was written while the repair
  ran", if nothing else spoiled it. That's so even with `--forward-writes`. ★
- A source that's destroyed, dropped or corrupt is given as the reason that a repair didn't count, even
  if it had already gone stale.
- A repair that starts and ends at the same time delays nothing.

### Guesses
- A write's order can be a guess even if the write didn't count, or its block has been deleted. A
  deleted block has no surviving copy, so a disk's record only ties with it as a repair's target. ★
- Each log on the command line is a different log, even if one file is named twice.
- "First", "taken before" and "taken after" follow the order in which records are applied. ★

### The report
- Created blocks follow placed ones, in order of creation. The first line counts every block. ★
- A block that starts on its last copy is listed in the outcome, and its repairs can be delayed. It
  has no episode until it loses a copy. ★
- A failure that leaves a block at its target isn't to blame, unless it costs the block a surviving
  copy during a later shortage. So with `--copies 2`, a block that loses two of three disks is shown
  with just the second. ★
- Episodes that came equally close are ranked by how many blocks came that close, then by how long
  the closest block spent at its level, and then by which came first.
- The time in an episode's title adds up every visit that its block made to that level during the
  shortage, and stops at the last record.
- A stale copy's row gives at most one destruction, and still says `stale`. That destruction, and the
  `dropped` or `corrupt` record that follows it, may come after the episode's closest moment, or after
  the block's deletion. ★
- Delayed repairs are ranked by how close their block was to loss, and then by their time behind.
- For a created block, `--block` names only the disks that got a copy. It leaves out records that
  change no copy, such as the drop of a stale one or a second deletion.
- Times are printed in UTC, without fractions of a second. Control characters in names are replaced.
