# Notes

## Open questions
- **Does a repair pick up writes that arrive while it runs?** The spec doesn't say, so we assume
  not: such a copy is stale when it finishes, and doesn't count. If the storage system catches up,
  log the repair as canceled and started again at its last catch-up.
- **When was a dead disk's data destroyed?** At its `destroyed` record. If a `down` record came
  first, the data is unreachable in between, even though the disk may already have been dead.
- **How many copies should a block have?** The spec gives no number. Unless options say otherwise,
  it's as many as the block starts with, in at least two racks.
- **Is unreachable data closer to loss than data on its last copy?** We rank it so, since nobody
  knew then that its disks would return. The report also gives the fewest copies that survived.
- **Do all repairs share one queue?** We assume so, since the logs don't name workers or links.
- **Are blocks created, or copies deleted, during the period?** The spec lists no such records, so
  there are none. A record that names an unknown block is refused.

## Rules that must always hold
1. A repair copy never counts before it has finished.
2. A copy that missed a write never counts again, even when its disk returns.
3. Two copies in one rack count as one for rack safety.
4. Data that's only unreachable is never called destroyed, and destroyed data is never called
   unreachable.
5. Every shortage is in exactly one episode, along with every shortage that shares a failure with it.
6. The closest call comes first, and no moment of a block's history is overlooked in finding it.
7. A repair is shown as delayed exactly when it waited while less urgent work ran.
