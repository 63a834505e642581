# Down to the Last Copy

`lastcopy` is a command for a team that runs a storage cluster, and wants to know how close it came to
losing data. It reads where each block's copies started, and replays the logs of disk failures, writes
and repairs. It then reports the closest calls, the overlapping failures that caused each one, and the
repairs that waited behind less urgent work.

## Running it

Give it the rack layout, the starting placement and one or more logs. These commands build it, and run
it on the small month in example/:

    stet build -o out/lastcopy
    cd example
    ../out/lastcopy racks.csv placement.csv disks.csv writes.csv repairs.csv --top 1

The last command prints this report, in which `--top 1` cuts each list to one item:

    5 blocks on 9 disks in 3 racks.
    26 records from 2026-12-01 08:00:00 to 2026-12-31 17:30:00 UTC.

    Outcome
    -------
    No data was destroyed.
    Blocks that fell short, by the closest that each came to loss:
      destroyed    none
      unreachable  none
      last copy    1 block (billing)
      one rack     1 block (backups)
      degraded     3 blocks (photos and 2 more)
    Left with one surviving copy, reachable or not: 1 block (billing)
    1 record didn't count. See the last section.

    Episodes, closest to loss first
    -------------------------------
    #1 LAST COPY: block billing at 2026-12-09 02:25:00, for 2h 5m
       Copies at its closest, 2026-12-09 02:40:00: 1 usable
         c1 (rack C)  usable
         a1 (rack A)  destroyed  destroyed 2026-12-09 02:10:00
         b1 (rack B)  stale      down 2026-12-09 02:25:00, back 2026-12-09 02:50:00
       Fell short: 3 blocks (billing and 2 more)
       From 2026-12-09 02:10:00 to 2026-12-09 05:55:00 (3h 45m)
    ... and 2 more

    Repairs that queued behind less urgent work
    -------------------------------------------
    2 of 5 queued repairs.

    r3 for block billing, in episode #1
       Queued 2026-12-09 02:11:00, and started after 1h 34m
       Behind less urgent work for 1h 20m; 1 less urgent repair started ahead of it
       At its most urgent, 2026-12-09 02:40:00:
         waiting  r3 for block billing  1 usable
         running  r1 for block photos   2 usable in 2 racks
    ... and 1 more

    Finished repairs and writes that didn't count
    ---------------------------------------------
    repairs.csv:9  block mail  the block was written while the repair ran

It takes these options:

| Option | Meaning |
|-|-|
| `--copies N` | The copies that a block should have. By default, as many as it starts with, and at least 2. For data that's meant to have one copy, pass `--copies 1`. |
| `--racks N` | The racks that it should be in, though never more than its copies. By default, 2. |
| `--top N` | How many items to show in each list. By default, 10. |
| `--block NAME` | Print every change to one block's copies, in place of the report. |
| `--forward-writes` | The cluster also sends each write to its block's running repairs. See below. |

It exits with 0 after a report, even one of destroyed data. It exits with 1 if the input is malformed
or contradicts itself, and names the file and line. It exits with 2 for a wrong option or a file that
can't be read as UTF-8, and with 3 if output was lost.

## Input

Every file is CSV with a header. Columns can be in any order, and unknown ones are ignored.

1. The rack layout has `disk` and `rack`, and lists every disk that's mentioned anywhere.
2. The starting placement has `block` and `disk`, with a row for each copy. All disks start in service.
3. Any number of logs follow. Each has `time`, such as `2026-12-09T02:10:00Z`, and `event`, and the
   columns that its events need. They needn't be sorted. Records with the same time are applied in
   the order of the files and their lines. So name disk logs first, then writes, then repairs, since
   repairs are a response to the other two. Name creations before writes, since a record is refused
   if it's applied before its block's creation. Name drops after repairs, since a move's drop often
   shares a second with its finish, and would spoil the move if it came first.

Records are applied in order of their full times, and a time without a fraction is taken as the start
of its second. So logs of mixed precision are best cut to whole seconds, which leaves their order
within a second to you. Records in different seconds never tie, however close they are, so clocks that
disagree can change the outcome with no warning.

| Event | Columns | Meaning |
|-|-|-|
| `down` | `disk` | Its copies are unreachable, but survive. |
| `destroyed` | `disk` | Its copies are gone. This may follow `down`. |
| `returned` | `disk` | It's back, with the copies that missed no write. If it was destroyed, it's empty. |
| `created` | `block`, `disk` | A new block starts on the disks listed, as in `a1;b1;c1`. It's then like a placed block that started with those copies, target included. |
| `deleted` | `block` | The block is deleted on purpose. That's no loss, and its history ends here. |
| `dropped`, `corrupt` | `block`, `disk` | That one copy is destroyed, on purpose or not, and doesn't return with its disk. |
| `write` | `block` | Every usable copy takes the write, and every unreachable one goes stale. |
| `queued` | `repair`, `block` | A repair begins to wait. `repair` is any name for it. |
| `started` | `repair`, `block`, `disk`, and optionally `source` | It begins copying to `disk`. It needn't have been queued. |
| `finished` | `repair` | Its copy now counts, unless it was spoiled. |
| `canceled` | `repair` | It stops waiting or running, and makes no copy. |

A `finished` or `canceled` record may repeat its repair's `block`, `disk` and `source`, and is refused
if it contradicts them. A `down`, `destroyed` or `returned` record is about a whole disk, and is
refused if it names a `block`. A `deleted` record is refused if it names a `disk`. Any other cell that
an event doesn't use is ignored.

A disk that's out of service gets no copy of a new block, and the report lists that record. A
`created` record is refused if none of its disks is in service, one is listed twice, or the block's
name has ever been used. It can't list a disk with `;` in its name.

Corruption counts only from its record. A copy that went bad before the scanner found it is taken to
have been good until then, so the block may have come closer to loss than the report says.

A repair is spoiled if it had no usable source when it started, its source or target was destroyed
meanwhile, its target was out of service when it started or finished, or the block was written
meanwhile and the target missed that. By default, it misses every write. If the log names no source,
the source counts as destroyed once every copy that was usable at the start has been. A copy that's
dropped or corrupt counts as a destroyed source, but doesn't spoil a repair onto its disk. The report
lists spoiled repairs, writes that found no reachable copy, and a destroyed or deleted block's later
writes and finished repairs.

### When to use `--forward-writes`

Use it if your cluster sends each write to the block's running repairs as well as to its copies.
Without it, a busy block's repairs are thrown out, and the report may call that block destroyed. Don't
use it for any other cluster, since it would count stale copies, and could hide a real loss.

With it, a write alone doesn't spoil a repair, even if the repair's source misses that write. But:

- The repair's copy still counts only from its finish, so a write that finds no usable copy fails.
- A target that's down when a write is stored misses it, and that spoils the repair. If your cluster
  catches the target up when it returns, log that as a cancel and a start.
- A write's order is also a guess if a different log has a `down`, `destroyed` or `returned` of a
  target in the same printed second. That's the target of any repair of its block that was running,
  spoiled or not, just before that second's first record.

## Reading the report

- A copy **survives** if it's up to date and not destroyed. It's **usable** if its disk is also in
  service, and otherwise **unreachable**.
- A copy is **stale** if it missed a write. If its disk is destroyed later in the logs, its row also
  gives the first such time, since that older version can't be salvaged. It then gives the first
  time since it went stale that the copy was dropped or corrupt, if it was.
- A block is **closer to loss** if fewer racks hold a usable copy; then if it has fewer usable copies;
  and then if fewer survive. That gives five levels: destroyed (none survive), unreachable (none are
  usable), last copy, one rack, and degraded (short, but still in several racks).
- A **shortage** lasts while a block has fewer usable copies or racks than it should, or until it's
  deleted. Shortages that share a failure, directly or through other shortages, form an **episode**.
  Each surviving copy that's dropped or corrupt is a failure of its own, so trimming a surplus copy
  makes no episode. A block that starts below its target is only held to the most copies, and racks,
  that it has had so far.
- A queued repair is **behind less urgent work** while its block is below target and has a copy to
  read, and a repair is running for a block that's further from loss at that moment. Once a block is
  deleted, its waiting repairs aren't behind anything, and its running ones are the least urgent.
- A write's **order is a guess** if a different log has a record in the same printed second, whatever
  the fractions, that starts or finishes a repair of its block, is a `dropped` or `corrupt` of its
  block, or is a `down`, `destroyed` or `returned` of a disk that had a surviving copy of the block just
  before that second's first record. The outcome counts those writes, whether or not the other order
  would change anything, and a section lists each with the first record that it ties with. Lines within
  one log are trusted. Creations and deletions make no guess. Nor are ties without a write flagged, such
  as a repair that finishes as its source is destroyed or dropped, though they can matter too.

NOTES.md has the finer rules.

## Limits

Everything is kept in memory. A month with a million blocks, three million shortages and a million
records takes about 5 seconds and 1.7 GB. With a million more blocks that are created, moved and
deleted, it takes about 12 seconds and 4 GB. Memory grows by about 500 bytes for each shortage, so a
disk with 3,000 blocks that drops out 3,000 times needs over 4 GB. `--forward-writes` adds about 700
bytes for each block while it's being repaired or moved.

Some lines of the report are easy to misread:

- "Left with one surviving copy" lists the blocks that ever had just one and never had fewer. It isn't
  the state at the end, so those blocks may have been repaired since.
- A block that's on one copy all month is listed as "Below target from the start", and yet the report
  may say "No block fell short". A block only falls short when it loses something.
- A block that's being moved when the placement is taken has an extra copy there, and so too high a
  target. It stays short once that copy is dropped, and joins every failure of its disks into one
  episode. Passing `--copies` avoids that.
- A repair whose end is never logged is taken to wait or run until the last record in any log. So
  other repairs may be shown as behind one that died long before.

Some mistakes in the input can hide a loss, with no warning:

- A `source` column that's misnamed is ignored, so a repair may count though its source was destroyed.
- A log that's cut short is taken to be complete, so long as its last line can be read.
- If the placement is left off the command line, the first log is read in its place. That's accepted
  if each of its rows has a `block` and a `disk`, as in a log of `corrupt` records.

A refusal can also name the wrong line. A creation that's cut off too early to have either the whole
word `created` or its block's name can't be recognized, so a good line about that block may be blamed.

## What's proved, and what's only tested

The work between reading the files and writing the report is mostly proved. Reading the files, passing
on the options and everything that's printed are only tested, even the line "No data was destroyed."
The proofs are about runs that finish, so they don't rule out a crash or a log that's wrongly refused.

`stet prove --thorough` checks the proofs, and `stet test --thorough --scripts` runs the tests. The rule
numbers below are those in NOTES.md.

### Each block's copies (rules 1 to 4, 10 and 11)

src/rules.stet says which copies a log leaves usable or unreachable, from its events alone. These are
proved for any log that's accepted, with or without `--forward-writes`:

- Each block's timeline, or list of changes, has every count of copies and racks that those rules give
  it, at the right time, and no other. The times of its creation and deletion are right too, and a
  deletion adds no loss and hides none.
- A block's unreachable copies are just its surviving copies on disks that are out of service. Its rack
  count is the number of different racks among its usable copies.
- Once a block has started, a disk only gains an up-to-date copy when a repair onto it finishes. So a
  return never revives a stale, destroyed, dropped or corrupt copy.
- A disk that was out of service for a stored write only gets a copy from a repair that starts later.
- A finished repair counts exactly when it wasn't spoiled, in one of the ways listed above, and its
  block hasn't been destroyed or deleted.
- A repair only counts if a copy that it could read was up to date when it started. Without
  `--forward-writes`, the block took no write while it ran. With that option, its target was in service
  for each such write, and is assumed to have got it.
- Only the destruction of a disk, or a `dropped` or `corrupt` record of the block, can destroy a block.
  A block that's destroyed or deleted never has a copy again.

Only tests cover the cause of each change, the details kept for each failure and repair, and the time
when the logs end. The proofs below take those as given. Only tests cover the records that didn't count,
their reasons, and the order of created blocks.

### Shortages and episodes (rules 5 and 6)

These are proved:

- The order of closeness, the five levels and each block's target are as described above.
- Every change that leaves a block short is in exactly one shortage, and no other change is in any.
- However a block starts, a fall to its last copy is in a shortage, unless `--copies` is 1. So is a
  fall to one rack, unless `--copies` or `--racks` is 1.
- A shortage's worst moment is a real one, and none in it is closer to loss.
- A shortage is blamed on just the failures that cost its block a copy during it.
- Every shortage is in exactly one episode. Two are in the same one exactly when they share a failure,
  directly or through other shortages.
- An episode is headed by its closest shortage, episodes are in order of closeness, and a worse level
  always ranks first.

Only tests cover the times when shortages and episodes began and ended, even at a deletion, and the time
and duration in an episode's title. The same goes for the order of equally close episodes, the fewest
copies that survived, and the blocks that the outcome lists. That every shortage has a failure to blame
is tested, and checked for every report.

### Delayed repairs (rule 7)

These are proved:

- A repair is found to be delayed exactly when, at some moment, it was behind less urgent work.
- At the moment that's given, it really was behind the repair that's named.
- Delays are in order of closeness at those moments.

Only tests cover that this was its most urgent moment, its time behind, how many repairs passed it, which
of several less urgent repairs is named, and its episode's number.

### Guesses (rule 8)

This is proved for any log that's accepted, with or without `--forward-writes`:

- Every write whose order is a guess is found, and no other write is. Each is found once and in the
  order applied, with its block and the first record that it ties with.

That covers only the ties that this page calls a guess. Other ties can change the outcome, so a report
with no guesses may still depend on the order of the files.

### The copies shown for an episode (rule 9)

This is proved:

- If a disk fails and a later failure destroys it, the first such destruction is found.

Only tests cover that a stale copy's row shows that destruction, and when the copy was dropped or
corrupt. The same goes for which copies are called stale, destroyed or unreachable, and for the other
failures that are shown.

### How the rest is tested

- Most of what's only tested above is compared with an independent model, on generated logs.
- Generated input also tries the order of records, repeated columns, which malformed line is named, and
  the refusal of a return or a repair's end that contradicts the log.
- Examples cover the rest of reading and refusing input, most reasons that records didn't count,
  `--block` and the report's wording. One of them is the report at the top of this page.
- Time and memory are tested on a large month, on backlogs of repairs, and on disks that keep dropping
  out.
