# Reviews

## 2027-01-08, of 372a007

I found no wrong answer and no crash. There's one slowdown, and some gaps for the owner to decide.

### What I tried
- About 40,000 generated logs with every event, many ties and various targets, with and without
  `--forward-writes`, against a new model written for this review. They agreed on the verdict, the
  episodes with their times and order, the delays' figures, and which records didn't count.
- Odd times, line ends, quotes, control characters, options at their limits, a piped log, an empty
  one, the same one twice, and a full disk for the output.
- README.md's largest months, which took 4.5 and 12 seconds, and a block with a million forwarded
  writes and a thousand repairs, which took under a second.

### Bug: a disk that keeps dropping out is slow, even once it's empty
A million blocks are moved off a1. It then drops out every two minutes for four weeks:

    awk 'function at(s) {
      return sprintf("2026-12-%02dT%02d:%02d:%02dZ", 1 + s / 86400, s / 3600 % 24, s / 60 % 60, s % 60)
    }
    BEGIN {
      print "disk,rack\na1,A\na2,A\nb1,B\nc1,C\nz1,A" > "racks.csv"
      print "block,disk" > "placement.csv"
      print "time,event,repair,block,disk" > "moves.csv"
      print "time,event,disk" > "flaps.csv"
      for (b = 0; b < 1000000; b++) {
        s = int(b / 5)
        print b ",a1\n" b ",b1\n" b ",c1" > "placement.csv"
        print at(s) ",started,m" b "," b ",a2" > "moves.csv"
        print at(s + 1) ",finished,m" b ",,\n" at(s + 1) ",dropped,," b ",a1" > "moves.csv"
      }
      for (s = 3 * 86400; s < 31 * 86400; s += 120)
        print at(s) ",down,a1\n" at(s + 30) ",returned,a1" > "flaps.csv"
    }'
    lastcopy racks.csv placement.csv moves.csv flaps.csv

It should take about 2 seconds, since a1 holds nothing by then and no block falls short. It does take
that, and prints the same report, if z1 drops out instead. With a1 it took **95 seconds**. The input
is extreme, but the cost is in proportion: 3,000 dropouts took 15 seconds, and 200,000 blocks took 14.
Deleted blocks do it too: a million that each live for a minute on 12 disks took 1 second, and 44
once one of those disks dropped out 20,000 times.

### For the owner to decide
Each of these follows README.md or NOTES.md, but could mislead. I ran them all. Block x starts on a1
and b1, each letter is a rack, and r is a repair of x from a1 to c1.

The verdict depends on the order of the files, and no guess is flagged:
1. With `--forward-writes`: r starts, x is written just as c1 goes down, c1 returns, r finishes, and
   a1 and b1 are destroyed. It's "DATA WAS DESTROYED" with the disk log first, and "No data was
   destroyed" with the write log first. That's question 3 in NOTES.md. I'd flag it as a guess.
2. a1 is destroyed just as r finishes, and b1 is destroyed later. It's destroyed with the disk log
   first, as README.md advises, and not with the repair log first.
3. A block is created on `a1;b1` just as b1 goes down. a1 is destroyed, and b1 returns. It's
   destroyed with the disk log first, and only unreachable with the other first.

It says "No data was destroyed", and gives no warning, when there may have been a loss:

4. r starts, c1's copy is called `corrupt`, r finishes, and a1 and b1 are destroyed. c1 counts as good.
5. r finishes, a1's copy is called `corrupt` a minute later, and b1 is destroyed. c1 counts as good,
   though it was most likely copied from bad data.
6. r names a1 only on its `finished` record. a1 is destroyed while r runs, and b1 afterward. r counts,
   though the log says that it read a destroyed disk.
7. r starts, a1 goes down a minute later and never returns, r finishes an hour on, and b1 and a1 are
   destroyed. r counts. With `--forward-writes`, it does even if a1 missed a write (question 2).
8. A write log is cut short at the end of a line. a1 goes down, a write that was cut off misses it, b1
   is destroyed, and a1 returns. x is then only unreachable. The report gives one span for all the
   logs, so nothing shows that one of them stopped early.

It says "DATA WAS DESTROYED" when nothing may have been lost:

9. With `--forward-writes`: r starts, a1 is down for a write and returns, b1 is destroyed, and r
   finishes. c1 has a1's data and that write, yet x is destroyed, and its later writes don't count.
   This is much like the false alarm that the option was added to stop.
10. Both copies are `dropped`, and x is `deleted` in the same second but by a later file. A cluster
    that logs a deletion that way would have every deleted block called destroyed.

And one is milder:

11. With `--forward-writes`, c1 is down for one write while r runs (question 1). The reason given is
    "the block was written while the repair ran", with no word of the outage, so it reads as though
    the option had been ignored.

## 2027-01-09, of a3b0264

I found no wrong report and no crash. There are three bugs: a small log that needs gigabytes, a second
slowdown, and a refusal that blames the wrong file. The code hasn't changed since the last review.

### What I tried
- 32,000 generated logs, unsorted and in mixed time zones, against a new model of the printed text.
  They agreed on the outcome's lists, each copy's row, the other failures, delays and their episodes,
  guesses, the reasons that records didn't count, cuts by `--top`, and `--block`. I didn't compare the
  order of usable copies, or which of several less urgent repairs is named.
- 24,000 logs, layouts and placements with lines lost, repeated, changed or cut short. Each gave a
  report, or a refusal with a file and line.
- Byte-order marks, line breaks in names, a link, a folder, its own output as a log, and 10,000 logs.
- A million corrupt copies, a chain of a million outages, a block on 10,000 disks, blocks with 20
  copies, and `--top 1000000`. None took over 6 seconds.

### Bugs
In the first two, a1 holds 100 blocks and drops out `n` times. Save this as make.awk:

    function at(s) {
      return sprintf("2026-12-%02dT%02d:%02d:%02dZ", 1 + s / 86400, s / 3600 % 24, s / 60 % 60, s % 60)
    }
    BEGIN {
      print "disk,rack\na1,A\nb1,B\nc1,C" > "racks.csv"
      print "block,disk" > "placement.csv"
      print "time,event,disk" > "disks.csv"
      print "time,event,repair,block" > "queue.csv"
      print "time,event,repair,block,disk" > "resync.csv"
      for (b = 0; b < blocks; b++) print b ",a1\n" b ",b1\n" b ",c1" > "placement.csv"
      for (s = 0; s < n * 120; s += 120) {
        print at(s) ",down,a1\n" at(s + 30) ",returned,a1" > "disks.csv"
        for (b = 0; b < blocks; b++) {
          print at(s + 1) ",queued,r" s "-" b "," b > "queue.csv"
          print at(s + 1) ",write,," b ",\n" at(s + 31) ",started,r" b "," b ",a1" > "resync.csv"
          print at(s + 40) ",finished,r" b ",," > "resync.csv"
        }
      }
    }

**1. A 6 MB log needs 10 GB, if repairs pile up in the queue.** Each dropout queues a repair for each
block, and none is started or canceled, as when the queue is stuck or drops needless work silently.

    awk -v blocks=100 -v n=1500 -f make.awk
    lastcopy racks.csv placement.csv disks.csv queue.csv

That's 153,000 records and 150,000 shortages, so by README.md it should take under a second and about
100 MB. It does, and finds the same "0 of 150,000 queued repairs", if each repair is canceled as a1
returns. As it is, it took **about 25 seconds and 10.4 GB**, and as much if all are canceled at the
end. The cost grows with the square: 1.2 GB for 500 dropouts, and 4.6 GB for 1,000. README.md's 3,000
would need about 40 GB, which I didn't run.

**2. A disk that keeps dropping out is slow, if its blocks are repaired back onto it.** Each block is
written during each dropout, and brought up to date after it. Unlike in the last review's bug, no block
is moved or deleted.

    awk -v blocks=100 -v n=20000 -f make.awk
    lastcopy racks.csv placement.csv disks.csv resync.csv

It took **69 seconds**, and 101 for a like month in one log. It should take about 10, as it does
with `blocks=2000` and `n=1000`, which has as many writes, repairs and shortages. The input is extreme:
5,000 dropouts took 5 seconds.

**3. A refusal blames a good line in a good file.** This is minor. With any layout that has a1 and b1,
name writes.csv and then blocks.csv, whose line 2 lacks its last comma:

    time,event,block                  time,event,block,disk
    2026-12-02T00:00:00Z,write,n      2026-12-01T00:00:00Z,deleted,x
                                      2026-12-01T01:00:00Z,created,n,a1;b1

README.md says that it names the file and line that's malformed, which is blocks.csv:2. It said
"writes.csv:2: block n isn't in the placement". But n is created a day before that write, and with the
comma added the same command gives a report. A misspelled `time` in blocks.csv's header does it too.

### For the owner to decide
These follow README.md or NOTES.md, but could mislead. I ran them all, and number them on from the
last review's. Unless it says otherwise, x starts on a1 and b1.

A near miss or a delay is hidden, or made up:

12. The placement is taken while block m is being moved, so it lists four copies, and one is dropped a
    minute later. m is then short all month, and joins every failure of its disks into one episode. Two
    blocks that fell to their last copies 20 days apart became one episode, which shows only the first.
    `--copies 3` avoids that, if every block should have three.
13. A block with three copies loses one, and its repair waits a day behind the move of a healthy block
    that's meant to have two. That's "0 of 1 queued repair", since both have two copies in two racks.
14. A repair's target is destroyed on the 1st, and its end is never logged. On the 20th another repair
    is said to be "behind" it. Nothing in the report says that the first never ended, or was spoiled.

The verdict may be wrong, with no warning:

15. The disk log has whole seconds, and the write log has fractions. a1 goes down at 01:00:00.9, which
    is logged as 01:00:00, and x is written at 01:00:00.4. b1 is destroyed, and a1 returns. It says
    "DATA WAS DESTROYED", though a1 had the write, and flags no guess. I'd flag this one.
16. A log's `source` column is called `source_disk`, so it's ignored. A repair from a1 finishes after a1
    is destroyed, and then b1 is destroyed. It says "No data was destroyed".
17. A log is cut inside its last cell, so `destroyed,a12` becomes `destroyed,a1`. A block that lost its
    last copy with a12 isn't called destroyed. Nothing says that the file had no final line break.
18. An unused `note` column has a lone `"`, as a ditto mark, on the two lines that destroy a1 and b1.
    That's one quoted cell in CSV, so the second record vanishes, and no data is said to be destroyed.
19. The placement is left off the command line, and the first log is of `corrupt` records. It has `block`
    and `disk`, so it's taken as the placement. With a1 and b1 destroyed, "No block fell short".

And two are milder:

20. "Left with one surviving copy" reads as the state at the end, but lists any block that ever had just
    one. README.md's example says it of billing, which was fully repaired three weeks earlier.
21. `--block` doesn't show a repair that didn't count. So for a block that's called destroyed because
    its repair was spoiled, the timeline gives no hint that there was one.
