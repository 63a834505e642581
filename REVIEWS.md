# Reviews

## 2027-01-08, of 372a007

I found no wrong answer and no crash. There's one slowdown, and some gaps for the owner to decide.

### What I tried
- About 40,000 generated logs with every event, many ties and various targets, with and without
  `--forward-writes`, against a new model written for this review. They agreed on the verdict, the
  episodes with their times and order, the delays' figures, and which records didn't count.
- Odd times, line ends, quotes, control characters, options at their limits, a piped log, an empty
  one, the same one twice, and a full disk for the output.
- README.md's largest months, which took 4.5 and 12 seconds, and a block with a million forwarded
  writes and a thousand repairs, which took under a second.

### Bug: a disk that keeps dropping out is slow, even once it's empty
A million blocks are moved off a1. It then drops out every two minutes for four weeks:

    awk 'function at(s) {
      return sprintf("2026-12-%02dT%02d:%02d:%02dZ", 1 + s / 86400, s / 3600 % 24, s / 60 % 60, s % 60)
    }
    BEGIN {
      print "disk,rack\na1,A\na2,A\nb1,B\nc1,C\nz1,A" > "racks.csv"
      print "block,disk" > "placement.csv"
      print "time,event,repair,block,disk" > "moves.csv"
      print "time,event,disk" > "flaps.csv"
      for (b = 0; b < 1000000; b++) {
        s = int(b / 5)
        print b ",a1\n" b ",b1\n" b ",c1" > "placement.csv"
        print at(s) ",started,m" b "," b ",a2" > "moves.csv"
        print at(s + 1) ",finished,m" b ",,\n" at(s + 1) ",dropped,," b ",a1" > "moves.csv"
      }
      for (s = 3 * 86400; s < 31 * 86400; s += 120)
        print at(s) ",down,a1\n" at(s + 30) ",returned,a1" > "flaps.csv"
    }'
    lastcopy racks.csv placement.csv moves.csv flaps.csv

It should take about 2 seconds, since a1 holds nothing by then and no block falls short. It does take
that, and prints the same report, if z1 drops out instead. With a1 it took **95 seconds**. The input
is extreme, but the cost is in proportion: 3,000 dropouts took 15 seconds, and 200,000 blocks took 14.
Deleted blocks do it too: a million that each live for a minute on 12 disks took 1 second, and 44
once one of those disks dropped out 20,000 times.

### For the owner to decide
Each of these follows README.md or NOTES.md, but could mislead. I ran them all. Block x starts on a1
and b1, each letter is a rack, and r is a repair of x from a1 to c1.

The verdict depends on the order of the files, and no guess is flagged:
1. With `--forward-writes`: r starts, x is written just as c1 goes down, c1 returns, r finishes, and
   a1 and b1 are destroyed. It's "DATA WAS DESTROYED" with the disk log first, and "No data was
   destroyed" with the write log first. That's question 3 in NOTES.md. I'd flag it as a guess.
2. a1 is destroyed just as r finishes, and b1 is destroyed later. It's destroyed with the disk log
   first, as README.md advises, and not with the repair log first.
3. A block is created on `a1;b1` just as b1 goes down. a1 is destroyed, and b1 returns. It's
   destroyed with the disk log first, and only unreachable with the other first.

It says "No data was destroyed", and gives no warning, when there may have been a loss:

4. r starts, c1's copy is called `corrupt`, r finishes, and a1 and b1 are destroyed. c1 counts as good.
5. r finishes, a1's copy is called `corrupt` a minute later, and b1 is destroyed. c1 counts as good,
   though it was most likely copied from bad data.
6. r names a1 only on its `finished` record. a1 is destroyed while r runs, and b1 afterward. r counts,
   though the log says that it read a destroyed disk.
7. r starts, a1 goes down a minute later and never returns, r finishes an hour on, and b1 and a1 are
   destroyed. r counts. With `--forward-writes`, it does even if a1 missed a write (question 2).
8. A write log is cut short at the end of a line. a1 goes down, a write that was cut off misses it, b1
   is destroyed, and a1 returns. x is then only unreachable. The report gives one span for all the
   logs, so nothing shows that one of them stopped early.

It says "DATA WAS DESTROYED" when nothing may have been lost:

9. With `--forward-writes`: r starts, a1 is down for a write and returns, b1 is destroyed, and r
   finishes. c1 has a1's data and that write, yet x is destroyed, and its later writes don't count.
   This is much like the false alarm that the option was added to stop.
10. Both copies are `dropped`, and x is `deleted` in the same second but by a later file. A cluster
    that logs a deletion that way would have every deleted block called destroyed.

And one is milder:

11. With `--forward-writes`, c1 is down for one write while r runs (question 1). The reason given is
    "the block was written while the repair ran", with no word of the outage, so it reads as though
    the option had been ignored.
