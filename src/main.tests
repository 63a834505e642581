// These tests run the real main on a simulated machine. They're grouped by what they're about.
//
// A test names the lines of the report that it's about. Many then compare the whole report with a
// file in golden/, so that nothing else can change unnoticed.
import tasks
import server/scenarios { CommandResult, run_command, start_command }
import ./helpers { Replayed, layout, log_of, named_log, placement_of, replay_sheets }
import ./model

// Plays the scene on a machine that has racks.csv, placement.csv and these logs.
fn on_machine(blocks: [Text], logs: [Sheet], scene: fn()) {
  placement = placement_of(blocks)
  var files: List<(Str, [u8])> = [("racks.csv", layout.bytes), ("placement.csv", placement.bytes)]
  for log in logs { files.push((log.name, log.contents.bytes)) }
  scenarios.run(main, autostart: false, files: files, scene)
}

// Runs the command on those files, with the logs in this order.
fn run_on(blocks: [Text], logs: [Sheet], options: Str = "") -> CommandResult {
  var outcome = CommandResult {}
  on_machine(blocks, logs, () => {
    names = logs.map(log => log.name).join(" ")
    outcome = run_command("racks.csv placement.csv {names} {options}")
  })

  outcome
}

fn report_on(blocks: [Text], logs: [Sheet], options: Str = "") -> Text {
  outcome = run_on(blocks, logs, options)
  expect outcome.exit_code == 0 and outcome.stderr == ""
  outcome.stdout
}

const golden_files: [(Str, [u8])] = embed "golden/"

fn golden(name: Str) -> Text {
  file = golden_files.first_where(each => each.0 == "{name}.txt") else panic("no such golden file")
  file.1.utf8_lossy()
}

// ---- The outcome and the episodes ----

test "a month with no failures" with scenarios {
  expect report_on(["x a1 b1", "y a1 a2"], [log_of([])]) == """
    2 blocks on 6 disks in 3 racks.
    The logs have no records.
    Below target from the start: 1 block (y)

    Outcome
    -------
    No data was destroyed.
    No block fell short of copies or racks.

    """
}

test "unreachable data is told apart from destroyed data" with scenarios {
  log = log_of([
    "1 down disk=a1",
    "2 destroyed disk=b1",
    "3 down disk=c1",
    "4 destroyed disk=c1",
    "5 returned disk=c1",
    "6 returned disk=a1",
  ])
  report = report_on(["x a1 b1", "y c1"], [log])
  expect report.contains("  destroyed    1 block (y)\n  unreachable  1 block (x)\n")
  expect report == golden("destroyed_and_unreachable")
}

test "two copies in one rack rank closer to loss than two in different racks" with scenarios {
  log = log_of([
    "1h00 down disk=b1",
    "1h45 returned disk=b1",
    "3h00 down disk=c1",
    "3h10 returned disk=c1",
  ])
  report = report_on(["x a1 a2 b1", "y a1 b2 c1"], [log])
  expect report.contains("#1 ONE RACK: block x")
  expect report.contains("#2 DEGRADED: block y")
  expect report == golden("one_rack_and_degraded")
}

test "the outcome warns of data that never came back, and of discounted records" with scenarios {
  report = report_on(["x a1"], [log_of(["1 down disk=a1", "2 write block=x"])])
  expect report.contains("No data was destroyed.")
  expect report.contains("STILL UNREACHABLE when the logs end: 1 block (x)\n1 record didn't count.")
}

test "a block that starts on its last copy isn't passed over" with scenarios {
  log = log_of([
    "1 queued repair=r block=x",
    "1 started repair=s block=y disk=a1",
    "5 started repair=r block=x disk=b1",
    "6 finished repair=r",
    "9 destroyed disk=b1",
  ])
  report = report_on(["x a1", "y a2 b2 c2", "z c1"], [log])
  expect report.contains("#1 LAST COPY: block x at 1970-01-01 00:09:00")
  expect report.contains("Below target from the start: 2 blocks (x, z)")
  expect report.contains("Left with one surviving copy, reachable or not: 2 blocks (x, z)")
  expect report.contains("1 of 1 queued repair.")
}

test "options set the target, and the length of lists" with scenarios {
  blocks: List<Text> = ["x a1 b1 b2", "y a1 b1 c1", "z a2 b1 c1"]
  log = log_of(["1 down disk=a1", "2 down disk=a2"])
  expect report_on(blocks, [log], "--copies 2").contains("Fell short: 1 block (x)")
  expect report_on(blocks, [log], "--copies 2 --racks 1").contains("No block fell short")

  shortened = report_on(blocks, [log], "--top 1")
  expect shortened.contains("Fell short: 2 blocks (x and 1 more)")
  expect shortened.ends_with("\n... and 1 more\n")
}

test "a lower target leaves out the outages that a block can spare" with scenarios {
  log = log_of([
    "1h00 down disk=b1",
    "1h45 returned disk=b1",
    "3h00 down disk=c1",
    "3h05 down disk=b2",
    "3h10 returned disk=c1",
    "3h30 returned disk=b2",
  ])
  report = report_on(["x a1 a2 b1", "y a1 b2 c1"], [log], "--copies 2 --racks 1")
  expect report.contains("From 1970-01-01 03:05:00 to 1970-01-01 03:10:00 (5m)")
  expect not report.contains("block x")
  expect report == golden("lower_target")
}

test "a name can't control the terminal" with scenarios {
  report = report_on(["x\u{1b}[2J a1"], [log_of(["1 down disk=a1"])])
  expect report.contains("block x\u{fffd}[2J") and not report.contains("\u{1b}")
}

test "the outcome agrees with the model" (seed: u64, length: u8) with scenarios {
  story = model.make_story(seed, length / 2)
  was_destroyed = model.all_blocks.any(block => story.was_destroyed(block))
  options = if story.forwards_writes { "--forward-writes" } else { "" }
  log = log_of(story.lines)
  report = report_on(story.blocks, [log], options)
  expect report.contains("DATA WAS DESTROYED.") == was_destroyed
  expect report.contains("#1 DESTROYED") == was_destroyed
}

const example: [(Str, [u8])] = embed "../example/"
const readme: [u8] = embed "../README.md"

test "the README's example prints what the README shows" with scenarios {
  scenarios.run(main, autostart: false, files: example, () => {
    arguments = "racks.csv placement.csv disks.csv writes.csv repairs.csv --top 1"
    lines = run_command(arguments).stdout.lines().map(line => copy line)
    shown = lines.map(line => if line.is_empty() { line } else { "    {line}" }).join("\n")
    expect readme.contains("lastcopy {arguments}\n") and readme.contains(":\n\n{shown}\n\n")
  })
}

test "the example's episodes and delays are ranked" with scenarios {
  scenarios.run(main, autostart: false, files: example, () => {
    output = run_command("racks.csv placement.csv disks.csv writes.csv repairs.csv").stdout
    expect output.lines().filter(line => line.contains("#")) == [
      "#1 LAST COPY: block billing at 2026-12-09 02:25:00, for 2h 5m",
      "#2 ONE RACK: block backups at 2026-12-21 09:00:00, for 45m",
      "#3 DEGRADED: block photos at 2026-12-03 14:00:00, for 12m",
      "r3 for block billing, in episode #1",
      "r4 for block billing, in episode #1",
    ]
  })
}

// ---- Stale copies ----

test "a stale copy that was later destroyed says so" with scenarios {
  log = log_of([
    "1h00 down disk=a1",
    "1h10 write block=x",
    "1h20 returned disk=a1",
    "1h30 destroyed disk=a1",
    "3h00 destroyed disk=b1",
  ])
  report = report_on(["x a1 b1"], [log])
  expect report.contains("back 1970-01-01 01:20:00, destroyed 1970-01-01 01:30:00\n")
  expect report == golden("stale_then_destroyed")
}

test "a stale copy shows only its first destruction, however late that is" with scenarios {
  log = log_of([
    "1h00 down disk=a1",
    "1h01 down disk=a2",
    "1h02 down disk=b1",
    "1h10 write block=x",
    "1h20 returned disk=a1",
    "1h21 destroyed disk=a2",
    "1h22 returned disk=b1",
    "2h00 down disk=a1",
    "2h30 destroyed disk=a1",
    "3h00 returned disk=a1",
    "3h00 returned disk=a2",
    "4h00 destroyed disk=a1",
    "4h00 destroyed disk=a2",
  ])
  report = report_on(["x a1 a2 b1 c1"], [log])
  expect report.contains("back 1970-01-01 01:20:00, destroyed 1970-01-01 02:30:00\n")
  expect report.contains("destroyed 1970-01-01 01:21:00, replaced 1970-01-01 03:00:00\n")
  expect report == golden("stale_destroyed_twice")
}

test "a stale row ends with the first loss of that copy since it went stale" with scenarios {
  log = log_of([
    "1 dropped block=x disk=a1",
    "1 started repair=r block=x disk=a1",
    "1 finished repair=r",
    "1 down disk=a1",
    "1 write block=x",
    "2 returned disk=a1",
    "3 dropped block=y disk=a1",
    "4 corrupt block=x disk=a1",
    "5 dropped block=x disk=a1",
    "6 destroyed disk=a1",
  ])
  times = "down 1970-01-01 00:01:00, back 1970-01-01 00:02:00, destroyed 1970-01-01 00:06:00"
  expect report_on(["x a1 b1", "y a1 b1"], [log])
    .contains("a1 (rack a)  stale   {times}, corrupt 1970-01-01 00:04:00\n")
}

test "a drop after its block's deletion ends a stale row, and makes a write a guess"
    with scenarios {
  log = log_of([
    "1h00 down disk=a1",
    "1h10 write block=x",
    "1h20 returned disk=a1",
    "2h00 deleted block=x",
    "3h00 dropped block=x disk=a1",
  ])
  writes = named_log("writes.csv", ["3h00 write block=x"])
  report = report_on(["x a1 b1"], [log, writes])
  expect report.contains("back 1970-01-01 01:20:00, dropped 1970-01-01 03:00:00\n")
  expect report.contains("writes.csv:2  block x  taken after log.csv:6")
  expect report == golden("dropped_after_deletion")
}

// ---- Blocks that are created, moved or deleted ----

test "a created block is held to the copies that it got, until it's deleted" with scenarios {
  log = log_of([
    "1h00 down disk=c1",
    "1h10 created block=z disk=a2;b2;c1",
    "1h15 created block=y disk=a2;c1",
    "1h20 returned disk=c1",
    "2h00 down disk=a2",
    "2h10 deleted block=y",
    "2h20 write block=y",
    "2h30 deleted block=y",
    "3h00 deleted block=z",
    "4h00 destroyed disk=b2",
  ])
  report = report_on(["x a1 b1"], [log])
  expect report.contains("Below target from the start: 1 block (y)")
  expect report.contains("From 1970-01-01 02:00:00 to 1970-01-01 03:00:00 (1h)")
  expect report == golden("created_short")
}

test "a move makes no episode, and its old disk no longer matters" with scenarios {
  log = log_of([
    "1h00 started repair=m1 block=x disk=c1 source=a1",
    "1h10 finished repair=m1",
    "1h10 dropped block=x disk=a1",
    "2h00 destroyed disk=a1",
    "2h30 dropped block=x disk=a2",
    "3h00 down disk=b1",
    "3h20 returned disk=b1",
  ])
  report = report_on(["x a1 b1"], [log])
  expect report.contains("#1 LAST COPY: block x at 1970-01-01 03:00:00")
  expect not report.contains("#2")
  expect not report.contains("a1")
  expect report == golden("moved")
}

test "a block that was destroyed a copy at a time is reported, though it's then deleted"
    with scenarios {
  log = log_of([
    "1h00 down disk=c1",
    "1h05 write block=x",
    "1h10 returned disk=c1",
    "1h15 dropped block=x disk=c1",
    "2h00 down disk=b1",
    "2h05 started repair=r1 block=x disk=a2 source=a1",
    "2h10 corrupt block=x disk=a1",
    "2h20 finished repair=r1",
    "2h30 dropped block=x disk=b1",
    "2h40 returned disk=b1",
    "5h00 deleted block=x",
  ])
  report = report_on(["x a1 b1 c1", "y a1 b2"], [log])
  expect report.contains("Deleted: 1 block (x)")
  expect report.contains("#1 DESTROYED: block x at 1970-01-01 02:30:00")
  expect report == golden("destroyed_then_deleted")
}

test "a deleted block isn't still unreachable, and its timeline ends" with scenarios {
  log = log_of(["1 down disk=a1", "2 deleted block=x", "3 destroyed disk=a1"])
  report = report_on(["x a1"], [log])
  expect report.contains("No data was destroyed.") and not report.contains("STILL UNREACHABLE")
  expect report_on(["x a1"], [log], "--block x") == """
    Copies of block x, with times in UTC:
      start                on a1                 1 usable
      1970-01-01 00:01:00  a1 goes down          0 usable, 1 unreachable
      1970-01-01 00:02:00  the block is deleted

    """
}

test "created and deleted blocks are cut by --top" with scenarios {
  log = log_of([
    "1 created block=z disk=a1;b1",
    "2 created block=y disk=a1;b1",
    "3 deleted block=y",
    "4 deleted block=x",
  ])
  expect report_on(["x a1 b1"], [log], "--top 1")
    .contains("UTC.\nCreated: 2 blocks (z and 1 more)\nDeleted: 2 blocks (x and 1 more)\n\n")
}

// ---- Spoiled repairs and forwarded writes ----

test "a repair doesn't count if its target was down at its start, or it had no source"
    with scenarios {
  log = log_of([
    "1h00 destroyed disk=a1",
    "1h05 down disk=c1",
    "1h10 started repair=r1 block=x disk=c1 source=b1",
    "1h15 returned disk=c1",
    "1h20 finished repair=r1",
    "2h00 down disk=b1",
    "2h10 started repair=r2 block=x disk=a2",
    "2h20 finished repair=r2",
  ])
  report = report_on(["x a1 b1"], [log])
  expect report.contains("log.csv:6  block x  the repair's target was out of service")
  expect report.contains("log.csv:9  block x  the repair had no usable source")
  expect report == golden("no_source_or_target")
}

test "a write spoils a repair, unless it's forwarded" with scenarios {
  log = log_of([
    "1h00 destroyed disk=a1",
    "1h10 started repair=r1 block=x disk=c1 source=b1",
    "1h20 write block=x",
    "1h30 finished repair=r1",
    "3h00 destroyed disk=b1",
    "4h00 write block=x",
  ])
  spoiled = report_on(["x a1 b1"], [log])
  expect spoiled.contains("log.csv:5  block x  the block was written while the repair ran")
  expect spoiled == golden("write_not_forwarded")

  forwarded = report_on(["x a1 b1"], [log], "--forward-writes")
  expect not forwarded.contains("didn't count")
  expect forwarded == golden("write_forwarded")
}

test "a forwarded write that a target misses spoils no later repair onto it" with scenarios {
  log = log_of([
    "1h00 destroyed disk=a1",
    "1h10 started repair=r1 block=x disk=c1 source=b1",
    "1h15 down disk=c1",
    "1h16 write block=x",
    "1h20 returned disk=c1",
    "1h25 started repair=r2 block=x disk=c1 source=b1",
    "1h30 write block=x",
    "1h40 finished repair=r1",
    "1h45 write block=x",
    "1h50 finished repair=r2",
  ])
  report = report_on(["x a1 b1"], [log], "--forward-writes")
  expect report.contains("1 record didn't count.")
  expect report.contains("log.csv:9  block x  the block was written while the repair ran")
  expect report == golden("forwarded_write_missed")
}

test "forwarding saves no repair that's canceled, or loses its source or target" with scenarios {
  log = log_of([
    "1h00 started repair=r1 block=x disk=c1 source=a1",
    "1h00 started repair=r2 block=x disk=a2 source=b1",
    "1h00 started repair=r3 block=x disk=b2 source=b1",
    "1h10 write block=x",
    "1h20 destroyed disk=a1",
    "1h25 destroyed disk=a2",
    "1h30 finished repair=r1",
    "1h40 finished repair=r2",
    "1h50 canceled repair=r3",
  ])
  report = report_on(["x a1 b1"], [log], "--forward-writes")
  expect report.contains("log.csv:8  block x  the repair's source was destroyed")
  expect report.contains("log.csv:9  block x  the repair's target was destroyed")
  expect report == golden("forwarded_but_spoiled")
}

test "a write that finds no usable copy fails, even if a repair could take it" with scenarios {
  log = log_of([
    "1h00 destroyed disk=a1",
    "1h10 started repair=r1 block=x disk=c1 source=b1",
    "1h20 down disk=b1",
    "1h25 write block=x",
    "1h30 returned disk=b1",
    "1h35 write block=x",
    "1h40 finished repair=r1",
  ])
  report = report_on(["x a1 b1"], [log], "--forward-writes")
  expect report.contains("log.csv:5  block x  no copy was reachable to store the write")
  expect report == golden("forwarded_write_failed")
}

// ---- Delayed repairs ----

test "a delayed repair is shown with its episode, and the work that it waited for" with scenarios {
  log = log_of([
    "0 down disk=a1",
    "1 returned disk=a1",
    "2 destroyed disk=a1",
    "3 queued repair=r1 block=y",
    "3 queued repair=r2 block=x",
    "5 started repair=r1 block=y disk=a2",
    "7 write block=y",
    "9 finished repair=r1",
  ])
  expect report_on(["x a1 b1", "y a1 b1 c1"], [log]).cut_text("\nRepairs that").1 == """
     queued behind less urgent work
    -------------------------------------------
    1 of 2 queued repairs.

    r2 for block x, in episode #1
       Queued 1970-01-01 00:03:00, and was still waiting after 6m
       Behind less urgent work for 4m; 1 less urgent repair started ahead of it
       At its most urgent, 1970-01-01 00:05:00:
         waiting  r2 for block x  1 usable
         running  r1 for block y  2 usable in 2 racks

    Finished repairs and writes that didn't count
    ---------------------------------------------
    log.csv:9  block y  the block was written while the repair ran

    """
}

test "a delayed repair's wait ends when it starts or is canceled" with scenarios {
  (ending, outcome) =
    each(("started repair=r block=x disk=c1", "started"), ("canceled repair=r", "was canceled"))
  log = log_of([
    "1 destroyed disk=a1",
    "2 queued repair=r block=x",
    "3 started repair=s block=y disk=a2",
    "6 {ending}",
    "9 finished repair=s",
  ])
  expect report_on(["x a1 b1", "y a1 b1 c1"], [log])
    .contains("Queued 1970-01-01 00:02:00, and {outcome} after 4m\n")
}

test "a repair's delay adds up over the shortages that it waits through" with scenarios {
  log = log_of([
    "50 started repair=m1 block=y disk=b1 source=a2",
    "1h00 down disk=a1",
    "1h01 queued repair=r1 block=x",
    "1h10 returned disk=a1",
    "1h20 canceled repair=m1",
    "2h00 down disk=a1",
    "2h01 queued repair=r2 block=x",
    "2h05 started repair=m2 block=y disk=b1 source=a2",
    "2h08 started repair=m3 block=y disk=b1 source=b2",
    "2h10 canceled repair=m2",
    "2h12 canceled repair=r1",
    "2h20 returned disk=a1",
    "2h30 canceled repair=m3",
  ])
  report = report_on(["x a1 b1", "y a2 b2 c1"], [log])
  expect report.contains("r1 for block x, in episode #2")
  expect report.contains("Behind less urgent work for 16m; 2 less urgent repairs started")
  expect report == golden("delayed_twice")
}

test "a repair that waits for a deleted block's repair is delayed" with scenarios {
  log = log_of([
    "1h00 destroyed disk=a1",
    "1h05 started repair=r1 block=x disk=a2 source=b1",
    "1h06 queued repair=r2 block=y",
    "1h07 queued repair=r3 block=z",
    "1h10 deleted block=z",
    "1h20 deleted block=x",
    "1h50 finished repair=r1",
    "1h50 started repair=r2 block=y disk=a2 source=b2",
    "2h00 finished repair=r2",
  ])
  report = report_on(["x a1 b1", "y a1 b2", "z a1 b1"], [log])
  expect report.contains("running  r1 for block x  deleted")
  expect report == golden("delayed_by_deleted")
}

// ---- Writes whose order is a guess ----

test "a write in the second of a return is flagged, whichever log is named first" with scenarios {
  disks =
    named_log("disks.csv", ["1h00 down disk=a1", "2h00 returned disk=a1", "3h00 destroyed disk=b1"])
  writes = named_log("writes.csv", ["2h00 write block=x"])
  after = report_on(["x a1 b1"], [disks, writes])
  expect after.contains("No data was destroyed.")
  expect after.contains("writes.csv:2  block x  taken after disks.csv:3")
  expect after == golden("guess_after_return")

  before = report_on(["x a1 b1"], [writes, disks])
  expect before.contains("DATA WAS DESTROYED.")
  expect before.contains("writes.csv:2  block x  taken before disks.csv:3")
  expect before == golden("guess_before_return")
}

test "guesses are cut by --top, and come just before the records that didn't count" with scenarios {
  repairs = named_log("repairs.csv", [
    "2h00 started repair=r1 block=x disk=c1 source=b1",
    "2h10 finished repair=r1",
    "3h00 started repair=r2 block=y disk=b2 source=c1",
    "3h10 finished repair=r2",
  ])
  writes = named_log("writes.csv", ["2h00 write block=x", "3h10 write block=y"])
  disks =
    named_log("disks.csv", ["1h00 destroyed disk=a1", "2h00 down disk=b1", "2h01 returned disk=b1"])
  report = report_on(["x a1 b1", "y a1 c1"], [repairs, writes, disks], "--top 1")
  expect report.contains("taken after repairs.csv:2\n... and 1 more\n\nFinished repairs and writes")
  expect report == golden("guesses_cut")
}

test "a write doesn't tie with its own log, a stale or unrelated disk, or a queued repair"
    with scenarios {
  disks = named_log("disks.csv", [
    "1h00 down disk=a1",
    "1h00 write block=x",
    "2h00 returned disk=a1",
    "3h00 down disk=c1",
    "4h00 down disk=b1",
    "5h00 returned disk=b1",
  ])
  other =
    named_log("other.csv", ["2h00 write block=x", "3h00 write block=x", "5h00:00.5 write block=x"])
  repairs = named_log("repairs.csv", ["3h00 queued repair=r1 block=x", "6h00 canceled repair=r1"])
  report = report_on(["x a1 b1"], [disks, other, repairs])

  // Of the four writes, only the last is in the second of a record that bears on it.
  expect report.contains("The order of 1 write is a guess")
  expect report.contains("other.csv:4  block x  taken after disks.csv:7")
  expect report == golden("near_ties")
}

test "a write ties with a corrupt copy but not a deletion, and a drop spares its target"
    with scenarios {
  writes =
    named_log("writes.csv", ["1h00 write block=y", "1h30 write block=x", "4h00 write block=x"])
  copies = named_log("copies.csv", [
    "1h00 corrupt block=y disk=b1",
    "1h00 started repair=r1 block=y disk=b1 source=a1",
    "1h30 corrupt block=x disk=b1",
    "1h40 dropped block=y disk=b1",
    "2h00 finished repair=r1",
    "2h30 down disk=a1",
    "2h35 returned disk=a1",
    "4h00 deleted block=x",
  ])
  report = report_on(["x a1 b1", "y a1 b1"], [writes, copies])
  expect report.contains("The order of 2 writes is a guess")
  expect report.contains("writes.csv:3  block x  taken before copies.csv:4")

  // The repair onto b1 counts, though b1's copy was dropped while it ran.
  expect not report.contains("didn't count")
  expect report == golden("guess_at_corruption")
}

test "a write with a fraction ties with an outage that's logged in whole seconds" with scenarios {
  disks =
    named_log("disks.csv", ["1h00 down disk=a1", "2h00 destroyed disk=b1", "3h00 returned disk=a1"])
  writes = named_log("writes.csv", ["1h00:00.4 write block=x"])
  report = report_on(["x a1 b1"], [disks, writes])
  expect report.contains("writes.csv:2  block x  taken after disks.csv:2")
  expect report == golden("guess_with_fraction")
}

test "a write ties within its printed second, and never with the next" with scenarios {
  disks = named_log("disks.csv", [
    "1h00:00.75 down disk=b1",
    "1h30:00.75 returned disk=b1",
    "3h00 down disk=a1",
    "3h10 returned disk=a1",
  ])
  writes = named_log("writes.csv", [
    "59:59.9 write block=x",
    "1h00:00.25 write block=x",
    "2h00:00.5 write block=x",
    "2h59:59.999 write block=x",
  ])
  repairs = named_log("repairs.csv", [
    "2h00 started repair=r1 block=x disk=c1 source=a1",
    "2h10 finished repair=r1",
  ])
  report = report_on(["x a1 b1"], [disks, writes, repairs])
  expect report.contains("The order of 2 writes is a guess")
  expect report.contains("writes.csv:3  block x  taken before disks.csv:2")
  expect report.contains("writes.csv:4  block x  taken after repairs.csv:2")
  expect report == golden("guesses_within_a_second")
}

test "a forwarded write that ties with a repair's start is a guess" with scenarios {
  disks = named_log("disks.csv", ["1h00 destroyed disk=a1"])
  repairs = named_log("repairs.csv", [
    "1h10 started repair=r1 block=x disk=c1 source=b1",
    "1h30 finished repair=r1",
  ])
  writes = named_log("writes.csv", ["1h10 write block=x"])
  report = report_on(["x a1 b1"], [disks, repairs, writes], "--forward-writes")
  expect report.contains("writes.csv:2  block x  taken after repairs.csv:2")
  expect report == golden("guess_at_repair_start")
}

// Block x is written just as c1 goes down, while it's being copied there.
fn report_on_target_tie(is_write_first: Bool, options: Str = "") -> Text {
  disks = named_log("disks.csv", [
    "1h00 destroyed disk=b1",
    "1h20 down disk=c1",
    "1h25 returned disk=c1",
    "2h00 destroyed disk=a1",
  ])
  writes = named_log("writes.csv", ["1h20 write block=x"])
  repairs = named_log("repairs.csv", [
    "1h10 started repair=r1 block=x disk=c1 source=a1",
    "1h40 finished repair=r1",
  ])
  logs = if is_write_first { [writes, disks, repairs] } else { [disks, writes, repairs] }
  report_on(["x a1 b1"], logs, options)
}

test "a forwarded write that's taken after its target goes down is a guess, and spoils the repair"
    with scenarios {
  report = report_on_target_tie(is_write_first: false, "--forward-writes")
  expect report.contains("writes.csv:2  block x  taken after disks.csv:3")
  expect report.contains("repairs.csv:3  block x  the block was written while the repair ran")
  expect report == golden("target_tie_after")
}

test "a forwarded write that's taken before its target goes down is a guess, and spoils nothing"
    with scenarios {
  report = report_on_target_tie(is_write_first: true, "--forward-writes")
  expect report.contains("writes.csv:2  block x  taken before disks.csv:3")
  expect not report.contains("didn't count")
  expect report == golden("target_tie_before")
}

test "a write that isn't forwarded doesn't tie with news of a repair's target" with scenarios {
  report = report_on_target_tie(is_write_first: false)
  expect not report.contains("is a guess")
  expect report == golden("target_tie_not_forwarded")
}

test "news of a target ties with its own block's writes, until the repair ends" with scenarios {
  disks = named_log("disks.csv", [
    "1h20 down disk=c1",
    "1h25 returned disk=c1",
    "1h50 down disk=c1",
    "1h55 returned disk=c1",
  ])
  writes =
    named_log("writes.csv", ["1h20 write block=y", "1h25:00.5 write block=x", "1h50 write block=x"])
  repairs =
    named_log("repairs.csv", ["1h10 started repair=r1 block=x disk=c1", "1h40 canceled repair=r1"])
  report = report_on(["x a1 b1", "y a2 b2"], [disks, writes, repairs], "--forward-writes")
  expect report.contains("The order of 1 write is a guess")
  expect report.contains("writes.csv:3  block x  taken after disks.csv:3")
  expect report == golden("target_tie_ended")
}

// ---- One block's timeline ----

test "--block prints every change to one block's copies" with scenarios {
  log = log_of([
    "1 down disk=a1",
    "1 down disk=c2",
    "2 returned disk=a1",
    "3 destroyed disk=b1",
    "4 down disk=c1",
    "5 write block=x",
    "6 started repair=r block=x disk=a2",
    "7 finished repair=r",
  ])
  expect report_on(["x a1 b1 c1", "y c2"], [log], "--block x") == """
    Copies of block x, with times in UTC:
      start                on a1, b1, c1          3 usable in 3 racks
      1970-01-01 00:01:00  a1 goes down           2 usable in 2 racks, 1 unreachable
      1970-01-01 00:02:00  a1 returns up to date  3 usable in 3 racks
      1970-01-01 00:03:00  b1 is destroyed        2 usable in 2 racks
      1970-01-01 00:04:00  c1 goes down           1 usable, 1 unreachable
      1970-01-01 00:05:00  a write misses c1      1 usable
      1970-01-01 00:07:00  r finishes on a2       2 usable in 1 rack

    """
}

test "--block shows a block's creation, its lost copies and its deletion" with scenarios {
  log = log_of([
    "1h00 created block=y disk=b2;a1;c1",
    "2h00 down disk=c1",
    "2h10 dropped block=y disk=c1",
    "2h20 returned disk=c1",
    "3h00 corrupt block=y disk=a1",
    "3h10 started repair=r1 block=y disk=a2",
    "3h20 finished repair=r1",
    "4h00 deleted block=y",
    "5h00 down disk=b2",
  ])
  expect report_on(["x a1 b1"], [log], "--block y") == """
    Copies of block y, with times in UTC:
      1970-01-01 01:00:00  created on b2, a1, c1      3 usable in 3 racks
      1970-01-01 02:00:00  c1 goes down               2 usable in 2 racks, 1 unreachable
      1970-01-01 02:10:00  the copy on c1 is dropped  2 usable in 2 racks
      1970-01-01 03:00:00  the copy on a1 is corrupt  1 usable
      1970-01-01 03:20:00  r1 finishes on a2          2 usable in 2 racks
      1970-01-01 04:00:00  the block is deleted

    """
}

test "--block names only the disks that got a new block" with scenarios {
  log = log_of(["1 down disk=b1", "2 created block=y disk=a1;b1;c1", "3 returned disk=b1"])
  expect report_on([], [log], "--block y") == """
    Copies of block y, with times in UTC:
      1970-01-01 00:02:00  created on a1, c1  2 usable in 2 racks

    """
}

test "--block shows each repair that kept up with writes, from its finish" with scenarios {
  log = log_of([
    "1h00 destroyed disk=a1",
    "1h10 started repair=r1 block=x disk=c1 source=b1",
    "1h15 write block=x",
    "1h20 started repair=r2 block=x disk=a2",
    "1h25 write block=x",
    "1h30 finished repair=r1",
    "1h35 write block=x",
    "1h40 finished repair=r2",
  ])
  expect report_on(["x a1 b1"], [log], "--forward-writes --block x") == """
    Copies of block x, with times in UTC:
      start                on a1, b1          2 usable in 2 racks
      1970-01-01 01:00:00  a1 is destroyed    1 usable
      1970-01-01 01:30:00  r1 finishes on c1  2 usable in 2 racks
      1970-01-01 01:40:00  r2 finishes on a2  3 usable in 3 racks

    """
}

test "--block says nothing of a guess" with scenarios {
  disks = named_log("disks.csv", ["1h00 down disk=a1"])
  writes = named_log("writes.csv", ["1h00 write block=x"])
  expect report_on(["x a1 b1"], [disks, writes], "--block x") == """
    Copies of block x, with times in UTC:
      start                on a1, b1          2 usable in 2 racks
      1970-01-01 01:00:00  a1 goes down       1 usable, 1 unreachable
      1970-01-01 01:00:00  a write misses a1  1 usable

    """
}

test "--block is refused if there's no such block" with scenarios {
  expect run_on(["x a1 b1"], [log_of(["1h00 down disk=a1"])], "--block n")
    == CommandResult { exit_code: 2, stderr: "lastcopy: --block: n isn't in the placement\n" }
}

// ---- Input that's refused ----

fn refusal_of(blocks: [Text], logs: [Sheet]) -> Text {
  outcome = run_on(blocks, logs)
  expect outcome.exit_code == 1 and outcome.stdout == ""
  outcome.stderr
}

const whole_disk = "down, destroyed and returned are about a whole disk, and can't name a block"

test "the loss of one copy isn't taken for the loss of its whole disk" with scenarios {
  log = log_of(["1h00 destroyed block=x disk=a1", "2h00 destroyed disk=c1"])
  expect refusal_of(["x a1 b1", "y a1 c1"], [log]) == "lastcopy: log.csv:2: {whole_disk}\n"
}

test "a return that names a block is refused" with scenarios {
  log = log_of(["1h00 down disk=a1", "2h00 returned block=x disk=a1"])
  expect refusal_of(["x a1 b1"], [log]) == "lastcopy: log.csv:3: {whole_disk}\n"
}

test "a return with no failure is refused" with scenarios {
  expect refusal_of(["x a1"], [log_of(["1 returned disk=a1"])])
    == "lastcopy: log.csv:2: disk a1 returns, but no earlier record has it failing\n"
}

test "a write before its block's creation is refused" with scenarios {
  log = log_of(["2h00 created block=y disk=a2;b2", "1h00 write block=y"])
  expect refusal_of(["x a1 b1"], [log]) == "lastcopy: log.csv:3: block y hasn't been created yet\n"
}

test "a deleted block's name can't be used again" with scenarios {
  log = log_of(["1h00 deleted block=x", "2h00 created block=x disk=a2;b2"])
  expect refusal_of(["x a1 b1"], [log])
    == "lastcopy: log.csv:3: block x is created, but that name has been used before\n"
}

test "a creation whose event is misspelled is named, and not a write to its block" with scenarios {
  writes = named_log("writes.csv", ["2h00 write block=n"])
  blocks = named_log("blocks.csv", ["30 deleted block=x", "1h00 craeted block=n disk=a1;b1"])
  expect refusal_of(["x a1 b1"], [writes, blocks])
    == "lastcopy: blocks.csv:3: craeted isn't a known event\n"
}

test "a broken log that only mentions a creation waits its turn" with scenarios {
  writes = named_log("writes.csv", ["2h00 write block=n"])
  contents = """
    time,event,block,note
    1970-01-01T01:00:00Z,write,x
    1970-01-01T01:30:00Z,write,x,created last year
    """
  expect refusal_of(["x a1 b1"], [writes, Sheet { name: "other.csv", contents }])
    == "lastcopy: writes.csv:2: block n isn't in the placement\n"
}

// Changes one byte of a valid log, or cuts the log off there.
test "a damaged log is refused or reported on, and never crashes" (
  seed: u64,
  position: u16,
  new_byte: u8?,
) {
  story = model.make_story(seed, 30)
  var bytes = log_of(story.lines).contents.into_bytes()
  index = Int(position) % bytes.size
  if new_byte is some(byte) { bytes[index] = byte } else { bytes.truncate(index) }
  _ = tasks.isolated(limits: tasks.Limits { cpu: :total(1s), memory: 1 << 28 }, () => {
    log = Sheet { name: "log", contents: bytes.utf8_lossy() }
    outcome = replay_sheets(story.blocks, [log], story.forwards_writes) catch _ { return 0 }
    Replayed { cluster, logs, history } = outcome
    Report { cluster, logs, history, policy: Policy {} }.text(10).size
  })
}

// ---- The command line ----

test "a missing file or a wrong option exits with 2" with scenarios {
  on_machine(["x a1"], [log_of([])], () => {
    expect run_command("racks.csv placement.csv x")
      == CommandResult { exit_code: 2, stderr: "lastcopy: \"x\": no such file or folder\n" }
    expect run_command("racks.csv placement.csv").exit_code == 2
    expect run_command("racks.csv placement.csv log.csv --copies 0").exit_code == 2
  })
}

test "--help lists --forward-writes, which takes no value" with scenarios {
  on_machine(["x a1"], [log_of([])], () => {
    help = run_command("--help").stdout
    expect help.contains("usage") and help.contains("\n  --forward-writes  ")
    expect run_command("--forward-writes racks.csv placement.csv log.csv").exit_code == 0
    expect run_command("racks.csv placement.csv log.csv --forward-writes=yes").exit_code == 2
  })
}

test "a reader that goes away ends the tool with 141" with scenarios {
  on_machine(["x a1"], [log_of([])], () => {
    process = start_command("racks.csv placement.csv log.csv")
    process.close_output()
    expect process.wait_for_exit(1m) == 141
  })
}
