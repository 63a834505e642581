// Writes the report.
import ./cluster { BlockId, Cluster, DiskId }
import ./delays { Delay }
import ./episodes { Episode }
import ./history { Failure, History, Outage, RepairId, Timeline }
import ./logs { Logs }
import ./margin { Level }
import ./policy { Count, Policy }
import ./shortages { Shortage }
import ./snapshot { CopyState }
import ./wording { Page, copies_left, count, duration, moment }

pub data Report { cluster: read Cluster, logs: read Logs, history: read History, policy: Policy }

pub fn Report.text(self, top: Count) -> Text {
  proved require @history.is_in_time_order()

  all_shortages = shortages.find(@history, @policy)
  var page = Page.new(top)
  @add_scope(edit page)
  @add_outcome(edit page, all_shortages)
  @add_caveats(edit page)
  ranked = episodes.find(all_shortages)
  @add_episodes(edit page, ranked)
  @add_delays(edit page, delays.find(@history, @policy), ranked)
  @add_guesses(edit page)
  @add_discounted(edit page)
  page.text
}

fn Report.add_scope(self, edit page: Page) {
  blocks = count(@cluster.blocks.size, "block", "blocks")
  disks = count(@cluster.disks.size, "disk", "disks")
  page.line("{blocks} on {disks} in {count(@cluster.racks.size, "rack", "racks")}.")

  records = count(@logs.records.size, "record", "records")
  if @logs.records.first() is some(first) {
    page.line("{records} from {moment(first.at)} to {moment(@history.end)} UTC.")
  } else {
    page.line("The logs have no records.")
  }

  @add_blocks(edit page, "Created", timeline => timeline.origin is :created(_, _))
  @add_blocks(edit page, "Deleted", timeline => timeline.deleted is not none)
  @add_blocks(edit page, "Below target from the start", timeline => {
    start = timeline.starting_margin
    not @policy.target_for(start).is_met_by(start)
  })
}

// Adds a line such as "Deleted: 2 blocks (x, y)", unless it would list none.
fn Report.add_blocks(self, edit page: Page, label: Str, is_listed: fn(Timeline) -> Bool) {
  blocks = @history.timelines.items.filter_map(timeline => if is_listed(timeline) {
    timeline.block
  } else {
    none
  })

  if not blocks.is_empty() { page.line("{label}: {@blocks_text(page, blocks)}") }
}

fn Report.add_outcome(self, edit page: Page, all_shortages: [Shortage]) {
  page.heading("Outcome")
  var levels = List<(Level, BlockId)>()
  for of_block in all_shortages.chunks_by(shortage => shortage.block) {
    closest = of_block.min_by(shortage => shortage.worst.rank()) else panic("a chunk isn't empty")
    levels.push((closest.worst.level(), closest.block))
  }

  page.line(
    if levels.any(each => each.0 == :destroyed) {
      "DATA WAS DESTROYED."
    } else {
      "No data was destroyed."
    }
  )
  if levels.is_empty() { return page.line("No block fell short of copies or racks.") }

  page.line("Blocks that fell short, by the closest that each came to loss:")
  page.table("  ", Level.all.map(level => {
    blocks = levels.filter_map(each => if each.0 == level { each.1 } else { none })
    ["{level.label}", @blocks_text(page, blocks)]
  }))
}

// What a reader who stops at the outcome mustn't miss, whatever the target is.
fn Report.add_caveats(self, edit page: Page) {
  @add_blocks(edit page, "Left with one surviving copy, reachable or not", timeline => {
    timeline.fewest_surviving() == 1
  })

  @add_blocks(edit page, "STILL UNREACHABLE when the logs end", timeline => {
    timeline.final_margin() is some(margin) and margin.level() == :unreachable
  })

  if not @history.guesses.is_empty() {
    writes = count(@history.guesses.size, "write", "writes")
    page.line("The order of {writes} is a guess, which may change this outcome.")
  }

  if not @history.discounted.is_empty() {
    page.line(
      "{count(@history.discounted.size, "record", "records")} didn't count. See the last section."
    )
  }
}

fn Report.add_episodes(self, edit page: Page, ranked: [Episode]) {
  if ranked.is_empty() { return }

  page.heading("Episodes, closest to loss first")
  later_destructions = @history.later_destructions()
  for at, episode in ranked.first_items(page.top) {
    if at > 0 { page.line("") }
    @add_episode(edit page, at + 1, episode, later_destructions)
  }

  page.note_omitted("", ranked.size)
}

fn Report.add_episode(
  self,
  edit page: Page,
  number: Int,
  episode: Episode,
  later_destructions: [Moment?],
) {
  closest = episode.closest()
  level = closest.worst.level()
  lasted = if level == :destroyed { "" } else { ", for {duration(closest.time_at_level)}" }
  name = @cluster.blocks[closest.block].name
  title = "#{number} {level.label.upper_ascii()}: block {name}"
  page.line("{title} at {moment(closest.reached_level)}{lasted}")
  page.line("   Copies at its closest, {moment(closest.worst_at)}: {copies_left(closest.worst)}")
  states = snapshot.at_worst(@cluster, @history, closest)
  page.table("     ", states.map(state => [
    @disk_text(state.disk),
    state.fate.name,
    @times_text(state, later_destructions),
  ]))

  others = episode.failures.filter(id => not states.any(state => state.failure == id))
  if not others.is_empty() {
    page.line("   Other failures in this episode:")
    failures = others.first_items(page.top).map(id => @history.failures[id])
    page.table("     ", failures.map(each => [@disk_text(each.disk), @failure_text(each)]))
    page.note_omitted("     ", others.size)
  }

  blocks = Set.of(episode.shortages.map(shortage => shortage.block)).keys()
  page.line("   Fell short: {@blocks_text(page, blocks)}")
  began = episode.began()
  page.line(
    if episode.ended() is some(ended) {
      "   From {moment(began)} to {moment(ended)} ({duration(ended - began)})"
    } else {
      "   From {moment(began)}, and still short when the logs end"
    }
  )
}

fn Report.add_delays(self, edit page: Page, ranked: [Delay], ranked_episodes: [Episode]) {
  if @history.repairs.is_empty() { return }

  page.heading("Repairs that queued behind less urgent work")
  queued = @history.repairs.count(repair => repair.queued is not none)
  page.line("{ranked.size.with_commas()} of {count(queued, "queued repair", "queued repairs")}.")

  numbers = episodes.Numbering.of(ranked_episodes)
  for delay in ranked.first_items(page.top) {
    page.line("")
    @add_delay(edit page, delay, numbers.find(delay.wait.block, delay.at))
  }

  page.note_omitted("", ranked.size)
}

fn Report.add_delay(self, edit page: Page, delay: Delay, episode_number: Int?) {
  wait = delay.wait
  episode = episode_number.map(number => ", in episode #{number}") else ""
  page.line("{@repair_text(wait.repair)}{episode}")

  ending = match wait.ending {
    :started => "started"
    :canceled => "was canceled"
    :still_waiting => "was still waiting"
  }

  page.line("   Queued {moment(wait.from)}, and {ending} after {duration(wait.to - wait.from)}")

  passed_by = count(delay.passed_by, "less urgent repair", "less urgent repairs")
  page.line(
    "   Behind less urgent work for {duration(delay.time_behind)}; {passed_by} started ahead of it"
  )

  page.line("   At its most urgent, {moment(delay.at)}:")
  others = delay.behind.margin.map(margin => copies_left(margin)) else "deleted"
  page.table("     ", [
    ["waiting", @repair_text(wait.repair), copies_left(delay.margin)],
    ["running", @repair_text(delay.behind.repair), others],
  ])
}

fn Report.add_guesses(self, edit page: Page) {
  if @history.guesses.is_empty() { return }

  page.heading("Writes whose order is a guess")
  page.table("", @history.guesses.first_items(page.top).map(guess => {
    order = if guess.write < guess.other { "before" } else { "after" }
    [
      @logs.place_of(@logs.records[guess.write]).text(),
      "block {@cluster.blocks[guess.block].name}",
      "taken {order} {@logs.place_of(@logs.records[guess.other]).text()}",
    ]
  }))

  page.note_omitted("", @history.guesses.size)
}

fn Report.add_discounted(self, edit page: Page) {
  if @history.discounted.is_empty() { return }

  page.heading("Finished repairs and writes that didn't count")
  page.table("", @history.discounted.first_items(page.top).map(each => [
    @logs.place_of(each.record).text(),
    "block {@cluster.blocks[each.block].name}",
    each.reason.message,
  ]))

  page.note_omitted("", @history.discounted.size)
}

fn Report.repair_text(self, id: RepairId) -> Text {
  repair = @history.repairs[id]
  "{repair.name} for block {@cluster.blocks[repair.block].name}"
}

// A stale copy might be salvaged, so the reader has to be told if it's gone.
fn Report.times_text(self, state: CopyState, later_destructions: [Moment?]) -> Text {
  id = state.failure else return ""
  failure = @history.failures[id]
  var text = @failure_text(failure)
  if state.fate == :stale
      and failure.outage()?.destroyed is none
      and later_destructions[Int(id)] is some(at) {
    text.add(", destroyed {moment(at)}")
  }

  if state.removed is some(removed) { text.add(", {removed.why.name} {moment(removed.at)}") }
  text
}

fn Report.failure_text(self, failure: Failure) -> Text {
  match failure.kind {
    :outage(outage) => outage_text(failure.began, outage)
    :lost_copy(block, why) =>
      "copy of {@cluster.blocks[block].name} {why.name} {moment(failure.began)}"
  }
}

fn outage_text(began: Moment, outage: Outage) -> Text {
  var parts = List<Text>()
  if outage.destroyed != began { parts.push("down {moment(began)}") }
  if outage.destroyed is some(at) { parts.push("destroyed {moment(at)}") }
  if outage.returned is some(at) {
    parts.push("{if outage.destroyed is none { "back" } else { "replaced" }} {moment(at)}")
  }

  parts.join(", ")
}

fn Report.disk_text(self, id: DiskId) -> Text {
  disk = @cluster.disks[id]
  "{disk.name} (rack {@cluster.racks[disk.rack].name})"
}

// Such as "2 blocks (x, y)".
fn Report.blocks_text(self, page: Page, blocks: [BlockId]) -> Text {
  if blocks.is_empty() { return "none" }

  names = blocks.map(block => @cluster.blocks[block].name[..])
  "{count(blocks.size, "block", "blocks")} ({page.list(names)})"
}
