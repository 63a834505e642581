// These tests read the report's text, and compare what it says with the model.
import ./helpers { cluster_of, log_of }
import ./model { Story }
import ./replay

// Returns the report's lines, without the padding that lines up its tables.
fn printed(story: Story, policy: Policy) -> List<Text> {
  cluster = cluster_of(story.blocks.map(block => block[..]))
  logs = Logs.read(cluster, [log_of(story.lines.map(line => line[..]))])
  text = Report { cluster, logs, history: replay.replay(cluster, logs), policy }.text(1000)
  text.lines().map(line => line.words().list().join(" "))
}

fn clock(minute: Int) -> Text {
  "1970-01-01 {(minute / 60).zero_pad(2)}:{(minute % 60).zero_pad(2)}:00"
}

fn outage_text(outage: model.Outage) -> Text {
  down = "down {clock(outage.began)}"
  destroyed =
    outage.destroyed else return down + (outage.returned.map(at => ", back {clock(at)}") else "")

  before = if destroyed == outage.began { "" } else { "{down}, " }
  after = outage.returned.map(at => ", replaced {clock(at)}") else ""
  "{before}destroyed {clock(destroyed)}{after}"
}

// The rows that the table of copies should have for a gap, in order of disk.
fn copy_rows(story: Story, gap: model.Gap) -> List<Text> {
  story.copies_at_worst(gap).map(each => {
    failure = each.failure.map(id => " {outage_text(story.outage(id))}") else ""
    "{each.disk} (rack {each.disk[..1]}) {each.fate}{failure}"
  })
}

test "each episode's table names each copy's fate and failure" (seed: u64, length: u8) {
  story = model.make_story(seed, length / 2)
  gaps = story.gaps(none, 2)
  found = shortages.find(helpers.replayed_story(story), Policy {})
  lines = printed(story, Policy {})
  for at, episode in episodes.find(found) {
    gap = gaps[found.find(episode.closest()) else panic("an episode's shortages were found")]
    worst = story.frames[story.worst_frame(gap)]
    level = model.level_of(worst.counts[gap.block]).upper_ascii()
    title = lines.find_where(line => line.starts_with("#{at + 1} ")) else panic("it's left out")
    expect lines[title].starts_with("#{at + 1} {level}: block x{gap.block} at ")
    expect lines[title + 1].starts_with("Copies at its closest, {clock(worst.minute)}: ")

    rest = lines[title + 2..]
    rows = rest[..rest.find_where(line => not line.contains("(rack ")) else rest.size]
    expect rows.sorted() == copy_rows(story, gap)
  }
}
