// Writes one block's whole timeline, so that a finding in the report can be traced.
import ./cluster { BlockId, Cluster }
import ./history { Cause, FailureId, History }
import ./wording { Page, copies_left, moment }

pub fn text(cluster: Cluster, history: History, id: BlockId) -> Text {
  block = cluster.blocks[id]
  timeline = history.timelines[id]
  disks = timeline.starting_disks(cluster).map(disk => cluster.disks[disk].name).join(", ")
  copies = copies_left(timeline.starting_margin)
  var rows = List<List<Text>>()
  if timeline.origin is :created(at, _) {
    rows.push([moment(at), "created on {disks}", copies])
  } else {
    rows.push(["start", "on {disks}", copies])
  }

  for change in timeline.changes {
    rows.push([
      moment(change.at),
      cause_text(cluster, history, change.cause),
      copies_left(change.margin),
    ])
  }

  if timeline.deleted is some(at) { rows.push([moment(at), "the block is deleted"]) }

  var page = Page.new(rows.size)
  page.line("Copies of block {block.name}, with times in UTC:")
  page.table("  ", rows)
  page.text
}

fn cause_text(cluster: Cluster, history: History, cause: Cause) -> Text {
  match cause {
    :down(failure) => "{disk_name(cluster, history, failure)} goes down"
    :destroyed(failure) => "{disk_name(cluster, history, failure)} is destroyed"
    :removed(failure, why) => "the copy on {disk_name(cluster, history, failure)} is {why.name}"
    :returned(failure) => "{disk_name(cluster, history, failure)} returns up to date"
    :missed_write(failures) =>
      "a write misses {failures.map(each => disk_name(cluster, history, each)).join(", ")}"
    :repaired(repair, disk) =>
      "{history.repairs[repair].name} finishes on {cluster.disks[disk].name}"
  }
}

fn disk_name(cluster: Cluster, history: History, failure: FailureId) -> Text {
  cluster.disks[history.failures[failure].disk].name
}
