import ./helpers { Small, cluster_of, replayed, replayed_story }
import ./model
import ./policy { Policy }
import ./shortages

test "a snapshot leaves out copies that an earlier shortage lost" {
  blocks: List<Text> = ["x a1 b1 c1"]
  history = replayed(blocks, [
    "1 destroyed disk=a1",
    "2 started repair=r block=x disk=a2",
    "3 finished repair=r",
    "4 down disk=c1",
    "5 write block=x",
    "6 returned disk=c1",
    "7 down disk=b1",
    "8 returned disk=b1",
  ])
  cluster = cluster_of(blocks)
  states = at_worst(cluster, history, shortages.find(history, Policy {})[1])
  expect states.map(state => "{cluster.disks[state.disk].name} {state.fate.name}")
    == ["a2 usable", "c1 stale", "b1 unreachable"]
}

test "a snapshot's copies add up to the shortage's worst margin" (seed: u64, length: u8) {
  story = model.make_story(seed, length / 2)
  cluster = cluster_of(story.blocks)
  history = replayed_story(story)
  for shortage in shortages.find(history, Policy {}) {
    states = at_worst(cluster, history, shortage)
    expect states.count(state => state.fate is :usable) == shortage.worst.usable
    expect states.count(state => state.fate is :usable | :unreachable) == shortage.worst.surviving
  }
}

test "each copy's fate and failure agree with the model" (seed: u64, length: u8, copies: Small?) {
  story = model.make_story(seed, length / 2)
  cluster = cluster_of(story.blocks)
  history = replayed_story(story)
  found = shortages.find(history, Policy { copies })
  for at, gap in story.gaps(copies, 2) {
    actual = at_worst(cluster, history, found[at]).map(state => model.Copy {
      disk: cluster.disks[state.disk].name,
      fate: state.fate.name,
      failure: state.failure.map(id => Int(id)),
    })

    expect actual.sorted_by(each => each.disk) == story.copies_at_worst(gap)
    expect actual.map(each => each.failure else -1).is_sorted()
  }
}
