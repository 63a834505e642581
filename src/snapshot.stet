// Says what had become of each copy at the worst moment of a shortage.
import ./cluster { Cluster, DiskId }
import ./history { FailureId, History, Removed }
import ./shortages { Shortage }

pub type Fate = usable | unreachable | stale | destroyed

pub data CopyState {
  disk: DiskId,
  fate: Fate,
  failure: FailureId? = none,  // The one that keeps the copy from being usable.
  removed: Removed? = none,    // If it's stale, the first record since then that says it's gone.
}

// Lists every surviving copy, and those that this shortage lost. The usable ones come first, and
// the rest are in the order that their disks failed.
pub fn at_worst(cluster: Cluster, history: History, shortage: Shortage) -> List<CopyState> {
  timeline = history.timelines[shortage.block]
  starting_disks = timeline.starting_disks(cluster)
  var states = Map.of(starting_disks, disk => (disk, CopyState { disk, fate: :usable }))
  for at, change in timeline.changes[..shortage.worst_change + 1] {
    if at == shortage.first_change {
      states.retain((_, state) => state.fate is :usable | :unreachable)
    }

    match change.cause {
      :down(failure) => set(edit states, history, failure, :unreachable)
      :destroyed(failure) | :removed(failure, _) => set(edit states, history, failure, :destroyed)
      :missed_write(failures) => for failure in failures {
        disk = history.failures[failure].disk
        removed = history.removal_after(shortage.block, disk, at)
        states[disk] = CopyState { disk, fate: :stale, failure, removed }
      }
      :returned(failure) => set(edit states, history, failure, :usable)
      :repaired(_, disk) => states[disk] = CopyState { disk, fate: :usable }
    }
  }

  states.values().sorted_by(state => state.failure.map(id => Int(id)) else -1)
}

fn set(edit states: Map<DiskId, CopyState>, history: History, failure: FailureId, fate: Fate) {
  disk = history.failures[failure].disk
  states[disk] = CopyState { disk, fate, failure: if fate == :usable { none } else { failure } }
}
