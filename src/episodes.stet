// Groups shortages by the failures that they share, and ranks the groups.
import graph
import ./cluster { BlockId }
import ./history { FailureId }
import ./margin { is_closer }
import ./shortages { Shortage }

pub type Episode {
  pub readonly shortages: List<Shortage>,
  pub readonly failures: List<FailureId>,  // In the order that they began.
  pub readonly blocks_at_worst: Size,      // How many blocks came as close as the closest did.
}
  // The first shortage is the closest call.
  claim @shortages.size > 0
    and every shortage in @shortages { not is_closer(shortage.worst, @shortages[0].worst) }

  // Its failures are those of its shortages.
  claim every failure: FailureId {
    @failures.has(failure) == any shortage in @shortages { shortage.failures.has(failure) }
  }

fn Episode.new(take shortages: List<Shortage>) -> Episode {
  require shortages.size > 0
  claim is_permutation(result.shortages, old shortages)

  shortages.sort_by(each => (each.worst.rank(), -each.time_at_level, each.worst_at))
  failures = failures_of(shortages)
  worst = shortages[0].worst
  blocks = Set.of(shortages.filter_map(each => if each.worst == worst { each.block } else { none }))
  Episode { shortages, failures, blocks_at_worst: blocks.size }
}

fn failures_of(shortages: [Shortage]) -> List<FailureId> {
  claim every failure: FailureId {
    result.has(failure) == any shortage in shortages { shortage.failures.has(failure) }
  }

  var failures = List<FailureId>()
  for at, shortage in shortages {
    invariant every failure: FailureId {
      failures.has(failure) == any done in shortages[..at] { done.failures.has(failure) }
    }

    failures.extend(shortage.failures)
  }

  failures.sort()
  failures.dedup()
  failures
}

pub fn Episode.closest(self) -> read Shortage { @shortages[0] }

pub fn Episode.began(self) -> Moment {
  @shortages.map(each => each.began).min() else panic("an episode has a shortage")
}

// Returns none if a block is still short when the logs end.
pub fn Episode.ended(self) -> Moment? {
  var latest = @closest().began
  for shortage in @shortages { latest = max(latest, try shortage.ended) }
  latest
}

// The two lists have no failure in common.
spec fn are_apart(some_shortages: [Shortage], others: [Shortage]) -> Bool {
  every one in some_shortages {
    every other in others {
      every failure in one.failures { not other.failures.has(failure) }
    }
  }
}

// `side` is one half of some way to divide the failures in two.
spec fn is_on_one_side(side: Set<FailureId>, failures: [FailureId]) -> Bool {
  every one in failures {
    every other in failures { side.has(one) == side.has(other) }
  }
}

spec fn splits_none(side: Set<FailureId>, shortages: [Shortage]) -> Bool {
  every shortage in shortages { is_on_one_side(side, shortage.failures) }
}

// Two shortages are in one episode if they share a failure, or a chain of shortages that do joins
// them. Failures that only overlap in time, and have no block in common, stay apart.
pub fn find(take shortages: List<Shortage>) -> List<Episode> {
  // No episode is listed below one that came less close to loss.
  claim every later in 0..result.size {
    every earlier in 0..later {
      not is_closer(result[later].shortages[0].worst, result[earlier].shortages[0].worst)
    }
  }

  // No shortage is dropped, made up or put in two episodes.
  claim every shortage: Shortage {
    result.sum(episode => episode.shortages.count_of(shortage))
      == (old shortages).count_of(shortage)
  }

  // Shortages that share a failure are in the same episode.
  claim every later in 0..result.size {
    every earlier in 0..later {
      are_apart(result[earlier].shortages, result[later].shortages)
    }
  }

  // No episode could be split without parting two such shortages.
  claim every side: Set<FailureId> {
    if splits_none(side, old shortages) {
      every episode in result { is_on_one_side(side, episode.failures) }
    }
  }

  var episodes = List<Episode>()
  groups = grouped(shortages)
  spec all_groups = groups
  for at, group in take groups {
    invariant episodes.size == at
    invariant every done in 0..at { is_permutation(episodes[done].shortages, all_groups[done]) }
    invariant every shortage: Shortage {
      episodes.sum(episode => episode.shortages.count_of(shortage))
        == all_groups[..at].sum(each => each.count_of(shortage))
    }

    episodes.push(Episode.new(group))
  }

  prove every later in 0..episodes.size {
    every earlier in 0..later {
      are_apart(episodes[earlier].shortages, episodes[later].shortages)
    }
  }

  prove every side: Set<FailureId> {
    if splits_none(side, old shortages) {
      every episode in episodes { is_on_one_side(side, episode.failures) }
    }
  }

  episodes.sort_by(episode => {
    closest = episode.closest()
    (closest.worst.rank(), -episode.blocks_at_worst, -closest.time_at_level, closest.worst_at)
  })

  episodes
}

spec fn keeps_together(side: Set<FailureId>, shortages: [Shortage]) -> Bool {
  every one in shortages {
    every other in shortages {
      every a in one.failures {
        every b in other.failures { side.has(a) == side.has(b) }
      }
    }
  }
}

fn grouped(take shortages: List<Shortage>) -> List<List<Shortage>> {
  claim every shortage: Shortage {
    result.sum(group => group.count_of(shortage)) == (old shortages).count_of(shortage)
  }

  claim every later in 0..result.size {
    every earlier in 0..later { are_apart(result[earlier], result[later]) }
  }

  claim every side: Set<FailureId> {
    if splits_none(side, old shortages) {
      every group in result { keeps_together(side, group) }
    }
  }

  var linked = link_failures(shortages), by_root = Map<Size, List<Shortage>>()
  spec links = linked
  for at, shortage in take shortages {
    invariant every each: Shortage {
      by_root.values().sum(group => group.count_of(each)) == (old shortages)[..at].count_of(each)
    }

    invariant linked.has_same_roots(links)
    invariant every root, group in by_root { all_have_root(links, group, root) }

    by_root.get_or_insert(linked.find(Int(shortage.failures[0])), []).push(shortage)
  }

  spec entries = by_root.entry_list()
  spec values = by_root.values()
  var groups = List<List<Shortage>>()
  for _, group in take by_root { groups.push(group) }
  prove groups == values
  prove every at, group in groups { all_have_root(links, group, entries[at].key) }
  groups
}

fn link_failures(shortages: [Shortage]) -> graph.UnionFind {
  claim every shortage in shortages { are_linked(result, shortage.failures) }
  claim every side: Set<FailureId> {
    if splits_none(side, shortages) { stays_within(result, side) }
  }

  var linked = graph.UnionFind.new()
  for shortage in shortages {
    for failure in shortage.failures { _ = linked.union(Int(shortage.failures[0]), Int(failure)) }
  }

  linked
}

spec fn are_linked(linked: graph.UnionFind, failures: [FailureId]) -> Bool {
  every failure in failures {
    linked.smallest_in_set(Int(failure)) == linked.smallest_in_set(Int(failures[0]))
  }
}

spec fn stays_within(linked: graph.UnionFind, side: Set<FailureId>) -> Bool {
  every one: FailureId {
    every other: FailureId {
      if linked.smallest_in_set(Int(one)) == linked.smallest_in_set(Int(other)) {
        side.has(one) == side.has(other)
      }
    }
  }
}

spec fn all_have_root(linked: graph.UnionFind, shortages: [Shortage], root: Int) -> Bool {
  every shortage in shortages {
    every failure in shortage.failures { linked.smallest_in_set(Int(failure)) == root }
  }
}

// Finds the episode that a block was in at some time. The closest episode is number 1.
pub type Numbering { by_block: Map<BlockId, List<NumberedShortage>> }
type NumberedShortage { began: Moment, ended: Moment?, number: Int }

pub fn Numbering.of(ranked: [Episode]) -> Numbering {
  var by_block = Map<BlockId, List<NumberedShortage>>()
  for at, episode in ranked {
    for Shortage { block, began, ended, .. } in episode.shortages {
      by_block.get_or_insert(block, []).push(NumberedShortage { began, ended, number: at + 1 })
    }
  }

  Numbering { by_block }
}

pub fn Numbering.find(self, block: BlockId, at: Moment) -> Int? {
  of_block = try @by_block.get(block)
  of_block.first_where(
    each => each.began <= at and (each.ended.map(end => at < end) else true)
  )?.number
}
