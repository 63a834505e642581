// Groups shortages by the failures that they share, and ranks the groups.
import graph
import ./cluster { BlockId }
import ./history { FailureId }
import ./margin { is_closer }
import ./shortages { Shortage }

pub type Episode {
  pub readonly shortages: List<Shortage>,
  pub readonly failures: List<FailureId>,  // In the order that they began.
  pub readonly blocks_at_worst: Size,      // How many blocks came as close as the closest did.
}
  // The first shortage is the closest call.
  claim @shortages.size > 0
    and every shortage in @shortages { not is_closer(shortage.worst, @shortages[0].worst) }

fn Episode.new(take shortages: List<Shortage>) -> Episode {
  require shortages.size > 0

  shortages.sort_by(each => (each.worst.rank(), -each.time_at_level, each.worst_at))
  var failures = shortages.flat_map(each => each.failures)
  failures.sort()
  failures.dedup()
  worst = shortages[0].worst
  blocks = Set.of(shortages.filter_map(each => if each.worst == worst { each.block } else { none }))
  Episode { shortages, failures, blocks_at_worst: blocks.size }
}

pub fn Episode.closest(self) -> read Shortage { @shortages[0] }

pub fn Episode.began(self) -> Moment {
  @shortages.map(each => each.began).min() else panic("an episode has a shortage")
}

// Returns none if a block is still short when the logs end.
pub fn Episode.ended(self) -> Moment? {
  var latest = @closest().began
  for shortage in @shortages { latest = max(latest, try shortage.ended) }
  latest
}

// Two shortages are in one episode if they share a failure, or a chain of shortages that do joins
// them. Failures that only overlap in time, and have no block in common, stay apart.
pub fn find(take shortages: List<Shortage>) -> List<Episode> {
  // No episode is listed below one that came less close to loss.
  claim every later in 0..result.size {
    every earlier in 0..later {
      not is_closer(result[later].shortages[0].worst, result[earlier].shortages[0].worst)
    }
  }

  var linked = graph.UnionFind.new()
  for shortage in shortages {
    for failure in shortage.failures { _ = linked.union(Int(shortage.failures[0]), Int(failure)) }
  }

  var groups = Map<Size, List<Shortage>>()
  for shortage in take shortages {
    groups.get_or_insert(linked.find(Int(shortage.failures[0])), []).push(shortage)
  }

  var episodes = List<Episode>()
  for _, group in take groups { episodes.push(Episode.new(group)) }
  episodes.sort_by(episode => {
    closest = episode.closest()
    (closest.worst.rank(), -episode.blocks_at_worst, -closest.time_at_level, closest.worst_at)
  })

  episodes
}

// Finds the episode that a block was in at some time. The closest episode is number 1.
pub type Numbering { spells: Map<BlockId, List<Spell>> }
type Spell { began: Moment, ended: Moment?, number: Int }

pub fn Numbering.of(ranked: [Episode]) -> Numbering {
  var spells = Map<BlockId, List<Spell>>()
  for at, episode in ranked {
    for Shortage { block, began, ended, .. } in episode.shortages {
      spells.get_or_insert(block, []).push(Spell { began, ended, number: at + 1 })
    }
  }

  Numbering { spells }
}

pub fn Numbering.find(self, block: BlockId, at: Moment) -> Int? {
  spells = try @spells.get(block)
  spells.first_where(
    spell => spell.began <= at and (spell.ended.map(end => at < end) else true)
  )?.number
}
