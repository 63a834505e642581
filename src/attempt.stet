// Decides whether a repair that finished made a copy that counts.
import ./cluster { DiskId }
import ./history { Reason }
import ./logs { Job }

// A running repair, and how things stood when it started.
pub data Attempt { job: Job, start: Conditions }

// A disk that a repair may be reading from, and how many times the block has been wiped from it so
// far, whether alone or with the whole disk.
pub data Source { disk: DiskId, wipes: Int }

// What a repair depends on. This is noted when it starts, and again when it finishes.
pub data Conditions {
  missed_writes: Int,  // Goes up with each stored write that the repair's target doesn't get.
  target_is_up: Bool,
  target_wipes: Int,  // How many times the target disk has been destroyed so far.
  // The disks that had a usable copy when the repair started, or just the one that the log names.
  sources: List<Source>,
  block_is_destroyed: Bool,
  block_is_deleted: Bool,
}

// Some copy that the repair could read when it started hasn't been destroyed since.
spec fn has_intact_source(start: Conditions, finish: Conditions) -> Bool {
  any was in start.sources {
    any now in finish.sources { now.disk == was.disk and now.wipes == was.wipes }
  }
}

// Returns none if the copy counts. A disk that's only down for part of the repair doesn't spoil it,
// since the log says that it went on to finish.
pub fn flaw(start: Conditions, finish: Conditions) -> Reason? {
  // A repair never passes off old data as new, or brings destroyed or deleted data back.
  claim if result is none {
    has_intact_source(start, finish)
      and finish.missed_writes == start.missed_writes
      and not finish.block_is_destroyed
      and not finish.block_is_deleted
  }

  // Nor does it put a usable copy on a disk that's out of service, or that lacks its first part.
  claim if result is none {
    start.target_is_up and finish.target_is_up and finish.target_wipes == start.target_wipes
  }

  // Any other repair counts, since it's only rejected for a reason that's true.
  claim match result {
    none => true
    some(:block_deleted) => finish.block_is_deleted
    some(:block_destroyed) => finish.block_is_destroyed
    some(:no_source) => start.sources.is_empty()
    some(:source_destroyed) => start.sources.size > 0 and not has_intact_source(start, finish)
    some(:target_destroyed) => finish.target_wipes != start.target_wipes
    some(:target_down) => not start.target_is_up or not finish.target_is_up
    some(:overtaken_by_write) => finish.missed_writes != start.missed_writes
    some(:created_short | :nowhere_to_write) => false
  }

  // A deleted block is never said to have been lost.
  claim if finish.block_is_deleted { result == :block_deleted }

  if finish.block_is_deleted { return :block_deleted }
  if finish.block_is_destroyed { return :block_destroyed }
  if start.sources.is_empty() { return :no_source }
  if not start.sources.any(source => finish.sources.has(source)) { return :source_destroyed }
  if finish.target_wipes != start.target_wipes { return :target_destroyed }
  if not (start.target_is_up and finish.target_is_up) { return :target_down }
  if finish.missed_writes != start.missed_writes { return :overtaken_by_write }
  none
}
