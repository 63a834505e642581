// Decides whether a repair that finished made a copy that counts.
import ./history { Reason }

// What a repair depends on. This is noted when it starts, and again when it finishes.
pub data Conditions {
  writes: Int,  // How many writes the block has stored so far.
  target_is_up: Bool,
  target_wipes: Int,  // How many times the target disk has been destroyed so far.
  source_is_usable: Bool,
  source_wipes: Int,  // The same for the source disk, or 0 if the log names none.
  block_is_destroyed: Bool,
}

// Returns none if the copy counts. A disk that's only down for part of the repair doesn't spoil it,
// since the log says that it went on to finish.
pub fn flaw(start: Conditions, finish: Conditions) -> Reason? {
  // A repair never passes off old data as new, or brings destroyed data back.
  claim if result is none {
    start.source_is_usable and finish.writes == start.writes and not finish.block_is_destroyed
  }

  // Nor does it put a usable copy on a disk that's out of service, or that lost its first part.
  claim if result is none {
    finish.target_is_up and finish.target_wipes == start.target_wipes
  }

  // An undisturbed repair counts.
  claim if finish == start and start.source_is_usable and start.target_is_up {
    (result is none) == not start.block_is_destroyed
  }

  if not start.source_is_usable { return :no_source }
  if finish.source_wipes != start.source_wipes or finish.block_is_destroyed {
    return :source_destroyed
  }

  if finish.target_wipes != start.target_wipes { return :target_destroyed }
  if not (start.target_is_up and finish.target_is_up) { return :target_down }
  if finish.writes != start.writes { return :overtaken_by_write }
  none
}
