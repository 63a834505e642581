// How much protection each block should have.
import ./margin { Margin }

pub type Count = Int where it >= 1

// If `copies` is none, each block should keep as many as it starts with, and at least two. The logs
// may begin when it's already down to its last copy.
pub data Policy { copies: Count? = none, racks: Count = 2 }

pub data Target { copies: Int, racks: Int }

pub fn Policy.target_for(self, starting_margin: Margin) -> Target {
  claim result.copies
    == if @copies is some(chosen) { chosen } else { max(starting_margin.usable, 2) }
  claim result.racks == if @racks <= result.copies { @racks } else { result.copies }

  // A block on its last copy always needs a repair, unless the user is content with one copy.
  claim every margin: Margin {
    if @copies != 1 and margin.usable <= 1 { not result.is_met_by(margin) }
  }

  copies: Int = @copies else max(starting_margin.usable, 2)
  Target { copies, racks: min(@racks, copies) }
}

pub fn Target.is_met_by(self, margin: Margin) -> Bool {
  claim result == not (margin.usable < @copies or margin.racks < @racks)

  margin.usable >= @copies and margin.racks >= @racks
}
