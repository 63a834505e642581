// How far a block is from being lost.

pub data Margin {
  racks: Size,      // Racks that hold a usable copy.
  usable: Size,     // Copies that are up to date, on disks in service.
  surviving: Size,  // Copies that are up to date, including those on disks that are down.
}

// The one order that ranks both near misses and repairs. A lower rank is closer to loss.
pub fn Margin.rank(self) -> (Size, Size, Size) { (@racks, @usable, @surviving) }

pub fn Margin.is_closer_to_loss_than(self, other: Margin) -> Bool { @rank() < other.rank() }

// From the worst to the best.
pub table Level | label: Str {
  destroyed     | "destroyed"
  unreachable   | "unreachable"
  last_copy     | "last copy"
  one_rack      | "one rack"
  degraded      | "degraded"
}

pub fn Margin.level(self) -> Level {
  if @usable == 0 {
    if @surviving == 0 { :destroyed } else { :unreachable }
  } else if @usable == 1 {
    :last_copy
  } else if @racks == 1 {
    :one_rack
  } else {
    :degraded
  }
}

// Holds of every margin that comes from real copies.
pub spec fn Margin.is_possible(self) -> Bool {
  @racks <= @usable <= @surviving and (@racks == 0) == (@usable == 0)
}

pub proof fn a_worse_level_always_ranks_first(a: Margin, b: Margin) {
  require a.is_possible() and b.is_possible()
  claim if Int(a.level()) < Int(b.level()) { a.is_closer_to_loss_than(b) }
}
