// How far a block is from being lost.

pub data Margin {
  racks: Size,      // Racks that hold a usable copy.
  usable: Size,     // Copies that are up to date, on disks in service.
  surviving: Size,  // Copies that are up to date, including those on disks that are down.
}

// The one order that ranks both near misses and repairs. A lower rank is closer to loss.
pub fn Margin.rank(self) -> (Size, Size, Size) { (@racks, @usable, @surviving) }

pub fn Margin.is_closer_to_loss_than(self, other: Margin) -> Bool {
  claim result == is_closer(self, other)

  // Losing a copy, or access to one, never makes a block look safer.
  claim if @racks <= other.racks and @usable <= other.usable and @surviving <= other.surviving {
    result == (self != other)
  }

  @rank() < other.rank()
}

// The order as README.md gives it. Claims use this and not `rank`, so that they'd notice a slip.
pub spec fn is_closer(a: Margin, b: Margin) -> Bool {
  if a.racks != b.racks { return a.racks < b.racks }
  if a.usable != b.usable { return a.usable < b.usable }
  a.surviving < b.surviving
}

// From the worst to the best.
pub table Level | label: Str {
  destroyed     | "destroyed"
  unreachable   | "unreachable"
  last_copy     | "last copy"
  one_rack      | "one rack"
  degraded      | "degraded"
}

pub fn Margin.level(self) -> Level {
  claim if @is_possible() {
    match result {
      :destroyed => @surviving == 0
      :unreachable => @surviving > 0 and @usable == 0
      :last_copy => @usable == 1
      :one_rack => @usable > 1 and @racks == 1
      :degraded => @racks > 1
    }
  }

  if @usable == 0 {
    if @surviving == 0 { :destroyed } else { :unreachable }
  } else if @usable == 1 {
    :last_copy
  } else if @racks == 1 {
    :one_rack
  } else {
    :degraded
  }
}

// Holds of every margin that comes from real copies.
pub spec fn Margin.is_possible(self) -> Bool {
  @racks <= @usable <= @surviving and (@racks == 0) == (@usable == 0)
}

pub proof fn a_worse_level_always_ranks_first(a: Margin, b: Margin) {
  require a.is_possible() and b.is_possible()
  claim if Int(a.level()) < Int(b.level()) { is_closer(a, b) }
}
