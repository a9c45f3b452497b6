// A set of up to 64 duties or flags, one in each lane, so that one search can follow all of them.
// A search for each by itself would take a long script with many of them most of a minute.

pub const width = 64

pub type Lanes { bits: u64 }

pub spec fn Lanes.holds(self, lane: Int) -> Bool {
  opaque

  claim if result { 0 <= lane < width }

  has_bit(@bits, lane)
}

pub fn Lanes.empty() -> Lanes {
  claim every lane: Int { not result.holds(lane) }

  Lanes { bits: 0 }
}

pub fn Lanes.full() -> Lanes {
  claim every lane: Int { result.holds(lane) == (0 <= lane < width) }

  Lanes { bits: u64.max_value() }
}

// This is empty if there's no such lane.
pub fn Lanes.only(lane: Int) -> Lanes {
  claim every each: Int { result.holds(each) == (each == lane and 0 <= lane < width) }

  Lanes { bits: if 0 <= lane < width { u64(1) << lane } else { 0 } }
}

pub fn Lanes.has(self, lane: Int) -> Bool {
  claim result == @holds(lane)

  0 <= lane < width and (@bits >> lane) & 1 == 1
}

pub fn Lanes.is_empty(self) -> Bool {
  claim every lane: Int { not (result and @holds(lane)) }

  @bits == 0
}

pub fn Lanes.union(self, other: Lanes) -> Lanes {
  claim every lane: Int { result.holds(lane) == (@holds(lane) or other.holds(lane)) }

  Lanes { bits: @bits | other.bits }
}

pub fn Lanes.without(self, other: Lanes) -> Lanes {
  claim every lane: Int {
    result.holds(lane) == (@holds(lane) and not other.holds(lane))
  }

  Lanes { bits: @bits & ~other.bits }
}
