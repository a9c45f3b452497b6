// The states that a batch of duties can be in at one instruction, with a lane for each duty. Only
// this module knows how they're stored.
import ./lanes { Lanes }
import ./states { State }

// The lanes of the duties in each state, by whether it's owed and then by whether it's flagged.
pub type Cases { by_state: [[Lanes; 2]; 2] }

fn Cases.lanes(self, is_owed: Bool, is_flagged: Bool) -> Lanes {
  @by_state[Int(is_owed)][Int(is_flagged)]
}

// The four calls are written out, so that the verifier's innermost steps have no loop.
inline fn Cases.filled_by(lanes: fn(Bool, Bool) -> Lanes) -> Cases {
  Cases {
    by_state: [[lanes(false, false), lanes(false, true)], [lanes(true, false), lanes(true, true)]],
  }
}

pub spec fn Cases.holds(self, lane: Int, state: State) -> Bool {
  @lanes(state.is_owed, state.is_flagged).holds(lane)
}

pub fn Cases.empty() -> Cases { Cases.filled_by((_, _) => Lanes.empty()) }

// A run starts owing nothing, with whatever flags an earlier script left.
pub fn Cases.at_start() -> Cases {
  Cases.filled_by((is_owed, _) => if is_owed { Lanes.empty() } else { Lanes.full() })
}

pub fn Cases.only(lane: Int, state: State) -> Cases {
  Cases.filled_by((is_owed, is_flagged) => {
    is_this = is_owed == state.is_owed and is_flagged == state.is_flagged
    if is_this { Lanes.only(lane) } else { Lanes.empty() }
  })
}

pub fn Cases.has(self, lane: Int, state: State) -> Bool {
  @lanes(state.is_owed, state.is_flagged).has(lane)
}

pub fn Cases.owing(self) -> Lanes {
  @lanes(is_owed: true, is_flagged: false).union(@lanes(is_owed: true, is_flagged: true))
}

pub inline fn Cases.union(self, other: Cases) -> Cases {
  Cases.filled_by((owed, flagged) => @lanes(owed, flagged).union(other.lanes(owed, flagged)))
}

pub inline fn Cases.without(self, lane: Int) -> Cases {
  Cases.filled_by((owed, flagged) => @lanes(owed, flagged).without(Lanes.only(lane)))
}
