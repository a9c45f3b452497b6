// The rules that pair each setup with one cleanup, for one duty in one run: what an instruction may
// do, and where that leaves the run. src/verifier.stet checks a sequence against them.
import ./script { DutyId }
import ./sequence { Instruction, Target, Way }

// Where a run is, whether it owes one duty's cleanup, and whether that duty's `owed` flag is set.
// Any other flag is taken to go both ways.
pub data State { at: Target, is_owed: Bool, is_flagged: Bool }

pub fn State.all_at(at: Target) -> [State; 4] {
  claim every state: State { result.has(state) == (state.at == at) }

  [
    State { at, is_owed: false, is_flagged: false },
    State { at, is_owed: false, is_flagged: true },
    State { at, is_owed: true, is_flagged: false },
    State { at, is_owed: true, is_flagged: true },
  ]
}

pub fn is_allowed(instruction: Instruction, duty: DutyId, state: State) -> Bool {
  match instruction {
    :set_up(which, _, _) if which == duty => not state.is_owed
    :clean_up(which, _) if which == duty => state.is_owed
    :jump_unless(:owed(which), _) if which == duty => state.is_flagged == state.is_owed
    :stop(_) => not state.is_owed
    else => true
  }
}

// Returns none if the instruction can't go that way.
pub fn after(instruction: Instruction, duty: DutyId, state: State, way: Way) -> State? {
  onward = State { ..state, at: state.at + 1 }
  match (instruction, way) {
    (:set_up(which, _, _), :straight_on) if which == duty => State { ..onward, is_owed: true }
    (:clean_up(which, _), :straight_on) if which == duty => State { ..onward, is_owed: false }
    (:clean_up(which, at), :failing) if which == duty => State { ..state, at, is_owed: false }
    (:write(:owed(which), is_flagged), :straight_on) if which == duty => State {
      ..onward,
      is_flagged,
    }
    (:jump_unless(:owed(which), _), :straight_on) if which == duty and not state.is_flagged => none
    (:jump_unless(:owed(which), _), :branching) if which == duty and state.is_flagged => none
    (:jump(_) | :stop(_), :straight_on) => none
    (_, :straight_on) => onward
    (:ask(_, at, _) | :jump(at) | :jump_unless(_, at), :branching) => State { ..state, at }
    (:run(_, at) | :set_up(_, _, at) | :clean_up(_, at) | :ask(_, _, at), :failing) => State {
      ..state,
      at,
    }
    (_, :branching | :failing) => none
  }
}
