// Checks a finished sequence. For each duty it follows every path, with each command succeeding and
// failing, and finds whether a cleanup can be missed, repeated or attempted without a setup. It
// also runs the checks of failures and of order. All that it takes on trust is which duties may
// overtake, and which commands are in a try block.
import ./failures { every_fatal_failure_winds_down }
import ./ordering { Beneath, Place, Setup, is_ordered }
import ./script { DutyId }
import ./sequence { Instruction, Overtaking, Sequence, Target, Way }

// Where a run is, whether it owes one duty's cleanup, and whether that duty's `owed` flag is set.
// Any other flag is taken to go both ways.
pub data State { at: Target, is_owed: Bool, is_flagged: Bool }

// A set of states, with four cases for each instruction.
pub data States { cases: List<[Bool; 4]> }

pub type Verified {
  pub readonly sequence: Sequence,
  pub readonly overtakings: Set<Overtaking>,
  reached: ProofOnly<List<States>>,
  setups: ProofOnly<List<Setup>>,
  beneath: ProofOnly<List<Beneath>>,
}
  claim every_fatal_failure_winds_down(@sequence.instructions)
  claim @reached.size == @sequence.duties.size
  claim every duty, states in @reached { is_safe(@sequence.instructions, duty, states) }
  claim lists_setups(@sequence.instructions, @setups)
  claim every duty, states in @reached { notes_debts(@setups, duty, states) }
  claim @beneath.size == @sequence.duties.size
  claim every newer, beneath in @beneath {
    is_ordered(@sequence.instructions, @setups, @overtakings, newer, beneath)
  }

pub spec fn Verified.can_reach(self, duty: DutyId, state: State) -> Bool {
  0 <= duty < @reached.size and @reached[duty].has(state)
}

pub spec fn Verified.may_be_beneath(self, older: DutyId, newer: DutyId, place: Place) -> Bool {
  0 <= newer < @beneath.size and @beneath[newer].has(place, older)
}

// No setup instruction is missing from the list.
pub spec fn lists_setups(code: [Instruction], setups: [Setup]) -> Bool {
  every at, instruction in code {
    if instruction is :set_up(duty, _, _) {
      any setup in setups { setup.at == at and setup.duty == duty }
    }
  }
}

// Each setup that can run while this duty is owed says so.
pub spec fn notes_debts(setups: [Setup], duty: DutyId, states: States) -> Bool {
  every setup in setups {
    if states.may_owe(setup.at) { setup.owed.has(duty) }
  }
}

// Every run starts in these states, stays in them, and does nothing wrong there.
pub spec fn is_safe(code: [Instruction], duty: DutyId, states: States) -> Bool {
  states.has(State { at: 0, is_owed: false, is_flagged: false })
    and states.has(State { at: 0, is_owed: false, is_flagged: true })
    and every state: State {
      if states.has(state) { is_safe_at(code, duty, states, state) }
    }
}

pub spec fn is_safe_at(code: [Instruction], duty: DutyId, states: States, state: State) -> Bool {
  0 <= state.at < code.size
    and is_allowed(code[state.at], duty, state)
    and leads_into(states, after(code[state.at], duty, state, :straight_on))
    and leads_into(states, after(code[state.at], duty, state, :branching))
    and leads_into(states, after(code[state.at], duty, state, :failing))
}

pub spec fn leads_into(states: States, next: State?) -> Bool {
  if next is some(state) { states.has(state) } else { true }
}

// Returns none if some run of the sequence breaks a promise, or leaves the sequence.
pub fn verify(take sequence: Sequence, take overtakings: Set<Overtaking>) -> Verified? {
  claim if result is some(verified) {
    verified.sequence == old sequence and verified.overtakings == old overtakings
  }

  if not failures.check(sequence.instructions) { return none }

  var setups = find_setups(sequence.instructions)
  var reached: ProofOnly<List<States>> = proof_only([])
  for duty in 0..sequence.duties.size {
    states = try explore(sequence.instructions, duty)
    note_debts(edit setups, duty, states)
    reached = proof_only(reached + [states])
  }

  var beneath: ProofOnly<List<Beneath>> = proof_only([])
  for newer in 0..sequence.duties.size {
    found = try ordering.explore(sequence.instructions, setups, overtakings, newer)
    beneath = proof_only(beneath + [found])
  }

  Verified { sequence, overtakings, reached, setups: proof_only(setups), beneath }
}

fn find_setups(code: [Instruction]) -> List<Setup> {
  claim lists_setups(code, result)

  var setups = List<Setup>()
  for at, instruction in code {
    if instruction is :set_up(duty, _, _) { setups.push(Setup { at, duty, owed: [] }) }
  }

  setups
}

fn note_debts(edit setups: List<Setup>, duty: DutyId, states: States) {
  for edit setup in setups {
    if states.may_owe(setup.at) { setup.owed.push(duty) }
  }
}

fn explore(code: [Instruction], duty: DutyId) -> States? {
  claim if result is some(states) { is_safe(code, duty, states) }

  var search = Search { found: States { cases: List.filled(code.size, [false; 4]) }, waiting: [] }
  if not search.visit(State { at: 0, is_owed: false, is_flagged: false }) { return none }
  if not search.visit(State { at: 0, is_owed: false, is_flagged: true }) { return none }

  while search.waiting.pop() is some(state) {
    invariant every each: State {
      if search.found.has(each) {
        search.waiting.has(each) or is_safe_at(code, duty, search.found, each)
      }
    }

    instruction = code[state.at]
    if not is_allowed(instruction, duty, state) { return none }
    if not search.visit(after(instruction, duty, state, :straight_on)) { return none }
    if not search.visit(after(instruction, duty, state, :branching)) { return none }
    if not search.visit(after(instruction, duty, state, :failing)) { return none }
  }

  search.found
}

type Search { found: States, waiting: List<State> }

// Returns false if the state is outside the sequence.
fn Search.visit(edit self, next: State?) -> Bool {
  claim if result { leads_into(@found, next) }
  claim every each: State {
    if (old @found).has(each) { @found.has(each) }
  }

  claim every each: State {
    if (old @waiting).has(each) { @waiting.has(each) }
  }

  claim every each: State {
    if @found.has(each) { (old @found).has(each) or @waiting.has(each) }
  }

  state = next else return true
  if not 0 <= state.at < @found.cases.size { return false }
  if not @found.has(state) {
    @found.cases[state.at][state.case()] = true
    @waiting.push(state)
  }

  true
}

pub fn States.has(self, state: State) -> Bool {
  0 <= state.at < @cases.size and @cases[state.at][state.case()]
}

pub fn States.may_owe(self, at: Target) -> Bool {
  @has(State { at, is_owed: true, is_flagged: false })
    or @has(State { at, is_owed: true, is_flagged: true })
}

fn State.case(self) -> Int {
  (if @is_owed { 2 } else { 0 }) + (if @is_flagged { 1 } else { 0 })
}

pub fn is_allowed(instruction: Instruction, duty: DutyId, state: State) -> Bool {
  match instruction {
    :set_up(which, _, _) if which == duty => not state.is_owed
    :clean_up(which, _) if which == duty => state.is_owed
    :jump_unless(:owed(which), _) if which == duty => state.is_flagged == state.is_owed
    :stop(_) => not state.is_owed
    else => true
  }
}

// Returns none if the instruction can't go that way.
pub fn after(instruction: Instruction, duty: DutyId, state: State, way: Way) -> State? {
  onward = State { ..state, at: state.at + 1 }
  match (instruction, way) {
    (:set_up(which, _, _), :straight_on) if which == duty => State { ..onward, is_owed: true }
    (:clean_up(which, _), :straight_on) if which == duty => State { ..onward, is_owed: false }
    (:clean_up(which, at), :failing) if which == duty => State { ..state, at, is_owed: false }
    (:write(:owed(which), is_flagged), :straight_on) if which == duty => State {
      ..onward,
      is_flagged,
    }
    (:jump_unless(:owed(which), _), :straight_on) if which == duty and not state.is_flagged => none
    (:jump_unless(:owed(which), _), :branching) if which == duty and state.is_flagged => none
    (:jump(_) | :stop(_), :straight_on) => none
    (_, :straight_on) => onward
    (:ask(_, at, _) | :jump(at) | :jump_unless(_, at), :branching) => State { ..state, at }
    (:run(_, at) | :set_up(_, _, at) | :clean_up(_, at) | :ask(_, _, at), :failing) => State {
      ..state,
      at,
    }
    (_, :branching | :failing) => none
  }
}
