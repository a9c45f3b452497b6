// Checks a finished sequence. For each batch of duties it follows every path, with each command
// succeeding and failing, and finds whether a cleanup can be missed, repeated or attempted without
// a setup. It also runs the checks of failures and of order. All that it takes on trust is which
// duties may overtake, and which commands are in a try block.
import ./cases { Cases }
import ./failures { every_fatal_failure_winds_down }
import ./lanes { width }
import ./ordering { Beneath, Setup, is_ordered }
import ./script { DutyId }
import ./sequence { Instruction, Overtaking, Sequence, Target }
import ./slate { Place }
import ./states { State, after, is_allowed }
import ./worklist { Worklist }

// A set of states for each duty of a batch, which has `first` in lane 0, and so on.
pub data States { first: Size, cases: List<Cases> }

pub spec fn States.has(self, duty: DutyId, state: State) -> Bool {
  0 <= state.at < @cases.size and @cases[state.at].holds(duty - @first, state)
}

pub spec fn States.may_owe(self, duty: DutyId, at: Target) -> Bool {
  @has(duty, State { at, is_owed: true, is_flagged: false })
    or @has(duty, State { at, is_owed: true, is_flagged: true })
}

pub type Verified {
  pub readonly sequence: Sequence,
  pub readonly overtakings: Set<Overtaking>,
  // Each duty has its whole batch's states, so that a claim needn't work out which batch it's in.
  // The repeats cost nothing, since only proofs have this list.
  reached: ProofOnly<List<States>>,
  setups: ProofOnly<List<Setup>>,
  beneath: ProofOnly<List<Beneath>>,
}
  claim every_fatal_failure_winds_down(@sequence.instructions)
  claim @reached.size == @sequence.duties.size
  claim every duty, states in @reached { is_safe(@sequence.instructions, duty, states) }
  claim lists_setups(@sequence.instructions, @setups)
  claim every duty, states in @reached { notes_debts(@setups, duty, states) }
  claim @beneath.size == @sequence.duties.size
  claim every newer, beneath in @beneath {
    is_ordered(@sequence.instructions, @setups, @overtakings, newer, beneath)
  }

pub spec fn Verified.can_reach(self, duty: DutyId, state: State) -> Bool {
  0 <= duty < @reached.size and @reached[duty].has(duty, state)
}

pub spec fn Verified.may_be_beneath(self, older: DutyId, newer: DutyId, place: Place) -> Bool {
  0 <= newer < @beneath.size and @beneath[newer].has(place, older)
}

// No setup instruction is missing from the list.
pub spec fn lists_setups(code: [Instruction], setups: [Setup]) -> Bool {
  every at, instruction in code {
    if instruction is :set_up(duty, _, _) {
      any setup in setups { setup.at == at and setup.duty == duty }
    }
  }
}

// Each setup that can run while this duty is owed says so.
pub spec fn notes_debts(setups: [Setup], duty: DutyId, states: States) -> Bool {
  every setup in setups {
    if states.may_owe(duty, setup.at) { setup.owed.has(duty) }
  }
}

// Every run starts in these states, stays in them, and does nothing wrong there.
pub spec fn is_safe(code: [Instruction], duty: DutyId, states: States) -> Bool {
  states.has(duty, State { at: 0, is_owed: false, is_flagged: false })
    and states.has(duty, State { at: 0, is_owed: false, is_flagged: true })
    and every state: State {
      if states.has(duty, state) { is_safe_at(code, duty, states, state) }
    }
}

pub spec fn is_safe_at(code: [Instruction], duty: DutyId, states: States, state: State) -> Bool {
  0 <= state.at < code.size
    and is_allowed(code[state.at], duty, state)
    and leads_into(states, duty, after(code[state.at], duty, state, :straight_on))
    and leads_into(states, duty, after(code[state.at], duty, state, :branching))
    and leads_into(states, duty, after(code[state.at], duty, state, :failing))
}

pub spec fn leads_into(states: States, duty: DutyId, next: State?) -> Bool {
  if next is some(state) { states.has(duty, state) } else { true }
}

// Returns none if some run of the sequence breaks a promise, or leaves the sequence.
pub fn verify(take sequence: Sequence, take overtakings: Set<Overtaking>) -> Verified? {
  claim if result is some(verified) {
    verified.sequence == old sequence and verified.overtakings == old overtakings
  }

  if not failures.check(sequence.instructions) { return none }

  var setups = find_setups(sequence.instructions)
  var reached: ProofOnly<List<States>> = proof_only([])
  var first = 0
  while first < sequence.duties.size {
    invariant reached.size == first and first <= sequence.duties.size
    invariant every duty, states in reached { is_safe(sequence.instructions, duty, states) }

    // Noting a later batch forgets no debt of an earlier one.
    invariant every duty, states in reached { notes_debts(setups, duty, states) }

    end = min(first + width, sequence.duties.size)
    states = try explore(sequence.instructions, first)
    note_debts(edit setups, states)
    for _ in first..end { reached = proof_only(reached + [states]) }
    first = end
  }

  beneath =
    try ordering.explore_all(sequence.instructions, setups, overtakings, sequence.duties.size)
  Verified { sequence, overtakings, reached, setups: proof_only(setups), beneath }
}

fn find_setups(code: [Instruction]) -> List<Setup> {
  claim lists_setups(code, result)

  var setups = List<Setup>()
  for at, instruction in code {
    if instruction is :set_up(duty, _, _) { setups.push(Setup { at, duty, owed: [] }) }
  }

  setups
}

fn note_debts(edit setups: List<Setup>, states: States) {
  claim setups.size == (old setups).size
  claim every index, setup in setups {
    setup.at == (old setups)[index].at
      and setup.duty == (old setups)[index].duty
      and every duty: DutyId {
        if (old setups)[index].owed.has(duty) or states.may_owe(duty, setup.at) {
          setup.owed.has(duty)
        }
      }
  }

  for edit setup in setups { note_debts_at(edit setup.owed, states, setup.at) }
}

fn note_debts_at(edit owed: List<DutyId>, states: States, at: Target) {
  claim every duty: DutyId {
    if (old owed).has(duty) or states.may_owe(duty, at) { owed.has(duty) }
  }

  lanes = states.cases[at].owing()
  if lanes.is_empty() { return }
  for lane in 0..width {
    invariant every duty: DutyId {
      if (old owed).has(duty) or duty < states.first + lane and lanes.holds(duty - states.first) {
        owed.has(duty)
      }
    }

    if lanes.has(lane) { owed.push(states.first + lane) }
  }
}

// Follows the batch of duties that starts with `first`.
fn explore(code: [Instruction], first: Size) -> States? {
  claim if result is some(states) {
    states.first == first and every duty in first..first + width { is_safe(code, duty, states) }
  }

  found = States { first, cases: List.filled(code.size, Cases.empty()) }
  var search = Search { found, waiting: Worklist.new() }
  if not search.visit(0, Cases.at_start()) { return none }

  while search.waiting.pop() is some(at) {
    invariant every duty in first..first + width {
      search.found.has(duty, State { at: 0, is_owed: false, is_flagged: false })
        and search.found.has(duty, State { at: 0, is_owed: false, is_flagged: true })
    }

    invariant every duty: DutyId {
      every state: State {
        if search.found.has(duty, state) {
          search.waiting.has(state.at) or is_safe_at(code, duty, search.found, state)
        }
      }
    }

    if not search.follow(code, at) { return none }
  }

  search.found
}

type Search { found: States, waiting: Worklist }

// Nothing is forgotten, and each instruction that has gained a state is waiting for another look.
spec fn Search.grew_from(self, earlier: Search) -> Bool {
  @found.first == earlier.found.first
    and @found.cases.size == earlier.found.cases.size
    and (every at: Target {
      if earlier.waiting.has(at) { @waiting.has(at) }
    })
    and every duty: DutyId {
      every state: State {
        if earlier.found.has(duty, state) {
          @found.has(duty, state)
        } else {
          not @found.has(duty, state) or @waiting.has(state.at)
        }
      }
    }
}

// Takes each state that's been found at an instruction one step on. Returns false if one is unsafe.
inline fn Search.follow(edit self, code: [Instruction], at: Target) -> Bool {
  claim @grew_from(old self)
  claim every duty: DutyId {
    every state: State {
      if result and state.at == at and (old @found).has(duty, state) {
        is_safe_at(code, duty, @found, state)
      }
    }
  }

  var cases = @found.cases[at]
  if subject(code[at]) is some(duty) and @found.first <= duty < @found.first + width {
    if not @follow_subject(code, at, duty, cases) { return false }
    cases = cases.without(duty - @found.first)
  }

  @follow_others(code, at, cases)
}

// Returns the one duty whose state the instruction can change or depend on, unless it's a stop.
fn subject(instruction: Instruction) -> DutyId? {
  match instruction {
    :set_up(duty, _, _) | :clean_up(duty, _) => duty
    :write(:owed(duty), _) | :jump_unless(:owed(duty), _) => duty
    else => none
  }
}

fn Search.follow_subject(
  edit self,
  code: [Instruction],
  at: Target,
  duty: DutyId,
  cases: Cases,
) -> Bool {
  claim @grew_from(old self)
  claim every state: State {
    if result and state.at == at and cases.holds(duty - @found.first, state) {
      is_safe_at(code, duty, @found, state)
    }
  }

  instruction = code[at]
  possible = State.all_at(at)
  for index, state in possible {
    invariant every earlier in possible[..index] {
      if cases.holds(duty - @found.first, earlier) { is_safe_at(code, duty, @found, earlier) }
    }

    if not cases.has(duty - @found.first, state) { continue }
    if not is_allowed(instruction, duty, state) { return false }
    if not @visit_state(duty, after(instruction, duty, state, :straight_on)) { return false }
    if not @visit_state(duty, after(instruction, duty, state, :branching)) { return false }
    if not @visit_state(duty, after(instruction, duty, state, :failing)) { return false }
  }

  true
}

fn Search.visit_state(edit self, duty: DutyId, next: State?) -> Bool {
  claim @grew_from(old self)
  claim if result and @found.first <= duty < @found.first + width { leads_into(@found, duty, next) }

  state = next else return true
  @visit(state.at, Cases.only(duty - @found.first, state))
}

// The other duties go every way that the instruction can, and stay as they are.
inline fn Search.follow_others(edit self, code: [Instruction], at: Target, cases: Cases) -> Bool {
  claim @grew_from(old self)
  claim every duty: DutyId {
    every state: State {
      if result
          and state.at == at
          and cases.holds(duty - @found.first, state)
          and subject(code[at]) != duty {
        is_safe_at(code, duty, @found, state)
      }
    }
  }

  match code[at] {
    :run(_, to) | :set_up(_, _, to) | :clean_up(_, to) | :jump_unless(_, to) =>
      @visit(at + 1, cases) and @visit(to, cases)
    :ask(_, on_no, on_failure) =>
      @visit(at + 1, cases) and @visit(on_no, cases) and @visit(on_failure, cases)
    :write(_, _) => @visit(at + 1, cases)
    :jump(to) => @visit(to, cases)
    :stop(_) => cases.owing().is_empty()
  }
}

// Returns false if the place is outside the sequence.
inline fn Search.visit(edit self, at: Target, cases: Cases) -> Bool {
  claim @grew_from(old self)
  claim every duty: DutyId {
    every state: State {
      if result and state.at == at and cases.holds(duty - @found.first, state) {
        @found.has(duty, state)
      }
    }
  }

  if not 0 <= at < @found.cases.size { return false }
  known = @found.cases[at]
  merged = known.union(cases)
  if merged != known {
    @found.cases[at] = merged
    @waiting.add(at)
  }

  true
}
