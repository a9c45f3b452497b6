// Checks a finished sequence. For each batch of duties it follows every path, with each command
// succeeding and failing, and finds whether a cleanup can be missed, repeated or attempted without
// a setup. It also runs the checks of failures and of order. All that it takes on trust is which
// duties may overtake, and which commands are in a try block.
import ./failures { every_fatal_failure_winds_down }
import ./lanes { Lanes, width }
import ./ordering { Beneath, Place, Setup, is_ordered }
import ./script { DutyId }
import ./sequence { Instruction, Overtaking, Sequence, Target, Way }
import ./worklist { Worklist }

// Where a run is, whether it owes one duty's cleanup, and whether that duty's `owed` flag is set.
// Any other flag is taken to go both ways.
pub data State { at: Target, is_owed: Bool, is_flagged: Bool }

// A set of states for each duty of a batch, which has `first` in lane 0, and so on.
pub data States { first: Size, cases: List<Cases> }

// The lanes whose duties can be in each of the four states that an instruction has.
pub type Cases = [Lanes; 4]

pub type Verified {
  pub readonly sequence: Sequence,
  pub readonly overtakings: Set<Overtaking>,
  reached: ProofOnly<List<States>>,
  setups: ProofOnly<List<Setup>>,
  beneath: ProofOnly<List<Beneath>>,
}
  claim every_fatal_failure_winds_down(@sequence.instructions)
  claim @reached.size == @sequence.duties.size
  claim every duty, states in @reached { is_safe(@sequence.instructions, duty, states) }
  claim lists_setups(@sequence.instructions, @setups)
  claim every duty, states in @reached { notes_debts(@setups, duty, states) }
  claim @beneath.size == @sequence.duties.size
  claim every newer, beneath in @beneath {
    is_ordered(@sequence.instructions, @setups, @overtakings, newer, beneath)
  }

pub spec fn Verified.can_reach(self, duty: DutyId, state: State) -> Bool {
  0 <= duty < @reached.size and @reached[duty].has(duty, state)
}

pub spec fn Verified.may_be_beneath(self, older: DutyId, newer: DutyId, place: Place) -> Bool {
  0 <= newer < @beneath.size and @beneath[newer].has(place, older)
}

// No setup instruction is missing from the list.
pub spec fn lists_setups(code: [Instruction], setups: [Setup]) -> Bool {
  every at, instruction in code {
    if instruction is :set_up(duty, _, _) {
      any setup in setups { setup.at == at and setup.duty == duty }
    }
  }
}

// Each setup that can run while this duty is owed says so.
pub spec fn notes_debts(setups: [Setup], duty: DutyId, states: States) -> Bool {
  every setup in setups {
    if states.may_owe(duty, setup.at) { setup.owed.has(duty) }
  }
}

// Every run starts in these states, stays in them, and does nothing wrong there.
pub spec fn is_safe(code: [Instruction], duty: DutyId, states: States) -> Bool {
  states.has(duty, State { at: 0, is_owed: false, is_flagged: false })
    and states.has(duty, State { at: 0, is_owed: false, is_flagged: true })
    and every state: State {
      if states.has(duty, state) { is_safe_at(code, duty, states, state) }
    }
}

pub spec fn is_safe_at(code: [Instruction], duty: DutyId, states: States, state: State) -> Bool {
  0 <= state.at < code.size
    and is_allowed(code[state.at], duty, state)
    and leads_into(states, duty, after(code[state.at], duty, state, :straight_on))
    and leads_into(states, duty, after(code[state.at], duty, state, :branching))
    and leads_into(states, duty, after(code[state.at], duty, state, :failing))
}

pub spec fn leads_into(states: States, duty: DutyId, next: State?) -> Bool {
  if next is some(state) { states.has(duty, state) } else { true }
}

// Returns none if some run of the sequence breaks a promise, or leaves the sequence.
pub fn verify(take sequence: Sequence, take overtakings: Set<Overtaking>) -> Verified? {
  claim if result is some(verified) {
    verified.sequence == old sequence and verified.overtakings == old overtakings
  }

  if not failures.check(sequence.instructions) { return none }

  var setups = find_setups(sequence.instructions)
  var reached: ProofOnly<List<States>> = proof_only([])
  var first = 0
  while first < sequence.duties.size {
    invariant reached.size == first and first <= sequence.duties.size
    invariant every duty, states in reached { is_safe(sequence.instructions, duty, states) }
    invariant every duty, states in reached { notes_debts(setups, duty, states) }

    end = min(first + width, sequence.duties.size)
    states = try explore(sequence.instructions, first)
    note_debts(edit setups, states)
    for _ in first..end { reached = proof_only(reached + [states]) }
    first = end
  }

  beneath =
    try ordering.explore_all(sequence.instructions, setups, overtakings, sequence.duties.size)
  Verified { sequence, overtakings, reached, setups: proof_only(setups), beneath }
}

fn find_setups(code: [Instruction]) -> List<Setup> {
  claim lists_setups(code, result)

  var setups = List<Setup>()
  for at, instruction in code {
    if instruction is :set_up(duty, _, _) { setups.push(Setup { at, duty, owed: [] }) }
  }

  setups
}

fn note_debts(edit setups: List<Setup>, states: States) {
  claim setups.size == (old setups).size
  claim every index, setup in setups {
    setup.at == (old setups)[index].at
      and setup.duty == (old setups)[index].duty
      and every duty: DutyId {
        if (old setups)[index].owed.has(duty) or states.may_owe(duty, setup.at) {
          setup.owed.has(duty)
        }
      }
  }

  for edit setup in setups { note_debts_at(edit setup.owed, states, setup.at) }
}

fn note_debts_at(edit owed: List<DutyId>, states: States, at: Target) {
  claim every duty: DutyId {
    if (old owed).has(duty) or states.may_owe(duty, at) { owed.has(duty) }
  }

  lanes = owing(states.cases[at])
  if lanes.is_empty() { return }
  for lane in 0..width {
    invariant every duty: DutyId {
      if (old owed).has(duty) or duty < states.first + lane and lanes.holds(duty - states.first) {
        owed.has(duty)
      }
    }

    if lanes.has(lane) { owed.push(states.first + lane) }
  }
}

// Follows the batch of duties that starts with `first`.
fn explore(code: [Instruction], first: Size) -> States? {
  claim if result is some(states) {
    states.first == first and every duty in first..first + width { is_safe(code, duty, states) }
  }

  found = States { first, cases: List.filled(code.size, [Lanes.empty(); 4]) }
  var search = Search { found, waiting: Worklist.new() }
  if not search.visit(0, [Lanes.full(), Lanes.full(), Lanes.empty(), Lanes.empty()]) { return none }

  while search.waiting.pop() is some(at) {
    invariant every duty in first..first + width {
      search.found.has(duty, State { at: 0, is_owed: false, is_flagged: false })
        and search.found.has(duty, State { at: 0, is_owed: false, is_flagged: true })
    }

    invariant every duty: DutyId {
      every state: State {
        if search.found.has(duty, state) {
          search.waiting.has(state.at) or is_safe_at(code, duty, search.found, state)
        }
      }
    }

    if not search.follow(code, at) { return none }
  }

  search.found
}

type Search { found: States, waiting: Worklist }

// Nothing is forgotten, and each instruction that has gained a state is waiting for another look.
spec fn Search.grew_from(self, earlier: Search) -> Bool {
  @found.first == earlier.found.first
    and @found.cases.size == earlier.found.cases.size
    and (every at: Target {
      if earlier.waiting.has(at) { @waiting.has(at) }
    })
    and every duty: DutyId {
      every state: State {
        if earlier.found.has(duty, state) {
          @found.has(duty, state)
        } else {
          not @found.has(duty, state) or @waiting.has(state.at)
        }
      }
    }
}

// Takes each state that's been found at an instruction one step on. Returns false if one is unsafe.
inline fn Search.follow(edit self, code: [Instruction], at: Target) -> Bool {
  claim @grew_from(old self)
  claim every duty: DutyId {
    every state: State {
      if result and state.at == at and (old @found).has(duty, state) {
        is_safe_at(code, duty, @found, state)
      }
    }
  }

  var cases = @found.cases[at]
  if subject(code[at]) is some(duty) and @found.first <= duty < @found.first + width {
    if not @follow_subject(code, at, duty, cases) { return false }
    own = Lanes.only(duty - @found.first)
    cases = [
      cases[0].without(own),
      cases[1].without(own),
      cases[2].without(own),
      cases[3].without(own),
    ]
  }

  @follow_others(code, at, cases)
}

// Returns the one duty whose state the instruction can change or depend on, unless it's a stop.
fn subject(instruction: Instruction) -> DutyId? {
  match instruction {
    :set_up(duty, _, _) | :clean_up(duty, _) => duty
    :write(:owed(duty), _) | :jump_unless(:owed(duty), _) => duty
    else => none
  }
}

fn Search.follow_subject(
  edit self,
  code: [Instruction],
  at: Target,
  duty: DutyId,
  cases: Cases,
) -> Bool {
  claim @grew_from(old self)
  claim every state: State {
    if result and state.at == at and cases[state.case()].holds(duty - @found.first) {
      is_safe_at(code, duty, @found, state)
    }
  }

  instruction = code[at]
  for case, lanes in cases {
    invariant every each: State {
      if each.at == at and each.case() < case and cases[each.case()].holds(duty - @found.first) {
        is_safe_at(code, duty, @found, each)
      }
    }

    if not lanes.has(duty - @found.first) { continue }
    state = State { at, is_owed: case >= 2, is_flagged: case % 2 == 1 }
    if not is_allowed(instruction, duty, state) { return false }
    if not @visit_state(duty, after(instruction, duty, state, :straight_on)) { return false }
    if not @visit_state(duty, after(instruction, duty, state, :branching)) { return false }
    if not @visit_state(duty, after(instruction, duty, state, :failing)) { return false }
  }

  true
}

fn Search.visit_state(edit self, duty: DutyId, next: State?) -> Bool {
  claim @grew_from(old self)
  claim if result and @found.first <= duty < @found.first + width { leads_into(@found, duty, next) }

  state = next else return true
  var cases = [Lanes.empty(); 4]
  cases[state.case()] = Lanes.only(duty - @found.first)
  @visit(state.at, cases)
}

// The other duties go every way that the instruction can, and stay as they are.
inline fn Search.follow_others(edit self, code: [Instruction], at: Target, cases: Cases) -> Bool {
  claim @grew_from(old self)
  claim every duty: DutyId {
    every state: State {
      if result
          and state.at == at
          and cases[state.case()].holds(duty - @found.first)
          and subject(code[at]) != duty {
        is_safe_at(code, duty, @found, state)
      }
    }
  }

  match code[at] {
    :run(_, to) | :set_up(_, _, to) | :clean_up(_, to) | :jump_unless(_, to) =>
      @visit(at + 1, cases) and @visit(to, cases)
    :ask(_, on_no, on_failure) =>
      @visit(at + 1, cases) and @visit(on_no, cases) and @visit(on_failure, cases)
    :write(_, _) => @visit(at + 1, cases)
    :jump(to) => @visit(to, cases)
    :stop(_) => owing(cases).is_empty()
  }
}

// Returns false if the place is outside the sequence.
inline fn Search.visit(edit self, at: Target, cases: Cases) -> Bool {
  claim @grew_from(old self)
  claim every duty: DutyId {
    every state: State {
      if result and state.at == at and cases[state.case()].holds(duty - @found.first) {
        @found.has(duty, state)
      }
    }
  }

  if not 0 <= at < @found.cases.size { return false }
  known = @found.cases[at]
  merged = [
    known[0].union(cases[0]),
    known[1].union(cases[1]),
    known[2].union(cases[2]),
    known[3].union(cases[3]),
  ]
  if merged != known {
    @found.cases[at] = merged
    @waiting.add(at)
  }

  true
}

fn owing(cases: Cases) -> Lanes { cases[2].union(cases[3]) }

pub spec fn States.has(self, duty: DutyId, state: State) -> Bool {
  0 <= state.at < @cases.size and @cases[state.at][state.case()].holds(duty - @first)
}

pub spec fn States.may_owe(self, duty: DutyId, at: Target) -> Bool {
  @has(duty, State { at, is_owed: true, is_flagged: false })
    or @has(duty, State { at, is_owed: true, is_flagged: true })
}

fn State.case(self) -> Int {
  (if @is_owed { 2 } else { 0 }) + (if @is_flagged { 1 } else { 0 })
}

pub fn is_allowed(instruction: Instruction, duty: DutyId, state: State) -> Bool {
  match instruction {
    :set_up(which, _, _) if which == duty => not state.is_owed
    :clean_up(which, _) if which == duty => state.is_owed
    :jump_unless(:owed(which), _) if which == duty => state.is_flagged == state.is_owed
    :stop(_) => not state.is_owed
    else => true
  }
}

// Returns none if the instruction can't go that way.
pub fn after(instruction: Instruction, duty: DutyId, state: State, way: Way) -> State? {
  onward = State { ..state, at: state.at + 1 }
  match (instruction, way) {
    (:set_up(which, _, _), :straight_on) if which == duty => State { ..onward, is_owed: true }
    (:clean_up(which, _), :straight_on) if which == duty => State { ..onward, is_owed: false }
    (:clean_up(which, at), :failing) if which == duty => State { ..state, at, is_owed: false }
    (:write(:owed(which), is_flagged), :straight_on) if which == duty => State {
      ..onward,
      is_flagged,
    }
    (:jump_unless(:owed(which), _), :straight_on) if which == duty and not state.is_flagged => none
    (:jump_unless(:owed(which), _), :branching) if which == duty and state.is_flagged => none
    (:jump(_) | :stop(_), :straight_on) => none
    (_, :straight_on) => onward
    (:ask(_, at, _) | :jump(at) | :jump_unless(_, at), :branching) => State { ..state, at }
    (:run(_, at) | :set_up(_, _, at) | :clean_up(_, at) | :ask(_, _, at), :failing) => State {
      ..state,
      at,
    }
    (_, :branching | :failing) => none
  }
}
