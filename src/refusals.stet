// Words the faults that src/ownership.stet finds, and searches for the lines to blame.
import bitset { BitSet }
import ./debts { Debt, Debts, oldest_first }
import ./flow { Flow, StepId }
import ./ownership { Fault, follow }
import ./script { Level, Mistake }

pub fn explain(fault: Fault, flow: Flow) -> Mistake {
  match fault {
    :name_in_use(setup, debt) => {
      :set_up(duty, _, command, _, _) = flow.steps[setup] else panic("only a setup takes a name")
      name = flow.duties[duty].name
      earlier = line_left_waiting(flow, debt.value, setup)
      message = "{name} may still be waiting for its cleanup, from line {earlier}"
      Mistake { line: command.line, message }
    }
    :no_order(meeting, stuck) => {
      blamed = to_blame(stuck)
      names = blamed.map(debt => flow.duties[debt.duty].name).join(", ")
      message = "paths that meet have set these up in different orders: {names}"
      Mistake { line: line_left_waiting(flow, blamed[0].value, meeting), message }
    }
    :nothing_to_hand(name, line) => {
      message = "nothing named {name} is waiting for its cleanup here"
      Mistake { line, message }
    }
  }
}

// A debt isn't to blame if the others still have no order without it.
fn to_blame(stuck: Debts) -> Debts {
  var blamed = stuck
  for _, spared in reverse stuck {
    (_, still_stuck) = oldest_first(blamed.filter(debt => debt.duty != spared.duty))
    if not still_stuck.is_empty() { blamed = still_stuck }
  }

  blamed
}

// Returns the line of the first of a debt's setups that some path leaves waiting at `goal`. A debt
// mixes setups that different blocks hold, so each has to be followed by itself.
fn line_left_waiting(flow: Flow, debt: Debt, goal: StepId) -> Int {
  var search = Search { flow, goal, outermost: List.filled(flow.steps.size, none) }
  for _, step in reverse flow.steps {
    :set_up(duty, holder, command, next, _) = step else continue

    // An earlier setup isn't part of this debt, though a later pass of a loop might add it.
    if duty != debt.duty or command.line < debt.first_line { continue }
    if search.reaches_goal(next, Debt.new(duty, holder, command.line, BitSet.new())) {
      return command.line
    }
  }

  panic("a debt is only there if some path owes it")
}

type Search {
  flow: read Flow,
  goal: StepId,
  // The outermost block that has held the duty at each step. A setup that's held no further out
  // can get no further from there.
  outermost: List<Level?>,
}

// Follows one setup's debt along each path, without merging them.
fn Search.reaches_goal(edit self, start: StepId, take debt: Debt) -> Bool {
  duties = @flow.duties
  name = duties[debt.duty].name
  var pending: List<(StepId, Debts)> = [(start, [Frozen.of(debt)])]
  while pending.pop() is some((at, debts)) {
    if at == @goal { return true }
    holder = debts[0].holders[0]
    if @outermost[at] is some(earlier) and earlier <= holder { continue }
    @outermost[at] = holder

    follow(@flow.steps[at], debts, duties, (next, take after) => {
      // A path ends once it has cleaned up, or has set the same name up again.
      after.retain(each => duties[each.duty].name == name)
      if after.size == 1 { pending.push((next, after)) }
    })
  }

  false
}
