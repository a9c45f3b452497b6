// Words the faults that src/ownership.stet finds, and searches for the lines to blame.
import ./flow { Flow, StepId }
import ./ownership { Debt, Debts, Fault, oldest_first, successors }
import ./script { Level, Mistake }

pub fn explain(fault: Fault, flow: Flow) -> Mistake {
  match fault {
    :name_in_use(setup, debt) => {
      :set_up(duty, _, command, _, _) = flow.steps[setup] else panic("only a setup takes a name")
      name = flow.duties[duty].name
      earlier = line_left_waiting(flow, debt.value, setup)
      message = "{name} may still be waiting for its cleanup, from line {earlier}"
      Mistake { line: command.line, message }
    }
    :no_order(meeting, stuck) => {
      blamed = to_blame(stuck)
      names = blamed.map(debt => flow.duties[debt.duty].name).join(", ")
      message = "paths that meet have set these up in different orders: {names}"
      Mistake { line: line_left_waiting(flow, blamed[0].value, meeting), message }
    }
    :nothing_to_hand(name, line) => {
      message = "nothing named {name} is waiting for its cleanup here"
      Mistake { line, message }
    }
  }
}

// A debt isn't to blame if the others still have no order without it.
fn to_blame(stuck: Debts) -> Debts {
  var blamed = stuck
  for _, spared in reverse stuck {
    (_, still_stuck) = oldest_first(blamed.filter(debt => debt.duty != spared.duty))
    if not still_stuck.is_empty() { blamed = still_stuck }
  }

  blamed
}

// One setup, on one path.
data Waiting { at: StepId, holder: Level, line: Int }

// Returns the first line, from the debt's own on, whose setup some path leaves waiting at `goal`.
// The debt can't tell, since it mixes setups that different blocks hold.
fn line_left_waiting(flow: Flow, debt: Debt, goal: StepId) -> Int {
  name = flow.duties[debt.duty].name
  var pending = List<Waiting>()
  for step in flow.steps {
    if step is :set_up(duty, holder, command, next, _)
        and duty == debt.duty
        and command.line >= debt.line {
      pending.push(Waiting { at: next, holder, line: command.line })
    }
  }

  // A setup that's held further in gets no further than one that has been followed from here.
  var outermost = Map<StepId, Level>()
  while pending.pop() is some(waiting) {
    if waiting.at == goal { return waiting.line }
    if outermost.get(waiting.at) is some(holder) and holder <= waiting.holder { continue }
    outermost[waiting.at] = waiting.holder

    step = flow.steps[waiting.at]
    match step {
      :leave(level, _) if waiting.holder >= level => {}
      :hand(handed, holder, _, at) if handed == name =>
        pending.push(Waiting { ..waiting, at, holder })
      :set_up(duty, _, _, _, caught) if flow.duties[duty].name == name => if caught is some(at) {
        pending.push(Waiting { ..waiting, at })
      }
      else => for at in successors(step) { pending.push(Waiting { ..waiting, at }) }
    }
  }

  panic("a debt is only there if some path owes it")
}
