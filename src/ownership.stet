// Works out, for each step, which cleanups may be owed there and which blocks may hold them.
import ./debts { Debt, Debts, after_handing, after_leaving, after_setup, merge }
import ./flow { Flow, Step, StepId }
import ./script { Duty }

// Why a script's cleanups can't be worked out. src/refusals.stet puts these into words.
pub type Fault =
  | name_in_use(setup: StepId, Frozen<Debt>)
  | no_order(meeting: StepId, stuck: Debts)
  | nothing_to_hand(name: Text, line: Int)

// Returns what's owed on reaching each step, or none for a step that no path reaches.
pub fn analyze(flow: Flow) -> List<Debts?> {
  var owed = List<Debts?>.filled(flow.steps.size, none)
  var is_stale = List.filled(flow.steps.size, false)
  owed[flow.start] = Debts()
  is_stale[flow.start] = true

  // One sweep follows the script from top to bottom, so only a loop or a retry calls for another.
  while is_stale.has(true) {
    for id, step in reverse flow.steps {
      if not replace(edit is_stale[id], false) { continue }
      before = owed[id] else panic("a step is only stale once a path has reached it")
      check_name_is_free(flow, id, before)
      follow(step, before, flow.duties, (next, take debts) => {
        merged = if owed[next] is some(known) {
          merge(known, debts) catch e { fail Fault.no_order(next, e.stuck) }
        } else {
          debts
        }

        if owed[next] != merged {
          owed[next] = merged
          is_stale[next] = true
        }
      })
    }
  }

  check_hands(flow, owed)
  owed
}

// Calls `reach` for each way on from a step, with the step that it leads to and what's owed there.
pub inline fn follow<E>(
  step: Step,
  debts: Debts,
  duties: [Duty],
  reach: fn(StepId, take Debts) fails E,
) {
  match step {
    :set_up(duty, holder, command, next, _) =>
      reach(next, after_setup(debts, duty, holder, command.line))
    :hand(name, to, _, next) => reach(next, after_handing(debts, duties, name, to))
    :leave(level, next) => reach(next, after_leaving(debts, level))
    :run(_, next, _) | :begin_try(next) | :go_around(next) => reach(next, debts)
    :ask(_, yes, no, _) => {
      reach(yes, debts)
      reach(no, debts)
    }
    :stop(_) => {}
  }

  // A command that fails changes nothing, even if it's a setup.
  if step is :run(_, _, some(exit)) | :set_up(_, _, _, _, some(exit)) | :ask(_, _, _, some(exit)) {
    reach(exit, debts)
  }
}

// Flags can't count, so a name can only stand for one setup at a time.
fn check_name_is_free(flow: Flow, id: StepId, debts: Debts) {
  :set_up(duty, _, _, _, _) = flow.steps[id] else return
  name = flow.duties[duty].name
  if debts.first_where(debt => flow.duties[debt.duty].name == name) is some(debt) {
    fail Fault.name_in_use(id, debt)
  }
}

// A `hand` that no path reaches with its duty is most likely a misspelling.
fn check_hands(flow: Flow, owed: [Debts?]) {
  for id, step in reverse flow.steps {
    if step is :hand(name, _, line, _)
        and owed[id] is some(debts)
        and not debts.any(debt => flow.duties[debt.duty].name == name) {
      fail Fault.nothing_to_hand(name, line)
    }
  }
}
