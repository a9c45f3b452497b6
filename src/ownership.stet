// Works out, for each step, which cleanups may be owed there and which blocks may hold them.
import ./flow { Flow, Step, StepId }
import ./script { Duty, DutyId, Level, Mistake }

// A cleanup that's owed on at least one of the paths to a step.
pub data Debt {
  duty: DutyId,
  is_certain: Bool,      // It's owed on every path.
  holders: List<Level>,  // The blocks that hold it on some path, outermost first.
  line: Int,             // The first line that may have set it up.
}

// What's owed at one step, from the oldest setup to the newest. Most steps share most of these.
pub type Debts = List<Frozen<Debt>>

// Whether leaving the block at this level calls for the cleanup, on at least one path.
pub fn Debt.may_fall_due(self, level: Level) -> Bool { @holders.any(holder => holder >= level) }

// Whether, on at least one path, it's still owed after leaving the block at this level.
pub fn Debt.may_outlive(self, level: Level) -> Bool { @holders.any(holder => holder < level) }

// Returns what's owed on reaching each step, or none for a step that no path reaches.
pub fn analyze(flow: Flow) -> List<Debts?> {
  var owed = List<Debts?>.filled(flow.steps.size, none)
  var is_stale = List.filled(flow.steps.size, false)
  owed[flow.start] = Debts()
  is_stale[flow.start] = true

  // One sweep follows the script from top to bottom, so only a loop calls for another.
  while is_stale.has(true) {
    for id, step in reverse flow.steps {
      if not replace(edit is_stale[id], false) { continue }
      before = owed[id] else panic("a step is only stale once a path has reached it")
      after = debts_after(step, before, flow.duties)
      for next in successors(step) {
        merged = if owed[next] is some(known) { merge(known, after, flow.duties) } else { after }
        if owed[next] != merged {
          owed[next] = merged
          is_stale[next] = true
        }
      }
    }
  }

  check_hands(flow, owed)
  owed
}

fn successors(step: Step) -> List<StepId> {
  match step {
    :run(_, next) | :set_up(_, _, _, next) | :hand(_, _, _, next) | :leave(_, next) => [next]
    :ask(_, yes, no) => [yes, no]
    :go_around(question) => [question]
    :stop(_) => []
  }
}

fn debts_after(step: Step, debts: Debts, duties: [Duty]) -> Debts {
  match step {
    :set_up(duty, holder, command, _) => {
      // Flags can't count, so a name can only stand for one setup at a time.
      name = duties[duty].name
      if debts.first_where(debt => duties[debt.duty].name == name) is some(earlier) {
        message = "{name} may still be waiting for its cleanup, from line {earlier.line}"
        fail Mistake { line: command.line, message }
      }

      debts + [Frozen.of(Debt { duty, is_certain: true, holders: [holder], line: command.line })]
    }
    :hand(name, to, _, _) => debts.map(debt => {
      if duties[debt.duty].name != name { return debt }
      Frozen.of(Debt { ..debt.value, holders: [to] })
    })
    :leave(level, _) => after_leaving(debts, level)
    :run(_, _) | :ask(_, _, _) | :go_around(_) | :stop(_) => debts
  }
}

// Returns what's still owed once the block at this level has been left.
pub fn after_leaving(debts: [Frozen<Debt>], level: Level) -> Debts {
  debts.filter(debt => debt.may_outlive(level)).map(debt => {
    if not debt.may_fall_due(level) { return debt }
    holders = debt.holders.filter(holder => holder < level)
    Frozen.of(Debt { ..debt.value, is_certain: false, holders })
  })
}

// Returns what's owed where two paths meet, in an order that agrees with both.
fn merge(left: Debts, right: Debts, duties: [Duty]) -> Debts {
  if left == right { return left }
  in_left = Set.of(left.map(debt => debt.duty))
  in_right = Set.of(right.map(debt => debt.duty))

  var merged = Debts(), i = 0, j = 0
  while i < left.size and j < right.size {
    (a, b) = (left[i], right[j])
    if a.duty == b.duty {
      merged.push(if a == b { a } else { Frozen.of(on_both_paths(a.value, b.value)) })
      i += 1
      j += 1
    } else if not in_right.has(a.duty) and (in_left.has(b.duty) or a.line <= b.line) {
      merged.push(on_one_path(a))
      i += 1
    } else if not in_left.has(b.duty) {
      merged.push(on_one_path(b))
      j += 1
    } else {
      names = "{duties[a.duty].name} or {duties[b.duty].name}"
      message = "can't tell whether {names} is set up first, so use one order on every path"
      fail Mistake { line: max(a.line, b.line), message }
    }
  }

  merged + left[i..].map(on_one_path) + right[j..].map(on_one_path)
}

fn on_both_paths(a: Debt, b: Debt) -> Debt {
  var holders = (a.holders + b.holders).sorted()
  holders.dedup()
  Debt { ..a, is_certain: a.is_certain and b.is_certain, holders, line: min(a.line, b.line) }
}

fn on_one_path(debt: Frozen<Debt>) -> Frozen<Debt> {
  if debt.is_certain { Frozen.of(Debt { ..debt.value, is_certain: false }) } else { debt }
}

// A `hand` that no path reaches with its duty is most likely a misspelling.
fn check_hands(flow: Flow, owed: [Debts?]) {
  for id, step in reverse flow.steps {
    if step is :hand(name, _, line, _)
        and owed[id] is some(debts)
        and not debts.any(debt => flow.duties[debt.duty].name == name) {
      fail Mistake { line, message: "nothing named {name} is waiting for its cleanup here" }
    }
  }
}
