// Works out, for each step, which cleanups may be owed there and which blocks may hold them.
import bitset { BitSet }
import ./flow { Flow, Step, StepId }
import ./script { Duty, DutyId, Level }
import ./sequence { Overtaking }

// A cleanup that's owed on at least one of the paths to a step.
pub data Debt {
  duty: DutyId,
  is_certain: Bool,      // It's owed on every path.
  holders: List<Level>,  // The blocks that hold it on some path, outermost first.
  older: BitSet,         // The other debts that were set up before it, on some path.
  first_line: Int,       // The earliest line among the setups that were merged into it.
}

// What's owed at one step, from the oldest setup to the newest. Most steps share most of these.
pub type Debts = List<Frozen<Debt>>

pub fn Debt.new(duty: DutyId, holder: Level, line: Int, take older: BitSet) -> Debt {
  Debt { duty, is_certain: true, holders: [holder], older, first_line: line }
}

// Whether leaving the block at this level calls for the cleanup, on at least one path.
pub fn Debt.may_fall_due(self, level: Level) -> Bool { @holders.any(holder => holder >= level) }

// Whether, on at least one path, it's still owed after leaving the block at this level.
pub fn Debt.may_outlive(self, level: Level) -> Bool { @holders.any(holder => holder < level) }

// Why a script's cleanups can't be worked out. src/refusals.stet puts these into words.
pub type Fault =
  | name_in_use(setup: StepId, Frozen<Debt>)
  | no_order(meeting: StepId, stuck: Debts)
  | nothing_to_hand(name: Text, line: Int)

// Debts that no one order fits.
data NoOrder { stuck: Debts }

// Returns what's owed on reaching each step, or none for a step that no path reaches.
pub fn analyze(flow: Flow) -> List<Debts?> {
  var owed = List<Debts?>.filled(flow.steps.size, none)
  var is_stale = List.filled(flow.steps.size, false)
  owed[flow.start] = Debts()
  is_stale[flow.start] = true

  // One sweep follows the script from top to bottom, so only a loop or a retry calls for another.
  while is_stale.has(true) {
    for id, step in reverse flow.steps {
      if not replace(edit is_stale[id], false) { continue }
      before = owed[id] else panic("a step is only stale once a path has reached it")
      check_name_is_free(flow, id, before)
      follow(step, before, flow.duties, (next, take debts) => {
        merged = if owed[next] is some(known) {
          merge(known, debts) catch e { fail Fault.no_order(next, e.stuck) }
        } else {
          debts
        }

        if owed[next] != merged {
          owed[next] = merged
          is_stale[next] = true
        }
      })
    }
  }

  check_hands(flow, owed)
  owed
}

pub fn overtakings(flow: Flow, owed: [Debts?]) -> Set<Overtaking> {
  var found = Set<Overtaking>()
  for id, step in flow.steps {
    :leave(level, _) = step else continue
    debts = owed[id] else continue

    var due = List<DutyId>()
    for debt in debts {
      if debt.may_outlive(level) {
        for older in due {
          if debt.older.has(older) { found.add(Overtaking { older, newer: debt.duty }) }
        }
      }

      if debt.may_fall_due(level) { due.push(debt.duty) }
    }
  }

  found
}

// Calls `reach` for each way on from a step, with the step that it leads to and what's owed there.
pub inline fn follow<E>(
  step: Step,
  debts: Debts,
  duties: [Duty],
  reach: fn(StepId, take Debts) fails E,
) {
  match step {
    :set_up(duty, holder, command, next, _) =>
      reach(next, after_setup(debts, duty, holder, command.line))
    :hand(name, to, _, next) => reach(next, after_handing(debts, duties, name, to))
    :leave(level, next) => reach(next, after_leaving(debts, level))
    :run(_, next, _) | :begin_try(next) | :go_around(next) => reach(next, debts)
    :ask(_, yes, no, _) => {
      reach(yes, debts)
      reach(no, debts)
    }
    :stop(_) => {}
  }

  // A command that fails changes nothing, even if it's a setup.
  if step is :run(_, _, some(exit)) | :set_up(_, _, _, _, some(exit)) | :ask(_, _, _, some(exit)) {
    reach(exit, debts)
  }
}

fn after_setup(debts: Debts, duty: DutyId, holder: Level, line: Int) -> Debts {
  debts + [Frozen.of(Debt.new(duty, holder, line, older: duties_of(debts)))]
}

fn after_handing(debts: Debts, duties: [Duty], name: Str, to: Level) -> Debts {
  debts.map(debt => {
    if duties[debt.duty].name != name { return debt }
    Frozen.of(Debt { ..debt.value, holders: [to] })
  })
}

// Returns what's still owed once the block at this level has been left.
pub fn after_leaving(debts: [Frozen<Debt>], level: Level) -> Debts {
  // Nothing that the block held is carried on, as into a recover block.
  claim every kept in result {
    every holder in kept.holders { holder < level }
  }

  // All that may be held outside it is, and in the same order.
  claim result.map(kept => kept.duty)
    == debts.filter(debt => debt.holders.any(holder => holder < level)).map(debt => debt.duty)

  var remaining = Debts(), settled = BitSet.new()
  for debt in debts {
    if not debt.may_outlive(level) {
      settled.add(debt.duty)
    } else if debt.may_fall_due(level) or debt.older.has_any(settled) {
      var older = debt.older
      older.remove_all(settled)
      remaining.push(Frozen.of(Debt {
        ..debt.value,
        is_certain: debt.is_certain and not debt.may_fall_due(level),
        holders: debt.holders.filter(holder => holder < level),
        older,
      }))
    } else {
      remaining.push(debt)
    }
  }

  remaining
}

// Returns what's owed where two paths meet.
fn merge(left: Debts, right: Debts) -> Debts {
  if left == right { return left }

  var unmatched = Map.of(right, debt => (debt.duty, debt)), merged = Debts()
  for debt in left {
    merged.push(match unmatched.swap_remove(debt.duty) {
      some(other) => if debt == other { debt } else { on_both_paths(debt.value, other.value) }
      none => on_one_path(debt)
    })
  }

  (ordered, stuck) = oldest_first(merged + unmatched.values().map(on_one_path))
  if not stuck.is_empty() { fail NoOrder { stuck } }
  ordered
}

// Finds an order that agrees with every path. Debts that are never owed together go by their lines.
// Returns that order as far as it goes, and the debts that it has no place for.
pub fn oldest_first(debts: Debts) -> (Debts, Debts) {
  var waiting = debts.sorted_by(debt => (debt.first_line, debt.duty))
  var ordered = Debts(), unplaced = duties_of(debts)
  while waiting.find_where(debt => not debt.older.has_any(unplaced)) is some(next) {
    unplaced.remove(waiting[next].duty)
    ordered.push(waiting.remove(next))
  }

  (ordered, waiting)
}

fn duties_of(debts: Debts) -> BitSet { BitSet.of(debts.map(debt => Size(debt.duty))) }

fn on_both_paths(a: Debt, b: Debt) -> Frozen<Debt> {
  var holders = (a.holders + b.holders).sorted()
  holders.dedup()
  var older = a.older
  older.add_all(b.older)
  Frozen.of(Debt {
    duty: a.duty,
    is_certain: a.is_certain and b.is_certain,
    holders,
    older,
    first_line: min(a.first_line, b.first_line),
  })
}

fn on_one_path(debt: Frozen<Debt>) -> Frozen<Debt> {
  if debt.is_certain { Frozen.of(Debt { ..debt.value, is_certain: false }) } else { debt }
}

// Flags can't count, so a name can only stand for one setup at a time.
fn check_name_is_free(flow: Flow, id: StepId, debts: Debts) {
  :set_up(duty, _, _, _, _) = flow.steps[id] else return
  name = flow.duties[duty].name
  if debts.first_where(debt => flow.duties[debt.duty].name == name) is some(debt) {
    fail Fault.name_in_use(id, debt)
  }
}

// A `hand` that no path reaches with its duty is most likely a misspelling.
fn check_hands(flow: Flow, owed: [Debts?]) {
  for id, step in reverse flow.steps {
    if step is :hand(name, _, line, _)
        and owed[id] is some(debts)
        and not debts.any(debt => flow.duties[debt.duty].name == name) {
      fail Fault.nothing_to_hand(name, line)
    }
  }
}
