// What's owed at one step of a script, and how a setup, a `hand`, an exit or a meeting of paths
// changes that.
import bitset { BitSet }
import ./script { Duty, DutyId, Level }

// A cleanup that's owed on at least one of the paths to a step.
pub data Debt {
  duty: DutyId,
  is_certain: Bool,      // It's owed on every path.
  holders: List<Level>,  // The blocks that hold it on some path, outermost first.
  older: BitSet,         // The other debts that were set up before it, on some path.
  first_line: Int,       // The earliest line among the setups that were merged into it.
}

// What's owed at one step, from the oldest setup to the newest. Most steps share most of these.
pub type Debts = List<Frozen<Debt>>

pub fn Debt.new(duty: DutyId, holder: Level, line: Int, take older: BitSet) -> Debt {
  Debt { duty, is_certain: true, holders: [holder], older, first_line: line }
}

// Whether leaving the block at this level calls for the cleanup, on at least one path.
pub fn Debt.may_fall_due(self, level: Level) -> Bool { @holders.any(holder => holder >= level) }

// Whether, on at least one path, it's still owed after leaving the block at this level.
pub fn Debt.may_outlive(self, level: Level) -> Bool { @holders.any(holder => holder < level) }

pub fn after_setup(debts: Debts, duty: DutyId, holder: Level, line: Int) -> Debts {
  debts + [Frozen.of(Debt.new(duty, holder, line, older: duties_of(debts)))]
}

pub fn after_handing(debts: Debts, duties: [Duty], name: Str, to: Level) -> Debts {
  debts.map(debt => {
    if duties[debt.duty].name != name { return debt }
    Frozen.of(Debt { ..debt.value, holders: [to] })
  })
}

// Returns what's still owed once the block at this level has been left.
pub fn after_leaving(debts: [Frozen<Debt>], level: Level) -> Debts {
  // Nothing that the block held is carried on, as into a recover block.
  claim every kept in result {
    every holder in kept.holders { holder < level }
  }

  // All that may be held outside it is, and in the same order.
  claim result.map(kept => kept.duty)
    == debts.filter(debt => debt.holders.any(holder => holder < level)).map(debt => debt.duty)

  var remaining = Debts(), settled = BitSet.new()
  for debt in debts {
    if not debt.may_outlive(level) {
      settled.add(debt.duty)
    } else if debt.may_fall_due(level) or debt.older.has_any(settled) {
      var older = debt.older
      older.remove_all(settled)
      remaining.push(Frozen.of(Debt {
        ..debt.value,
        is_certain: debt.is_certain and not debt.may_fall_due(level),
        holders: debt.holders.filter(holder => holder < level),
        older,
      }))
    } else {
      remaining.push(debt)
    }
  }

  remaining
}

// Debts that no one order fits.
pub data NoOrder { stuck: Debts }

// Returns what's owed where two paths meet.
pub fn merge(left: Debts, right: Debts) -> Debts {
  if left == right { return left }

  var unmatched = Map.of(right, debt => (debt.duty, debt)), merged = Debts()
  for debt in left {
    merged.push(match unmatched.swap_remove(debt.duty) {
      some(other) => if debt == other { debt } else { on_both_paths(debt.value, other.value) }
      none => on_one_path(debt)
    })
  }

  (ordered, stuck) = oldest_first(merged + unmatched.values().map(on_one_path))
  if not stuck.is_empty() { fail NoOrder { stuck } }
  ordered
}

// Finds an order that agrees with every path. Debts that are never owed together go by their lines.
// Returns that order as far as it goes, and the debts that it has no place for.
pub fn oldest_first(debts: Debts) -> (Debts, Debts) {
  var waiting = debts.sorted_by(debt => (debt.first_line, debt.duty))
  var ordered = Debts(), unplaced = duties_of(debts)
  while waiting.find_where(debt => not debt.older.has_any(unplaced)) is some(next) {
    unplaced.remove(waiting[next].duty)
    ordered.push(waiting.remove(next))
  }

  (ordered, waiting)
}

fn duties_of(debts: Debts) -> BitSet { BitSet.of(debts.map(debt => Size(debt.duty))) }

fn on_both_paths(a: Debt, b: Debt) -> Frozen<Debt> {
  var holders = (a.holders + b.holders).sorted()
  holders.dedup()
  var older = a.older
  older.add_all(b.older)
  Frozen.of(Debt {
    duty: a.duty,
    is_certain: a.is_certain and b.is_certain,
    holders,
    older,
    first_line: min(a.first_line, b.first_line),
  })
}

fn on_one_path(debt: Frozen<Debt>) -> Frozen<Debt> {
  if debt.is_certain { Frozen.of(Debt { ..debt.value, is_certain: false }) } else { debt }
}
