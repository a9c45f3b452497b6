// Finds the pairs of duties that an exit may part, by leaving the older one's block and not the
// newer one's. The verifier lets only these be cleaned up oldest first.
import ./debts { Debts }
import ./flow { Flow }
import ./script { DutyId }
import ./sequence { Overtaking }

pub fn find_all(flow: Flow, owed: [Debts?]) -> Set<Overtaking> {
  var found = Set<Overtaking>()
  for id, step in flow.steps {
    :leave(level, _) = step else continue
    debts = owed[id] else continue

    var due = List<DutyId>()
    for debt in debts {
      if debt.may_outlive(level) {
        for older in due {
          if debt.older.has(older) { found.add(Overtaking { older, newer: debt.duty }) }
        }
      }

      if debt.may_fall_due(level) { due.push(debt.duty) }
    }
  }

  found
}
