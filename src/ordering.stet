// Checks that a sequence cleans up the newest setup first. For each duty it follows every path from
// that duty's setups to its cleanup, carrying the older duties that may still be owed beneath it.
import ./script { DutyId }
import ./sequence { Instruction, Overtaking, Way }
import ./slate { Place, Slate }

// A setup instruction, with the duties that may be owed when it runs.
pub data Setup { at: Size, duty: DutyId, owed: List<DutyId> }

// The older duties that may be owed beneath one duty, at each place. Most places share a set.
pub type Beneath { sets: List<Set<DutyId>>, set_ids: Slate }
  claim @sets.size > 0
  claim @set_ids.is_below(@sets.size)

// A position in `Beneath.sets`. Each place starts with 0, which is the empty set.
type SetId = Int

pub spec fn Beneath.has(self, place: Place, older: DutyId) -> Bool {
  @set_ids.covers(place) and @set_has(@set_ids.get(place), older)
}

fn Beneath.new(code_size: Size) -> Beneath {
  Beneath { sets: [Set()], set_ids: Slate.new(code_size) }
}

fn Beneath.clear(edit self) {
  claim every place: Place {
    every older: DutyId { not @has(place, older) }
  }

  @set_ids.wipe(@sets.size)
  @sets = [Set()]
}

spec fn Beneath.set_has(self, id: SetId, older: DutyId) -> Bool {
  0 <= id < @sets.size and @sets[id].has(older)
}

// What's owed at a setup of `newer` stays beneath it until one of the two is settled, and is only
// cleaned up first where that's allowed.
pub spec fn is_ordered(
  code: [Instruction],
  setups: [Setup],
  allowed: Set<Overtaking>,
  newer: DutyId,
  beneath: Beneath,
) -> Bool {
  starts_at(setups, newer, beneath) and every place: Place {
    every older: DutyId {
      if beneath.has(place, older) { is_ordered_at(code, allowed, newer, beneath, place, older) }
    }
  }
}

pub spec fn starts_at(setups: [Setup], newer: DutyId, beneath: Beneath) -> Bool {
  every setup in setups {
    every older: DutyId {
      if setup.duty == newer and setup.owed.has(older) {
        beneath.has(Place { at: setup.at + 1, has_failed: false }, older)
      }
    }
  }
}

pub spec fn is_ordered_at(
  code: [Instruction],
  allowed: Set<Overtaking>,
  newer: DutyId,
  beneath: Beneath,
  place: Place,
  older: DutyId,
) -> Bool {
  0 <= place.at < code.size
    and (code[place.at] is not :clean_up(duty, _)
      or duty != older
      or may_overtake(allowed, older, newer, place))
    and is_carried(code[place.at], newer, beneath, place, older, :straight_on)
    and is_carried(code[place.at], newer, beneath, place, older, :branching)
    and is_carried(code[place.at], newer, beneath, place, older, :failing)
}

pub spec fn is_carried(
  instruction: Instruction,
  newer: DutyId,
  beneath: Beneath,
  place: Place,
  older: DutyId,
  way: Way,
) -> Bool {
  next_place(instruction, place, way) is not some(next)
    or settled(instruction, way) == older
    or settled(instruction, way) == newer
    or beneath.has(next, older)
}

// A fatal failure leaves every block at once, so nothing overtakes after one.
pub fn may_overtake(allowed: Set<Overtaking>, older: DutyId, newer: DutyId, place: Place) -> Bool {
  not place.has_failed and allowed.has(Overtaking { older, newer })
}

// Returns what's beneath each duty, or none if some run may clean up an older duty too soon.
pub fn explore_all(
  code: [Instruction],
  setups: [Setup],
  allowed: Set<Overtaking>,
  duty_count: Size,
) -> ProofOnly<List<Beneath>>? {
  claim if result is some(all) {
    all.size == duty_count
      and every newer, beneath in all { is_ordered(code, setups, allowed, newer, beneath) }
  }

  var positions = List.filled(duty_count, List<Size>())
  for position, setup in setups {
    invariant every earlier in 0..position {
      if 0 <= setups[earlier].duty < duty_count { positions[setups[earlier].duty].has(earlier) }
    }

    if edit positions.get(setup.duty) is some(own) { own.push(position) }
  }

  var all: ProofOnly<List<Beneath>> = proof_only([])
  var search = Search { found: Beneath.new(code.size), waiting: [] }
  for newer in 0..duty_count {
    if not search.explore(code, setups, positions[newer], allowed, newer) { return none }
    all = proof_only(all + [search.found])
  }

  all
}

type Search { found: Beneath, waiting: List<Place> }

// Finds what's beneath `newer`, whose setups are at the positions in `own`. Returns false if some
// run may clean up an older duty too soon.
fn Search.explore(
  edit self,
  code: [Instruction],
  setups: [Setup],
  own: [Size],
  allowed: Set<Overtaking>,
  newer: DutyId,
) -> Bool {
  proved require every position, setup in setups { setup.duty != newer or own.has(position) }
  claim if result { is_ordered(code, setups, allowed, newer, @found) }

  @found.clear()
  for index, position in own {
    invariant every earlier in own[..index] {
      0 <= earlier < setups.size and every older: DutyId {
        if setups[earlier].owed.has(older) {
          @found.has(Place { at: setups[earlier].at + 1, has_failed: false }, older)
        }
      }
    }

    // All that's been found is still waiting, which is how the next loop's invariant starts out.
    invariant every each: Place {
      every older: DutyId {
        if @found.has(each, older) { @waiting.has(each) }
      }
    }

    setup = setups[position]
    id = @add_set(Set.of(setup.owed))
    if not @visit(Place { at: setup.at + 1, has_failed: false }, id) { return false }
  }

  while @waiting.pop() is some(place) {
    invariant starts_at(setups, newer, @found)
    invariant every each: Place {
      every older: DutyId {
        if @found.has(each, older) {
          @waiting.has(each) or is_ordered_at(code, allowed, newer, @found, each, older)
        }
      }
    }

    instruction = code[place.at]
    id = @found.set_ids.get(place)
    if instruction is :clean_up(older, _)
        and @found.sets[id].has(older)
        and not may_overtake(allowed, older, newer, place) {
      return false
    }

    if not @follow(instruction, newer, place, id, :straight_on) { return false }
    if not @follow(instruction, newer, place, id, :branching) { return false }
    if not @follow(instruction, newer, place, id, :failing) { return false }
  }

  true
}

// Nothing is forgotten, and each place that has gained a duty is waiting for another look.
spec fn Search.grew_from(self, earlier: Search) -> Bool {
  earlier.found.sets.is_prefix_of(@found.sets)
    and (every place: Place {
      if earlier.waiting.has(place) { @waiting.has(place) }
    })
    and every place: Place {
      every older: DutyId {
        if earlier.found.has(place, older) {
          @found.has(place, older)
        } else {
          not @found.has(place, older) or @waiting.has(place)
        }
      }
    }
}

// Carries a set one way from an instruction. Returns false if that leaves the sequence.
fn Search.follow(
  edit self,
  instruction: Instruction,
  newer: DutyId,
  place: Place,
  id: SetId,
  way: Way,
) -> Bool {
  claim @grew_from(old self)
  claim every older: DutyId {
    if result and (old @found).set_has(id, older) {
      is_carried(instruction, newer, @found, place, older, way)
    }
  }

  next = next_place(instruction, place, way) else return true
  gone = settled(instruction, way)
  if gone == newer { return true }
  if gone is some(older) and @found.sets[id].has(older) {
    var rest = @found.sets[id]
    rest.swap_remove(older)
    return @visit(next, @add_set(rest))
  }

  @visit(next, id)
}

// Returns false if the place is outside the sequence.
fn Search.visit(edit self, place: Place, id: SetId) -> Bool {
  claim @grew_from(old self)
  claim every older: DutyId {
    if result and (old @found).set_has(id, older) { @found.has(place, older) }
  }

  if not @found.set_ids.covers(place) { return false }
  known = @found.set_ids.get(place)
  if known == id or @found.sets[known].has_all(@found.sets[id]) { return true }

  merged = if @found.sets[id].has_all(@found.sets[known]) {
    id
  } else {
    @add_set(@found.sets[known].union(@found.sets[id]))
  }

  @found.set_ids.put(place, merged)
  @waiting.push(place)
  true
}

fn Search.add_set(edit self, take set: Set<DutyId>) -> SetId {
  @found.sets.push(set)
  @found.sets.size - 1
}

// Returns none if the instruction can't go that way.
pub fn next_place(instruction: Instruction, place: Place, way: Way) -> Place? {
  match (instruction, way) {
    (_, :failing) => Place {
      at: try instruction.on_failure(),
      has_failed: place.has_failed or instruction.caught_by() is none,
    }
    (:ask(_, at, _) | :jump(at) | :jump_unless(_, at), :branching) => Place { ..place, at }
    (_, :branching) | (:jump(_) | :stop(_), :straight_on) => none
    (_, :straight_on) => Place { ..place, at: place.at + 1 }
  }
}

// Returns the duty that can't be owed once the instruction has gone that way.
pub fn settled(instruction: Instruction, way: Way) -> DutyId? {
  match (instruction, way) {
    (:clean_up(duty, _), _) | (:jump_unless(:owed(duty), _), :branching) => duty
    else => none
  }
}
