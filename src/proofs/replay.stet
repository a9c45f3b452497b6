// Why a replay keeps the rules: each of its steps stays within what the verifier has found.
part of replay

// A replay that's under way.
spec data Progress { events: List<Event>, at: Int, flags: Set<Flag> }

// One instruction, as the sequencer runs it.
spec fn is_step(code: [Instruction], from: Progress, to: Progress) -> Bool {
  0 <= from.at < code.size and match code[from.at] {
    :run(_, on_failure) | :set_up(_, _, on_failure) | :clean_up(_, on_failure) => sends(
      code[from.at],
      from,
      to,
    )
      and to.at
        == if to.events[from.events.size].reply == :failed { on_failure } else { from.at + 1 }
    :ask(_, on_no, on_failure) => sends(code[from.at], from, to)
      and to.at == match to.events[from.events.size].reply {
        :failed => on_failure
        :no => on_no
        :ok | :yes => from.at + 1
      }
    :write(flag, value) => to.events == from.events and to.at == from.at + 1 and every each: Flag {
      to.flags.has(each) == if each == flag { value } else { from.flags.has(each) }
    }
    :jump(target) =>
      to.events == from.events and identical(to.flags, from.flags) and to.at == target
    :jump_unless(flag, target) => to.events == from.events
      and identical(to.flags, from.flags)
      and to.at == if from.flags.has(flag) { from.at + 1 } else { target }
    :stop(_) => false
  }
}

spec fn sends(instruction: Instruction, from: Progress, to: Progress) -> Bool {
  to.events.size == from.events.size + 1
    and to.events == from.events + [to.events[from.events.size]]
    and to.events[from.events.size].instruction == instruction
    and identical(to.flags, from.flags)
}

spec fn is_counted(verified: Verified, now: Progress, duty: DutyId) -> Bool {
  opaque

  takes_turns(now.events, duty)
    and 0 <= unpaid(now.events, duty) <= 1
    and 0 <= now.at < verified.sequence.instructions.size
    and verified.can_reach(duty, State {
      at: now.at,
      is_owed: unpaid(now.events, duty) == 1,
      is_flagged: now.flags.has(:owed(duty)),
    })
}

proof fn stays_counted(verified: Verified, from: Progress, to: Progress, duty: DutyId) {
  require is_step(verified.sequence.instructions, from, to), is_counted(verified, from, duty)
  claim is_counted(verified, to, duty)
}

spec fn heeds_failure(verified: Verified, now: Progress) -> Bool {
  opaque

  only_cleans_up_after_fatal_failure(now.events)
    and (not has_fatal_failure(now.events) or winds_down(verified.sequence.instructions, now.at))
}

proof fn still_heeds_failure(verified: Verified, from: Progress, to: Progress) {
  require is_step(verified.sequence.instructions, from, to), heeds_failure(verified, from)
  claim heeds_failure(verified, to)
}

spec fn is_in_order(verified: Verified, now: Progress, older: DutyId, newer: DutyId) -> Bool {
  opaque

  keeps_order(now.events, older, newer, verified.overtakings.has(Overtaking { older, newer }))
    and (not is_beneath(now.events, older, newer)
      or unpaid(now.events, older) == 1
        and unpaid(now.events, newer) == 1
        and 0 <= now.at < verified.sequence.instructions.size
        and verified.may_be_beneath(older, newer, Place {
          at: now.at,
          has_failed: has_fatal_failure(now.events),
        }))
}

proof fn stays_in_order(
  verified: Verified,
  from: Progress,
  to: Progress,
  older: DutyId,
  newer: DutyId,
) {
  require is_step(verified.sequence.instructions, from, to), heeds_failure(verified, from)
  require is_counted(verified, from, older), is_counted(verified, from, newer)
  require is_in_order(verified, from, older, newer)
  claim is_in_order(verified, to, older, newer)

  stays_counted(verified, from, to, older)
  stays_counted(verified, from, to, newer)

  instruction = verified.sequence.instructions[from.at]
  place = Place { at: from.at, has_failed: has_fatal_failure(from.events) }
  next = Place { at: to.at, has_failed: has_fatal_failure(to.events) }
  way = way_taken(instruction, from, to)
  takes_way(verified.sequence.instructions, from, to)
  prove ordering.next_place(instruction, place, way) == next

  if is_beneath(from.events, older, newer) {
    prove verified.may_be_beneath(older, newer, place)
    prove if is_beneath(to.events, older, newer) {
      ordering.settled(instruction, way) != older and ordering.settled(instruction, way) != newer
    }

    prove if is_beneath(to.events, older, newer) { verified.may_be_beneath(older, newer, next) }
    prove if instruction is :clean_up(duty, _) and duty == older {
      ordering.may_overtake(verified.overtakings, older, newer, place)
    }
  } else if is_beneath(to.events, older, newer) {
    prove instruction is :set_up(duty, _, _) and duty == newer and unpaid(from.events, older) == 1
    prove not has_fatal_failure(to.events)
    prove verified.may_be_beneath(older, newer, next)
  }

  prove every at in 0..from.events.size { to.events[..at] == from.events[..at] }
}

spec fn way_taken(instruction: Instruction, from: Progress, to: Progress) -> Way {
  reply = to.events.get(from.events.size)?.reply
  match instruction {
    _ if reply == :failed => :failing
    :ask(_, _, _) if reply == :no => :branching
    :jump_unless(flag, _) if not from.flags.has(flag) => :branching
    :jump(_) => :branching
    else => :straight_on
  }
}

proof fn takes_way(code: [Instruction], from: Progress, to: Progress) {
  require is_step(code, from, to)
  claim has_fatal_failure(to.events)
    == (has_fatal_failure(from.events)
      or way_taken(code[from.at], from, to) == :failing and code[from.at].caught_by() is none)
}

spec fn is_on_track(verified: Verified, now: Progress) -> Bool {
  heeds_failure(verified, now)
    and (every duty in 0..verified.sequence.duties.size { is_counted(verified, now, duty) })
    and every older in 0..verified.sequence.duties.size {
      every newer in 0..verified.sequence.duties.size { is_in_order(verified, now, older, newer) }
    }
}

proof fn stays_on_track(verified: Verified, from: Progress, to: Progress) {
  require is_step(verified.sequence.instructions, from, to), is_on_track(verified, from)
  claim is_on_track(verified, to)

  // Each of the three parts is kept by a step: the failures, each duty's count and each pair's
  // order.
  still_heeds_failure(verified, from, to)

  duties = verified.sequence.duties.size
  prove every duty in 0..duties { is_counted(verified, to, duty) } by {
    stays_counted(verified, from, to, duty)
  }

  prove every older in 0..duties {
    every newer in 0..duties { is_in_order(verified, to, older, newer) }
  } by {
    stays_in_order(verified, from, to, older, newer)
  }
}
