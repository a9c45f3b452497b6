// Checks that after a failure that no `try` catches, a sequence can only clean up and stop as
// failed.
import ./sequence { Instruction, Target }

// Every path from here sends nothing but cleanups, and reaches `stop failed` without looping.
pub spec fn winds_down(code: [Instruction], at: Int) -> Bool {
  decreases code.size - at

  0 <= at < code.size and match code[at] {
    :stop(outcome) => outcome == :failed
    :clean_up(_, to) | :jump_unless(_, to) =>
      to > at and winds_down(code, to) and winds_down(code, at + 1)
    :jump(to) => to > at and winds_down(code, to)
    :write(_, _) => winds_down(code, at + 1)
    :run(_, _) | :set_up(_, _, _) | :ask(_, _, _) => false
  }
}

pub spec fn every_fatal_failure_winds_down(code: [Instruction]) -> Bool {
  every instruction in code {
    if instruction.on_failure() is some(to) and instruction.caught_by() is none {
      winds_down(code, to)
    }
  }
}

pub fn check(code: [Instruction]) -> Bool {
  claim result == every_fatal_failure_winds_down(code)

  var is_winding = List.filled(code.size, false)
  for at in reverse 0..code.size {
    invariant every later in at..code.size { is_winding[later] == winds_down(code, later) }

    is_winding[at] = match code[at] {
      :stop(outcome) => outcome == :failed
      :clean_up(_, to) | :jump_unless(_, to) =>
        to > at and is_marked(is_winding, to) and is_marked(is_winding, at + 1)
      :jump(to) => to > at and is_marked(is_winding, to)
      :write(_, _) => is_marked(is_winding, at + 1)
      :run(_, _) | :set_up(_, _, _) | :ask(_, _, _) => false
    }
  }

  code.all(instruction => {
    instruction.on_failure() is not some(to)
      or instruction.caught_by() is not none
      or is_marked(is_winding, to)
  })
}

fn is_marked(marks: [Bool], at: Target) -> Bool { 0 <= at < marks.size and marks[at] }
