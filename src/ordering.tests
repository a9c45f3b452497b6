import ./script { Command, Duty }
import ./sequence { Sequence }
import ./verifier

const on = Box.of(Command { text: "ON", line: 1 })
const wanted = Box.of(Command { text: "WANTED", line: 1 })
const shutter = 0
const lamp = 1

fn passes(instructions: [Instruction], overtakings: [Overtaking] = []) -> Bool {
  duties: List<Duty> = [
    Duty { name: "shutter", cleanup: "CLOSE" },
    Duty { name: "lamp", cleanup: "OFF" },
  ]
  verifier.verify(Sequence { duties, instructions }, Set.of(overtakings)) is not none
}

// Opens the shutter and then the lamp. One of them is cleaned up first at the end, and one after a
// failure. Either way, each gets exactly one cleanup attempt.
fn closing(first: DutyId, first_after_failure: DutyId) -> List<Instruction> {
  [
    :set_up(shutter, on, 12),
    :set_up(lamp, on, 6),
    :run(on, 10),
    :clean_up(first, if first == lamp { 6 } else { 8 }),
    :clean_up(1 - first, 12),
    :stop(:ok),
    :clean_up(shutter, 12),
    :jump(12),
    :clean_up(lamp, 12),
    :jump(12),
    :clean_up(first_after_failure, 11),
    :clean_up(1 - first_after_failure, 12),
    :stop(:failed),
  ]
}

const early_shutter = Overtaking { older: shutter, newer: lamp }

test "cleaning up the older setup first is rejected" {
  expect passes(closing(lamp, lamp))
  expect not passes(closing(shutter, lamp))
  expect not passes(closing(lamp, shutter))
}

test "an older setup may go first if it's listed, but never after a failure" {
  expect passes(closing(shutter, lamp), [early_shutter])
  expect not passes(closing(shutter, lamp), [Overtaking { older: lamp, newer: shutter }])
  expect not passes(closing(lamp, shutter), [early_shutter])
}

// A yes sets up the shutter and then the lamp, and a no sets up `first` and then the other.
fn meeting(first: DutyId) -> List<Instruction> {
  [
    :ask(wanted, 4, 12),
    :set_up(shutter, on, 12),
    :set_up(lamp, on, 11),
    :jump(6),
    :set_up(first, on, 12),
    :set_up(1 - first, on, if first == lamp { 9 } else { 11 }),
    :clean_up(lamp, 11),
    :clean_up(shutter, 12),
    :stop(:ok),
    :clean_up(lamp, 12),
    :jump(12),
    :clean_up(shutter, 12),
    :stop(:failed),
  ]
}

test "an order that's wrong on just one of two paths is rejected" {
  expect passes(meeting(shutter))
  expect not passes(meeting(lamp))
}

test "after a caught failure, an older setup may only go first if it's listed" {
  var instructions = closing(lamp, shutter)
  instructions[2] = :run(Box.of(Command { ..on.value, caught_by: 1 }), 10)
  expect passes(instructions, [early_shutter]) and not passes(instructions)
}
