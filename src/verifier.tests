import ./script { Command, Duty }

const on = Box.of(Command { text: "ON", line: 1 })
const wanted = Box.of(Command { text: "WANTED", line: 1 })

// The instructions are about duty 0, and should get the same verdict in any lane of any batch.
fn passes(instructions: [Instruction]) -> Bool {
  verdicts = [0, 1, 63, 64, 130].map(last => {
    duties = List.filled_by(last + 1, duty => Duty { name: "lamp", cleanup: "OFF {duty}" })
    renumbered = instructions.map(instruction => about(last, instruction))
    verify(Sequence { duties, instructions: renumbered }, Set()) is not none
  })

  expect verdicts.all(verdict => verdict == verdicts[0])
  verdicts[0]
}

fn about(duty: DutyId, instruction: Instruction) -> Instruction {
  match instruction {
    :set_up(_, command, to) => :set_up(duty, command, to)
    :clean_up(_, to) => :clean_up(duty, to)
    :write(:owed(_), is_set) => :write(:owed(duty), is_set)
    :jump_unless(:owed(_), to) => :jump_unless(:owed(duty), to)
    else => instruction
  }
}

const sound: List<Instruction> = [
  :write(:owed(0), false),
  :ask(wanted, 4, 7),
  :set_up(0, on, 7),
  :write(:owed(0), true),
  :jump_unless(:owed(0), 6),
  :clean_up(0, 7),
  :stop(:ok),
  :stop(:failed),
]

fn passes_with(at: Target, instruction: Instruction) -> Bool {
  var instructions = copy sound
  instructions[at] = instruction
  passes(instructions)
}

test "a sound sequence passes" { expect passes(sound) }

test "a missed cleanup is rejected" {
  expect not passes_with(3, :jump(4))
  expect not passes_with(5, :jump(6))
  expect not passes_with(4, :run(wanted, 7))
  expect not passes_with(4, :jump_unless(:held_within(0, 1), 6))
}

test "a cleanup that isn't owed is rejected" {
  expect not passes_with(0, :jump(1))  // An earlier script may have set the flag.
  expect not passes_with(2, :set_up(0, on, 5))
  expect not passes_with(5, :clean_up(0, 5))
  expect not passes_with(6, :jump(4))
}

test "a flag that's read when it doesn't match what's owed is rejected" {
  expect passes([:write(:owed(0), false), :jump_unless(:owed(0), 2), :stop(:ok)])
  expect not passes([:write(:owed(0), true), :jump_unless(:owed(0), 2), :stop(:ok)])
}

test "a second setup before the cleanup is rejected" { expect not passes_with(3, :jump(2)) }

test "a run that leaves the sequence is rejected" {
  expect not passes_with(7, :jump(-1)) and not passes(sound[..7]) and not passes([])
}

test "a failure that's ignored is rejected, even if every cleanup is attempted" {
  expect not passes_with(1, :ask(wanted, 4, 6))
  expect not passes_with(2, :set_up(0, on, 6))
  expect not passes_with(5, :clean_up(0, 6))
  expect not passes_with(7, :stop(:ok))
}

test "a caught failure still can't skip a cleanup, or cause one for a setup that failed" {
  tried = Box.of(Command { ..on.value, caught_by: 1 })
  expect passes_with(2, :set_up(0, tried, 4))
  expect not passes_with(2, :set_up(0, tried, 5))
  expect not passes_with(4, :run(tried, 6))
}
