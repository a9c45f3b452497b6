import ./script { Command }

const work = Box.of(Command { text: "WORK", line: 1 })

// Checks a sequence whose one command, if it fails, goes on to these instructions at position 2.
fn passes_with(after_failure: [Instruction]) -> Bool {
  start: List<Instruction> = [:run(work, 2), :stop(:ok)]
  check(start + after_failure)
}

test "a failure may be followed by cleanups, flags and jumps" {
  expect passes_with([:stop(:failed)])
  expect passes_with([
    :jump_unless(:owed(0), 5),
    :write(:owed(0), false),
    :clean_up(0, 6),
    :jump(6),
    :stop(:failed),
  ])
}

test "a way from a failure to stop ok is rejected" {
  expect not passes_with([:stop(:ok)])
  expect not passes_with([:jump(1)])
  expect not passes_with([:clean_up(0, 4), :stop(:ok), :stop(:failed)])
  expect not passes_with([:clean_up(0, 4), :stop(:failed), :stop(:ok)])
  expect not passes_with([:jump_unless(:owed(0), 4), :stop(:failed), :stop(:ok)])
}

test "more work after a failure is rejected" {
  command = each<Instruction>(:run(work, 3), :set_up(0, work, 3), :ask(work, 3, 3))
  expect not passes_with([command, :stop(:failed)])
}

test "a failure that never reaches a stop is rejected" {
  expect not passes_with([:jump(2)])
  expect not passes_with([:clean_up(0, 2), :stop(:failed)])
  expect not passes_with([:write(:owed(0), false)]) and not passes_with([])
}

const tried = Box.of(Command { ..work.value, caught_by: 1 })

test "a caught failure may go on to more work, and stop as ok" {
  command = each<Instruction>(:run(tried, 2), :set_up(0, tried, 2), :ask(tried, 1, 2))
  expect check([command, :stop(:ok), :run(work, 4), :stop(:ok), :stop(:failed)])
}

test "after a caught failure, a cleanup or a command that fails outside the try is still fatal" {
  command = each<Instruction>(:clean_up(0, 1), :run(work, 1))
  expect not check([:run(tried, 2), :stop(:ok), command, :stop(:ok)])
}
