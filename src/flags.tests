// Tries rule 5 of NOTES.md on made-up scripts, for each flag and each place that reads it.
import ./paths { ExitSite, Origin, Walk }
import ./script { Duty }
import ./sequence { Flag, Sequence, Target }
import ./trials { compile_batch }

pub fn flags_of(sequence: Sequence) -> Set<Flag> {
  Set.of(sequence.instructions.filter_map(instruction => instruction.flag()))
}

test "a duty has a flag exactly when paths disagree about it" (seed: u32) {
  set_time_limit(120s)
  for trial in compile_batch(seed).accepted {
    sequence = trial.verified.sequence
    var flagged = Set<(Text, Text)>()
    for instruction in sequence.instructions {
      if instruction is :write(flag, _) | :jump_unless(flag, _) {
        (:owed(duty) | :held_within(duty, _)) = flag
        flagged.add((sequence.duties[duty].name, sequence.duties[duty].cleanup))
      }
    }

    expect flagged == paths.walk(trial.script).disputed()
  }
}

// The outermost block that a flag vouches for, or none for the flag that says whether it's owed.
type Guard = Int?

// A cleanup, with the flags that are read to decide on it.
data Decision { duty: Duty, guards: List<Guard> }

// Returns none if the duty isn't due on any path to this exit.
fn needed_decision(site: ExitSite, duty: Duty) -> Decision? {
  all = site.holders(duty)
  levels = all.filter_map(holder => holder)
  outermost_due = try levels.filter(level => level >= site.level).min()

  var guards = List<Guard>()
  if all.has(none) { guards.push(none) }
  if levels.any(level => level < site.level) { guards.push(outermost_due) }
  Decision { duty, guards }
}

// Returns the exits that a run takes before its next command.
fn exits_after(walk: Walk, origin: Origin) -> List<ExitSite> {
  walk.exits.values().filter(site => site.paths.any(path => path.origin == origin))
}

// Returns the decisions from here to the next command, and where their cleanups go if they fail.
fn decisions_from(sequence: Sequence, start: Target) -> (List<Decision>, List<Target>) {
  var decisions = List<Decision>(), failures = List<Target>(), flags = List<Flag>(), at = start
  loop {
    match sequence.instructions[at] {
      :jump(to) => {
        at = to
        continue
      }
      :write(_, _) => {}
      :jump_unless(flag, _) => flags.push(flag)
      :clean_up(duty, on_failure) => {
        guards = replace(edit flags, []).map(flag => match flag {
          :owed(which) if which == duty => none
          :held_within(which, level) if which == duty => some(level)
          else => panic("a cleanup depends on another duty's flag")
        })

        decisions.push(Decision { duty: sequence.duties[duty], guards })
        failures.push(on_failure)
      }
      :run(_, _) | :set_up(_, _, _) | :ask(_, _, _) | :stop(_) => {
        expect flags.is_empty()
        return (decisions, failures)
      }
    }

    at += 1
  }
}

// Returns where the sequence goes after each reply to each command. A made-up script has at most
// one command on a line, and their ids are in the order of their lines.
fn origins(sequence: Sequence, walk: Walk) -> List<(Origin, Target)> {
  ids = walk.exits.keys().filter(id => not exits_after(walk, :failure(id)).is_empty()).sorted()

  var commands = List<(Int, Target)>()
  for at, instruction in sequence.instructions {
    if instruction is :run(command, _) | :set_up(_, command, _) | :ask(command, _, _) {
      commands.push((command.line, at))
    }
  }

  expect commands.size == ids.size
  var places: List<(Origin, Target)> = [(:start, 0)]
  for index, (_, at) in commands.sorted() {
    targets = sequence.instructions[at].targets()
    places.append([
      (:success(ids[index]), at + 1),
      (:failure(ids[index]), targets[targets.size - 1]),
    ])
    if targets is [on_no, _] { places.push((:refusal(ids[index]), on_no)) }
  }

  places
}

fn tally(decisions: [Decision]) -> Map<Decision, Int> {
  var counts = Map<Decision, Int>()
  for decision in decisions { counts.increment(decision) }
  counts
}

// Whether a duty is owed on only some of the paths that reach an exit, or that go on from it.
fn is_in_doubt(site: ExitSite, duty: Duty) -> Bool {
  all = site.holders(duty)
  stays = all.map(holder => holder is some(level) and level < site.level)
  all.has(none) and all.any(holder => holder is not none) or stays.has(true) and stays.has(false)
}

test "each exit reads just the flags for what its own paths disagree about" (seed: u32) {
  set_time_limit(120s)
  for trial in compile_batch(seed).accepted {
    sequence = trial.verified.sequence
    walk = paths.walk(trial.script)

    for (origin, start) in origins(sequence, walk) {
      sites = exits_after(walk, origin)
      needed =
        sites.flat_map(site => sequence.duties.filter_map(duty => needed_decision(site, duty)))
      (decisions, failures) = decisions_from(sequence, start)
      expect tally(decisions) == tally(needed)

      // A failed cleanup leaves every block, so it doesn't matter which of them holds a duty.
      for decision in failures.flat_map(failure => decisions_from(sequence, failure).0) {
        if decision.guards.is_empty() { continue }
        expect decision.guards == [none] and sites.any(site => is_in_doubt(site, decision.duty))
      }
    }
  }
}

// Returns each flag that's read, where it's read and its value, over all of the sequence's runs.
fn readings(sequence: Sequence) -> Set<(Flag, Target, Bool)> {
  flags = flags_of(sequence).keys()
  var readings = Set<(Flag, Target, Bool)>(), seen = Set<(Target, List<Flag>)>()
  var waiting: List<(Target, List<Flag>)> = [(0, [])]
  while waiting.pop() is some((at, set)) {
    if not seen.add((at, set)) { continue }
    instruction = sequence.instructions[at]
    match instruction {
      :write(flag, is_set) => waiting.push(
        (at + 1, flags.filter(each => if each == flag { is_set } else { set.has(each) }))
      )
      :jump_unless(flag, to) => {
        readings.add((flag, at, set.has(flag)))
        waiting.push((if set.has(flag) { at + 1 } else { to }, set))
      }
      else => {
        for to in instruction.targets() { waiting.push((to, set)) }
        if instruction is not :jump(_) | :stop(_) { waiting.push((at + 1, set)) }
      }
    }
  }

  readings
}

test "every flag decides something, as one jump finds it set in some runs and clear in others" (
  seed: u32,
) {
  set_time_limit(120s)
  for trial in compile_batch(seed).accepted {
    sequence = trial.verified.sequence
    all = readings(sequence)
    for flag in flags_of(sequence) {
      expect all.any(((each, at, value)) => each == flag and all.has((flag, at, not value)))
    }
  }
}
