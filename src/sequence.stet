// The flat program that the sequencer runs: commands, flags and jumps.
import ./script { Command, Duty, DutyId, Level, Outcome }

// A position in `Sequence.instructions`.
pub type Target = Int

pub type Flag =
  | owed(DutyId)
  | held_within(DutyId, Level)  // Its block is at this level or deeper. Only read while it's owed.

// An instruction that doesn't jump or stop goes on to the next one. The sequencer doesn't tell a
// setup or a cleanup from any other command. The passes go through instructions many times over, so
// each only points to its command, and stays small.
pub type Instruction =
  | run(Box<Command>, on_failure: Target)
  | set_up(duty: DutyId, Box<Command>, on_failure: Target)
  | clean_up(duty: DutyId, on_failure: Target)
  | ask(Box<Command>, on_no: Target, on_failure: Target)
  | write(Flag, Bool)
  | jump(Target)
  | jump_unless(Flag, Target)
  | stop(Outcome)

pub data Sequence { duties: List<Duty>, instructions: List<Instruction> }

// How a run goes on from an instruction. A question that's answered no branches.
pub type Way = straight_on | branching | failing

// Two duties that a `hand` may part, so that an exit leaves the older one's block and not the newer
// one's. That's the only reason to clean up an older setup first.
pub data Overtaking { older: DutyId, newer: DutyId }

// Returns the places that it names, which don't include the next instruction.
pub fn Instruction.targets(self) -> List<Target> {
  match self {
    :run(_, to) | :set_up(_, _, to) | :clean_up(_, to) | :jump(to) | :jump_unless(_, to) => [to]
    :ask(_, on_no, on_failure) => [on_no, on_failure]
    :write(_, _) | :stop(_) => []
  }
}

// Returns none if it isn't a command.
pub fn Instruction.on_failure(self) -> Target? {
  match self {
    :run(_, to) | :set_up(_, _, to) | :clean_up(_, to) | :ask(_, _, to) => to
    :write(_, _) | :jump(_) | :jump_unless(_, _) | :stop(_) => none
  }
}

// Returns the line of the `try` that catches its failure. Any other failure is fatal.
pub fn Instruction.caught_by(self) -> Int? {
  match self {
    :run(command, _) | :set_up(_, command, _) | :ask(command, _, _) => command.caught_by
    :clean_up(_, _) | :write(_, _) | :jump(_) | :jump_unless(_, _) | :stop(_) => none
  }
}

// Returns the flag that it reads or writes.
pub fn Instruction.flag(self) -> Flag? {
  if self is :write(flag, _) | :jump_unless(flag, _) { flag } else { none }
}

pub fn Instruction.retargeted(self, moved: fn(Target) -> Target) -> Instruction {
  match self {
    :run(command, on_failure) => :run(command, moved(on_failure))
    :set_up(duty, command, on_failure) => :set_up(duty, command, moved(on_failure))
    :clean_up(duty, on_failure) => :clean_up(duty, moved(on_failure))
    :ask(command, on_no, on_failure) => :ask(command, moved(on_no), moved(on_failure))
    :jump(to) => :jump(moved(to))
    :jump_unless(flag, to) => :jump_unless(flag, moved(to))
    :write(_, _) | :stop(_) => self
  }
}
