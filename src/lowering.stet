// Turns each step into instructions, with the cleanups that its exits call for.
import ./debts { Debt, Debts, after_leaving }
import ./flow { Flow, Step, StepId }
import ./graph { Builder, Graph, NodeId }
import ./script { Duty, DutyId, Level }
import ./sequence { Flag }

type Lowering {
  duties: [Duty],
  flags: [List<Flag>],  // These are the ones that are tested somewhere, by duty.
  graph: Builder = Builder.new(),
  // Where each step that's been lowered begins, or none if no path reaches it.
  entries: List<NodeId?> = [],
}

pub fn lower(flow: Flow, owed: [Debts?]) -> Graph {
  flags = needed_flags(flow, owed)
  var lowering = Lowering { duties: flow.duties, flags }
  var loop_jumps = Map<StepId, NodeId>()
  for id, step in flow.steps {
    debts = owed[id] else {
      lowering.entries.push(none)
      continue
    }

    var entry = lowering.step(step, debts)
    if step is :go_around(start) { loop_jumps[start] = entry }

    // A loop is entered by the jump that closes it, so a path into it can be one that goes around.
    if loop_jumps.get(id) is some(jump) {
      lowering.graph.aim(jump, entry)
      entry = jump
    }

    lowering.entries.push(entry)
  }

  // An earlier script may have left a flag set.
  var start = lowering.entry(flow.start)
  for duty in reverse 0..flow.duties.size { start = lowering.note_owed(duty, false, start) }

  lowering.graph.finish(start)
}

// Returns the flags that all have to be set for a debt to fall due on leaving the block at `level`.
// This is the only source of flags, and it gives none if every path agrees.
fn guards(debt: Debt, level: Level) -> List<Flag> {
  require debt.may_fall_due(level)
  claim result.is_empty() == (debt.is_certain and every holder in debt.holders { holder >= level })

  var flags = List<Flag>()
  if not debt.is_certain { flags.push(:owed(debt.duty)) }
  if debt.may_outlive(level) {
    // Naming the outermost holder that's left, and not `level`, lets more exits use one flag.
    holder = debt.holders.first_where(holder => holder >= level) else panic("it may fall due")
    flags.push(:held_within(debt.duty, holder))
  }

  flags
}

// Fatal failures need no flags of their own, since a doubt lasts until it reaches some `leave`.
fn needed_flags(flow: Flow, owed: [Debts?]) -> List<List<Flag>> {
  var flags = List.filled(flow.duties.size, List<Flag>())
  for id, step in flow.steps {
    :leave(level, _) = step else continue
    debts = owed[id] else continue
    for debt in debts {
      if not debt.may_fall_due(level) { continue }
      for flag in guards(debt.value, level) { flags[debt.duty].push_unique(flag) }
    }
  }

  flags
}

fn Lowering.entry(self, step: StepId) -> NodeId {
  @entries[step] else panic("a step that's reached only leads to others that are")
}

fn Lowering.step(edit self, step: Step, debts: Debts) -> NodeId {
  match step {
    :run(command, next, caught) => {
      on_failure = @after_failure(debts, caught)
      @graph.add(:run(Box.of(command), on_failure), @entry(next))
    }
    :set_up(duty, holder, command, next, caught) => {
      on_failure = @after_failure(debts, caught)
      noted = @note_holder(duty, [], holder, @entry(next))
      on_success = @note_owed(duty, true, noted)
      @graph.add(:set_up(duty, Box.of(command), on_failure), on_success)
    }
    :hand(name, to, _, next) => {
      var entry = @entry(next)
      for debt in debts {
        if @duties[debt.duty].name == name {
          entry = @note_holder(debt.duty, debt.holders, to, entry)
        }
      }

      entry
    }
    :ask(question, yes, no, caught) => {
      on_failure = @after_failure(debts, caught)
      @graph.add(:ask(Box.of(question), @entry(no), on_failure), @entry(yes))
    }
    :leave(level, next) => @exit_path(debts, level, @entry(next))
    :begin_try(next) => @entry(next)
    :go_around(_) => @graph.add_jump()
    :stop(outcome) => @graph.add(:stop(outcome), none)
  }
}

fn Lowering.after_failure(edit self, debts: Debts, caught: StepId?) -> NodeId {
  if caught is some(exit) { @entry(exit) } else { @failure_path(debts) }
}

// Cleans up what falls due on leaving the block at `level`, newest first. Like every path here,
// it's built from its end.
fn Lowering.exit_path(edit self, debts: Debts, level: Level, after: NodeId) -> NodeId {
  if not debts.any(debt => debt.may_fall_due(level)) { return after }

  // If a cleanup fails, the newer debts that outlive the block are still owed, and so is every
  // older one. Each cleanup extends the last one's path for those, since building it anew is slow.
  survivors = after_leaving(debts, level)
  var entry = after, survivors_seen = 0
  var older_path = @failure_path([]), older_count = 0
  for i, debt in debts {
    if debt.may_outlive(level) { survivors_seen += 1 }
    if not debt.may_fall_due(level) { continue }

    older_path = @attempt_all(debts[older_count..i], older_path)
    older_count = i
    on_failure = @attempt_all(survivors[survivors_seen..], older_path)
    entry = @cleanup(debt.value, level, entry, on_failure)
  }

  entry
}

// Attempts every cleanup that's owed, whether or not the others fail, and stops as failed.
fn Lowering.failure_path(edit self, debts: [Frozen<Debt>]) -> NodeId {
  failed = @graph.add(:stop(:failed), none)
  @attempt_all(debts, failed)
}

fn Lowering.attempt_all(edit self, debts: [Frozen<Debt>], after: NodeId) -> NodeId {
  var entry = after
  for debt in debts { entry = @cleanup(debt.value, 0, entry, on_failure: entry) }
  entry
}

fn Lowering.cleanup(
  edit self,
  debt: Debt,
  level: Level,
  next: NodeId,
  on_failure: NodeId,
) -> NodeId {
  attempt = @graph.add(:clean_up(debt.duty, on_failure), next)

  // The attempt settles the debt even if it fails, so the flag is cleared before it.
  var entry = @note_owed(debt.duty, false, attempt)
  for _, flag in reverse guards(debt, level) { entry = @graph.add(:jump_unless(flag, next), entry) }
  entry
}

fn Lowering.note_owed(edit self, duty: DutyId, is_owed: Bool, next: NodeId) -> NodeId {
  flag = Flag.owed(duty)
  if @flags[duty].has(flag) { @graph.add(:write(flag, is_owed), next) } else { next }
}

// Writes the flags that may change as a duty passes from one of `givers`, or from none, to
// `holder`.
fn Lowering.note_holder(
  edit self,
  duty: DutyId,
  givers: [Level],
  holder: Level,
  next: NodeId,
) -> NodeId {
  var entry = next
  for flag in @flags[duty] {
    :held_within(_, level) = flag else continue
    is_within = holder >= level
    if givers.is_empty() or givers.any(giver => (giver >= level) != is_within) {
      entry = @graph.add(:write(flag, is_within), entry)
    }
  }

  entry
}
