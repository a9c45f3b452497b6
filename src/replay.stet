// Runs a sequence as the sequencer would, against an instrument that fails where it's told to.
import ./failures { winds_down }
import ./ordering
import ./script { Duty, DutyId, Outcome }
import ./sequence { Flag, Instruction, Overtaking, Way }
import ./slate { Place }
import ./states { State }
import ./verifier { Verified }

part proofs/replay

pub data Plan {
  failing_steps: Set<Int> = Set(),  // The first command that's sent is step 1.
  failing_commands: Set<Text> = Set(),
  answers: Map<Text, List<Bool>> = Map(),  // When a question's answers run out, it gets a no.
  leftover_flags: Set<Flag> = Set(),       // An earlier script left these set.
}

pub type Reply = ok | yes | no | failed

// A command that was sent.
pub data Event { instruction: Instruction, command: Text, reply: Reply }

pub data Run { events: List<Event>, outcome: Outcome }

type Instrument { plan: read Plan, steps: Int = 0, times_asked: Map<Text, Int> = Map() }

// Returns whether the command succeeds.
fn Instrument.send(edit self, command: Str) -> Bool {
  @steps += 1
  not @plan.failing_steps.has(@steps) and not @plan.failing_commands.has(command)
}

fn Instrument.ask(edit self, question: Str) -> Reply {
  if not @send(question) { return :failed }
  edit times = @times_asked.get_or_insert(question, 0)
  answer = @plan.answers.get(question)?.get(times)
  times += 1
  if answer == true { :yes } else { :no }
}

// The number of a duty's setups that succeeded, less the number of attempts at its cleanup.
pub spec fn unpaid(events: [Event], duty: DutyId) -> Int {
  events.count(
    event => event.instruction is :set_up(which, _, _) and which == duty and event.reply != :failed
  ) - events.count(event => event.instruction is :clean_up(which, _) and which == duty)
}

// A duty's successful setups and its cleanup attempts take turns, starting with a setup.
pub spec fn takes_turns(events: [Event], duty: DutyId) -> Bool {
  every count in 0..=events.size { 0 <= unpaid(events[..count], duty) <= 1 }
}

pub spec fn has_fatal_failure(events: [Event]) -> Bool {
  events.any(event => event.reply == :failed and event.instruction.caught_by() is none)
}

pub spec fn only_cleans_up_after_fatal_failure(events: [Event]) -> Bool {
  every at, event in events {
    if has_fatal_failure(events[..at]) { event.instruction is :clean_up(_, _) }
  }
}

// Whether `newer` was set up while `older` was owed, and neither has been cleaned up since.
pub spec fn is_beneath(events: [Event], older: DutyId, newer: DutyId) -> Bool {
  last = events.last() else return false
  earlier = events[..events.size - 1]
  match last.instruction {
    :set_up(duty, _, _) if duty == newer and last.reply != :failed => unpaid(earlier, older) == 1
    :clean_up(duty, _) if duty == older or duty == newer => false
    else => is_beneath(earlier, older, newer)
  }
}

// `older` is never cleaned up while it's beneath `newer`, unless it may overtake that and there
// has been no fatal failure yet.
pub spec fn keeps_order(events: [Event], older: DutyId, newer: DutyId, may_overtake: Bool) -> Bool {
  every at, event in events {
    if event.instruction is :clean_up(duty, _)
        and duty == older
        and is_beneath(events[..at], older, newer) {
      may_overtake and not has_fatal_failure(events[..at])
    }
  }
}

// Each event has its instruction's own command, and fails exactly where the plan says.
pub spec fn follows_plan(events: [Event], duties: [Duty], plan: Plan) -> Bool {
  every at, event in events {
    has_own_command(event, duties)
      and (event.reply == :failed)
        == (plan.failing_steps.has(at + 1) or plan.failing_commands.has(event.command))
  }
}

pub spec fn has_own_command(event: Event, duties: [Duty]) -> Bool {
  match event.instruction {
    :run(command, _) | :set_up(_, command, _) | :ask(command, _, _) => event.command == command.text
    :clean_up(duty, _) => 0 <= duty < duties.size and event.command == duties[duty].cleanup
    :write(_, _) | :jump(_) | :jump_unless(_, _) | :stop(_) => false
  }
}

// This ends because each pass of a loop and each retry needs a yes, and a plan has only so many.
pub fn replay(verified: Verified, plan: Plan) -> Run {
  claim follows_plan(result.events, verified.sequence.duties, plan)

  // Whatever fails, each setup that succeeds gets one cleanup attempt, and there are no others.
  claim every duty in 0..verified.sequence.duties.size {
    takes_turns(result.events, duty) and unpaid(result.events, duty) == 0
  }

  // After a failure that no `try` catches, only cleanups are sent, and the run has failed.
  claim only_cleans_up_after_fatal_failure(result.events)
  claim if has_fatal_failure(result.events) { result.outcome == :failed }

  // Nothing catches a failed cleanup, so no recover block or retry can follow one.
  claim every at, event in result.events {
    if event.instruction is :clean_up(_, _) and event.reply == :failed {
      result.outcome == :failed and every later in at..result.events.size {
        result.events[later].instruction is :clean_up(_, _)
      }
    }
  }

  // The newest setup is cleaned up first. The exception is for duties that a `hand` may part.
  claim every older in 0..verified.sequence.duties.size {
    every newer in 0..verified.sequence.duties.size {
      keeps_order(result.events, older, newer, verified.overtakings.has(Overtaking {
        older,
        newer,
      }))
    }
  }

  sequence = verified.sequence
  var instrument = Instrument { plan }, flags = copy plan.leftover_flags
  var events = List<Event>(), at = 0
  loop {
    invariant follows_plan(events, sequence.duties, plan) and instrument.steps == events.size
    invariant is_on_track(verified, Progress { events, at, flags })

    spec before = Progress { events, at, flags }
    instruction = sequence.instructions[at]
    at += 1
    match instruction {
      :run(command, on_failure) | :set_up(_, command, on_failure) => {
        is_ok = instrument.send(command.text)
        events.push(Event { instruction, command: command.text, reply: reply_of(is_ok) })
        if not is_ok { at = on_failure }
      }
      :clean_up(duty, on_failure) => {
        command = sequence.duties[duty].cleanup
        is_ok = instrument.send(command)
        events.push(Event { instruction, command, reply: reply_of(is_ok) })
        if not is_ok { at = on_failure }
      }
      :ask(question, on_no, on_failure) => {
        reply = instrument.ask(question.text)
        events.push(Event { instruction, command: question.text, reply })
        if reply == :no { at = on_no } else if reply == :failed { at = on_failure }
      }
      :write(flag, true) => _ = flags.add(flag)
      :write(flag, false) => _ = flags.swap_remove(flag)
      :jump(to) => at = to
      :jump_unless(flag, to) => if not flags.has(flag) { at = to }
      :stop(outcome) => return Run { events, outcome }
    }

    proof stays_on_track(verified, before, Progress { events, at, flags })
  }
}

fn reply_of(is_ok: Bool) -> Reply {
  if is_ok { :ok } else { :failed }
}
