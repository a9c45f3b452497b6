// Tries the rules in NOTES.md on made-up scripts.
import random
import ./compiler
import ./flags { flags_of }
import ./listing
import ./model { Bench }
import ./paths
import ./replay { Plan }
import ./samples { Body }
import ./sequence { Flag, Sequence, Target }
import ./transcript
import ./trials { Accepted, Refused, compile_batch }
import ./verifier { Verified }

fn made_up_answers(sequence: Sequence, edit rng: random.Rng) -> Map<Text, List<Bool>> {
  var answers = Map<Text, List<Bool>>()
  for instruction in sequence.instructions {
    if instruction is :ask(question, _, _) {
      answers[question.text] = List.filled_by(4, _ => rng.chance(0.65))
    }
  }

  answers
}

fn plan_for(bench: Bench) -> Plan {
  Plan {
    failing_steps: Set.of(bench.failing_steps),
    failing_commands: Set.of(bench.failing_commands),
    answers: bench.answers,
  }
}

fn replayed(verified: Verified, bench: Bench, leftover_flags: Set<Flag>) -> List<Text> {
  run = replay.replay(verified, Plan { ..plan_for(bench), leftover_flags })
  run.events.map(event => "{event.command}: {event.reply.name}") + ["stop {run.outcome.name}"]
}

// Returns a bench on which nothing fails, and others that fail each step and each command of that
// run, along with a few more.
fn made_up_benches(script: Body, sequence: Sequence, edit rng: random.Rng) -> List<Bench> {
  calm = Bench { answers: made_up_answers(sequence, edit rng) }
  sent = model.interpret(script, calm).filter_map(entry => {
    (command, reply) = entry.cut_last(':')
    reply.map(_ => command)
  })

  var benches: List<Bench> = [calm]
  for step in 1..=sent.size {
    later_steps = List.filled_by(rng.below(4), _ => step + 1 + rng.below(4))
    benches.push(Bench { ..calm, failing_steps: later_steps + [step] })
  }

  for command in Set<Text>.of(sent.map(command => "{command}")) {
    others = List.filled_by(rng.below(3), _ => "{sent[rng.below(sent.size)]}")
    benches.push(Bench { ..calm, failing_commands: others + [command] })
  }

  benches
}

test "the script, its listing and its replay agree, whichever commands fail" (seed: u32) {
  set_time_limit(120s)
  for trial in compile_batch(seed, :sometimes_on_one_line).accepted {
    Accepted { script, verified, .. } = trial
    text = listing.print(verified.sequence)
    all_flags = flags_of(verified.sequence)

    var rng = random.new(trial.seed)
    for bench in made_up_benches(script, verified.sequence, edit rng) {
      expected = model.interpret(script, bench)
      expect replayed(verified, bench, leftover_flags: all_flags.filter(_ => rng.chance(0.5)))
        == expected
      expect model.run_listing(text, bench) == expected
    }
  }
}

// Returns the line of each statement that starts with a keyword, given their ids in order.
fn lines_of(script: Body, keyword: Str, ids: [Int]) -> Map<Int, Int> {
  var lines = Map<Int, Int>()
  for index, line in script.source().lines() {
    if line.trim().starts_with("{keyword} ") { lines[ids[lines.size]] = index + 1 }
  }

  lines
}

test "a replay's table marks and counts just the failures that are caught" (seed: u32) {
  set_time_limit(120s)
  for trial in compile_batch(seed).accepted {
    Accepted { script, verified, .. } = trial
    lines = lines_of(script, "try", script.tries())

    var rng = random.new(trial.seed)
    for bench in made_up_benches(script, verified.sequence, edit rng) {
      run = replay.replay(verified, plan_for(bench))
      table = transcript.print(run, verified.sequence.duties)
      rows = table.lines()
      catchers = model.catchers(script, bench)

      expect table.count("caught by") == catchers.size
      for step, id in catchers {
        expect rows[step - 1].ends_with(", caught by line {lines[id]}")
      }

      expect rows[run.events.size].ends_with(match catchers.size {
        0 => " attempted"
        1 => " attempted, 1 failure caught"
        else => " attempted, {catchers.size} failures caught"
      })
    }
  }
}

fn past_jumps(sequence: Sequence, at: Target) -> Target {
  if sequence.instructions[at] is :jump(to) { past_jumps(sequence, to) } else { at }
}

test "no two instructions do the same thing and go on to the same places" (seed: u32) {
  for trial in compile_batch(seed, :sometimes_on_one_line).accepted {
    sequence = trial.verified.sequence
    var seen = Set<Text>()
    for at, instruction in sequence.instructions {
      if instruction is :jump(_) { continue }
      next = if instruction is :stop(_) { 0 } else { past_jumps(sequence, at + 1) }
      expect seen.add("{instruction.retargeted(to => past_jumps(sequence, to))} {next}")
    }
  }
}

test "a script is only refused for a fault that it has" (seed: u32) {
  set_time_limit(120s)
  batch = compile_batch(seed)
  for Refused { script, mistake } in batch.refused {
    walk = paths.walk(script)
    expect match mistake.message.words().list() {
      [_, "may", "still", ..] => walk.sets_up_twice()
      ["nothing", "named", ..] => walk.has_empty_hand()
      ["paths", "that", "meet", ..] => {
        names = (mistake.message.cut(':').1 else "").split(',').map(name => name.trim())
        names.all(name => names.any(older => walk.orders.has((older, name))))
      }
      else => false
    }
  }

  for trial in batch.accepted {
    walk = paths.walk(trial.script)
    expect not walk.sets_up_twice() and not walk.has_empty_hand()
  }
}

test "the setup that may still be waiting is one that some path leaves waiting there" (seed: u32) {
  set_time_limit(120s)
  for Refused { script, mistake } in compile_batch(seed, each(:with_rivals, :usual)).refused {
    blamed =
      mistake.message.cut_text("still be waiting for its cleanup, from line ").1 else continue
    waiting = paths.walk(script).waiting
    lines = lines_of(script, "setup", waiting.keys().sorted())
    expect waiting.any((id, earlier) => {
      lines[id] == mistake.line and earlier.any(other => lines[other] == blamed.to_int())
    })
  }
}

// The verifier takes this list on trust, so a pair too many would let a wrong order through.
test "a duty may only overtake a newer one that a hand can part it from" (seed: u32) {
  set_time_limit(120s)
  for trial in compile_batch(seed).accepted {
    Accepted { script, verified, .. } = trial
    source = script.source()
    walk = paths.walk(script)
    for pair in verified.overtakings {
      older = verified.sequence.duties[pair.older]
      newer = verified.sequence.duties[pair.newer]
      expect source.contains("hand {older.name} ") or source.contains("hand {newer.name} ")
      expect walk.orders.has((older.name, newer.name))
      expect walk.exits.any((_, site) => {
        site.holders(older).any(holder => holder is some(level) and level >= site.level)
          and site.holders(newer).any(holder => holder is some(level) and level < site.level)
      })
    }
  }
}

test "labels and flags are plain ASCII" (seed: u32) {
  for trial in compile_batch(seed).accepted {
    for line in listing.print(trial.verified.sequence).lines() {
      words = model.words_of(line)
      is_command = words is ["send" | "ask", ..]
      expect words[if is_command { 2 } else { 0 }..].all(word => word.bytes.is_ascii())
    }
  }
}

test "most made-up scripts compile, and many of those need each kind of flag" {
  listings = List.filled_by(200, seed => {
    listing.print(compiler.compile(samples.make_up(seed).source()).sequence) catch _ { "" }
  })

  expect listings.count(text => not text.is_empty()) > 120
  expect listings.count(text => text.contains(".owed")) > 40
  expect listings.count(text => text.contains(".within")) > 20
}

// Returns those of 200 made-up scripts that compile.
fn accepted_sources() -> List<Text> {
  List.filled_by(200, seed => samples.make_up(seed).source()).filter(source => {
    _ = compiler.compile(source) catch _ { return false }
    true
  })
}

test "the made-up scripts that compile have each form of statement" {
  sources = accepted_sources()
  for form in [
    "} else if ",
    "} else \{",
    "block \{",
    "block level",
    " as level",
    "break\n",
    "break level",
    "continue\n",
    "continue level",
    "return",
    "fail",
    "try \{",
    "try level",
    "retry if",
    "setup doña",
    "hand á",
    "to toño",
    "break toño",
  ] {
    expect sources.count(source => source.contains(form)) >= 3
  }

  unnamed_loops = sources.count(source => {
    source.lines().any(line => line.contains("while") and not line.contains(" as "))
  })

  expect unnamed_loops >= 3
}

test "the made-up scripts that compile repeat their questions and setups" {
  sources = accepted_sources()
  for command in [`if "AGAIN"`, `while "AGAIN"`, `"ON a" cleanup`] {
    expect sources.count(source => source.count(command) > 1) >= 3
  }
}
