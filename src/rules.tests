// Tries the rules in NOTES.md on made-up scripts.
import random
import ./compiler
import ./listing
import ./model { Bench }
import ./paths
import ./replay { Plan }
import ./samples
import ./sequence { Sequence, Target }
import ./verifier { Verified }

// Each generated seed stands for this many scripts.
const scripts_per_seed = 8

fn seeds_from(seed: u32) -> List<Int> {
  List.filled_by(scripts_per_seed, i => Int(seed) * scripts_per_seed + i)
}

fn made_up_answers(sequence: Sequence, edit rng: random.Rng) -> Map<Text, List<Bool>> {
  var answers = Map<Text, List<Bool>>()
  for instruction in sequence.instructions {
    if instruction is :ask(question, _, _) {
      answers[question.text] = List.filled_by(4, _ => rng.chance(0.65))
    }
  }

  answers
}

fn replayed(verified: Verified, bench: Bench) -> List<Text> {
  plan = Plan { failing_steps: Set.of(bench.failing_steps), answers: bench.answers }
  run = replay.replay(verified, plan)
  run.events.map(event => "{event.command}: {event.reply.name}") + ["stop {run.outcome.name}"]
}

test "the script, its listing and its replay agree, whichever commands fail" (seed: u32) {
  set_time_limit(120s)
  for script_seed in seeds_from(seed) {
    script = samples.make_up(script_seed)
    verified = compiler.compile(script.source()) catch _ { continue }
    text = listing.print(verified.sequence)

    var rng = random.new(script_seed)
    answers = made_up_answers(verified.sequence, edit rng)
    step_count = model.interpret(script, Bench { failing_steps: [], answers }).size

    // The last step is past the end of the run, so then nothing fails.
    for step in 1..=step_count {
      later_steps = List.filled_by(rng.below(4), _ => step + 1 + rng.below(4))
      bench = Bench { failing_steps: later_steps + [step], answers }
      expected = model.interpret(script, bench)
      expect replayed(verified, bench) == expected
      expect model.run_listing(text, bench) == expected
    }
  }
}

fn past_jumps(sequence: Sequence, at: Target) -> Target {
  if sequence.instructions[at] is :jump(to) { past_jumps(sequence, to) } else { at }
}

test "no two instructions do the same thing and go on to the same places" (seed: u32) {
  for script_seed in seeds_from(seed) {
    sequence = (compiler.compile(samples.make_up(script_seed).source()).sequence) catch _ {
      continue
    }

    var seen = Set<Text>()
    for at, instruction in sequence.instructions {
      if instruction is :jump(_) { continue }
      next = if instruction is :stop(_) { 0 } else { past_jumps(sequence, at + 1) }
      expect seen.add("{instruction.retargeted(to => past_jumps(sequence, to))} {next}")
    }
  }
}

test "a duty has a flag exactly when paths disagree about it" (seed: u32) {
  set_time_limit(120s)
  for script_seed in seeds_from(seed) {
    script = samples.make_up(script_seed)
    sequence = (compiler.compile(script.source()).sequence) catch _ { continue }

    var flagged = Set<(Text, Text)>()
    for instruction in sequence.instructions {
      if instruction is :write(flag, _) | :jump_unless(flag, _) {
        (:owed(duty) | :held_within(duty, _)) = flag
        flagged.add((sequence.duties[duty].name, sequence.duties[duty].cleanup))
      }
    }

    expect flagged == paths.survey(script).disputed()
  }
}

test "a script is only refused for a fault that it has" (seed: u32) {
  set_time_limit(120s)
  for script_seed in seeds_from(seed) {
    script = samples.make_up(script_seed)
    survey = paths.survey(script)
    _ = compiler.compile(script.source()) catch mistake {
      expect match mistake.message.words().list() {
        [_, "may", "still", ..] => survey.sets_up_twice
        ["nothing", "named", ..] => survey.has_empty_hand()
        ["paths", "that", "meet", ..] => {
          names = (mistake.message.cut(':').1 else "").split(',').map(name => name.trim())
          names.all(name => names.any(older => survey.orders.has((older, name))))
        }
        else => false
      }

      continue
    }

    expect not survey.sets_up_twice and not survey.has_empty_hand()
  }
}

test "most made-up scripts compile, and many of those need each kind of flag" {
  listings = List.filled_by(200, seed => {
    listing.print(compiler.compile(samples.make_up(seed).source()).sequence) catch _ { "" }
  })

  expect listings.count(text => not text.is_empty()) > 120
  expect listings.count(text => text.contains(".owed")) > 40
  expect listings.count(text => text.contains(".within")) > 20
}

// Returns those of 200 made-up scripts that compile.
fn accepted_sources() -> List<Text> {
  List.filled_by(200, seed => samples.make_up(seed).source()).filter(source => {
    _ = compiler.compile(source) catch _ { return false }
    true
  })
}

test "the made-up scripts that compile have each form of statement" {
  sources = accepted_sources()
  for form in [
    "} else if ",
    "} else \{",
    "block \{",
    "block level",
    " as level",
    "break\n",
    "break level",
    "continue\n",
    "continue level",
    "return",
    "fail",
  ] {
    expect sources.count(source => source.contains(form)) >= 3
  }

  unnamed_loops = sources.count(source => {
    source.lines().any(line => line.contains("while") and not line.contains(" as "))
  })

  expect unnamed_loops >= 3
}
