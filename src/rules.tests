// Tries the rules in NOTES.md on made-up scripts.
import random
import ./compiler
import ./listing
import ./model { Bench }
import ./replay { Plan }
import ./samples
import ./sequence { Sequence, Target }

// Each generated seed stands for this many scripts.
const scripts_per_seed = 8

fn seeds_from(seed: u32) -> List<Int> {
  List.filled_by(scripts_per_seed, i => Int(seed) * scripts_per_seed + i)
}

fn made_up_answers(sequence: Sequence, edit rng: random.Rng) -> Map<Text, List<Bool>> {
  var answers = Map<Text, List<Bool>>()
  for instruction in sequence.instructions {
    if instruction is :ask(question, _, _) {
      answers[question.text] = List.filled_by(4, _ => rng.chance(0.65))
    }
  }

  answers
}

fn replayed(sequence: Sequence, bench: Bench) -> List<Text> {
  plan = Plan { failing_steps: Set.of(bench.failing_steps), answers: bench.answers }
  run = replay.replay(sequence, plan)
  run.events.map(event => "{event.command}: {event.reply.name}") + ["stop {run.outcome.name}"]
}

test "the script, its listing and its replay agree, whichever commands fail" (seed: u32) {
  set_time_limit(120s)
  for script_seed in seeds_from(seed) {
    script = samples.make_up(script_seed)
    sequence = compiler.compile(script.source()) catch _ { continue }
    text = listing.print(sequence)

    var rng = random.new(script_seed)
    answers = made_up_answers(sequence, edit rng)
    step_count = model.interpret(script, Bench { failing_steps: [], answers }).size

    // The last step is past the end of the run, so then nothing fails.
    for step in 1..=step_count {
      later_steps = List.filled_by(rng.below(4), _ => step + 1 + rng.below(4))
      bench = Bench { failing_steps: later_steps + [step], answers }
      expected = model.interpret(script, bench)
      expect replayed(sequence, bench) == expected
      expect model.run_listing(text, bench) == expected
    }
  }
}

fn past_jumps(sequence: Sequence, at: Target) -> Target {
  if sequence.instructions[at] is :jump(to) { past_jumps(sequence, to) } else { at }
}

test "no two instructions do the same thing and go on to the same places" (seed: u32) {
  for script_seed in seeds_from(seed) {
    sequence = compiler.compile(samples.make_up(script_seed).source()) catch _ { continue }
    var seen = Set<Text>()
    for at, instruction in sequence.instructions {
      if instruction is :jump(_) { continue }
      next = if instruction is :stop(_) { 0 } else { past_jumps(sequence, at + 1) }
      expect seen.add("{instruction.retargeted(to => past_jumps(sequence, to))} {next}")
    }
  }
}
