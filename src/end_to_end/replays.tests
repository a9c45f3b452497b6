// What `replay` prints, and what it does with its options.
import random
import shlex
import server/scenarios { run_command }
import ../compiler
import ../main { expect_replay, night, with_tool }
import ../model { Bench }
import ../samples

test "an empty script replays as just its stop" with scenarios {
  expect_replay("", "", "stop ok: 0 setups succeeded, 0 cleanups attempted\n")
}

test "replay fails the chosen steps and commands" with scenarios {
  options = `--fail 7 --fail-command "ARC LAMP OFF" `
    + `--answer "MORE TARGETS=yes" --answer "NEEDS REFERENCE=yes"`
  expect_replay(night, options, """
    1  SHUTTER OPEN     ok      line 2, sets up shutter
    2  MORE TARGETS     yes     line 4
    3  ARC LAMP ON      ok      line 6, sets up lamp
    4  EXPOSE ARC       ok      line 7
    5  CLOUDS           no      line 8
    6  NEEDS REFERENCE  yes     line 9
    7  EXPOSE TARGET    FAILED  line 11
    8  ARC LAMP OFF     FAILED  cleans up lamp
    9  SHUTTER CLOSE    ok      cleans up shutter
    stop failed: 2 setups succeeded, 2 cleanups attempted
    check lamp by hand: its cleanup failed at step 8

    """)
}

test "two names for one lamp are two duties" with scenarios {
  script = """
    setup lamp "LAMP ON" cleanup "LAMP OFF"
    block \{
      setup arc "LAMP ON" cleanup "LAMP OFF"
      do "EXPOSE ARC"
    }
    do "EXPOSE FLAT"
    """
  expect_replay(
    script,
    "",
    """
      1  LAMP ON      ok  line 1, sets up lamp
      2  LAMP ON      ok  line 3, sets up arc
      3  EXPOSE ARC   ok  line 4
      4  LAMP OFF     ok  cleans up arc
      5  EXPOSE FLAT  ok  line 6
      6  LAMP OFF     ok  cleans up lamp
      stop ok: 2 setups succeeded, 2 cleanups attempted

      """,
  )
}

test "answers are used in order, and a question may have = in it" with scenarios {
  with_tool(() => {
    result = run_command("replay - --answer N=1=yes,yes --answer N=1=yes", input: `while "N=1" {}`)
    expect result.stdout.count("yes") == 3 and result.stdout.contains("4  N=1  no")
  })
}

test "an option that has no effect is an error" with scenarios {
  with_tool(() => {
    (options, message) = each(
      ("--fail 5", "--fail: this run has no step 5"),
      ("--fail-command PRAK", `--fail-command: this run never sends "PRAK"`),
      ("--answer CLUODS=yes", `--answer: the script never asks "CLUODS"`),
      ("--answer CLOUDS", `--answer takes a question and its answers, as in "CLOUDS=no,yes"`),
      ("--answer CLOUDS=si", `--answer takes a question and its answers, as in "CLOUDS=no,yes"`),
    )
    result = run_command("replay night.obs {options}")
    expect result.exit_code == 2 and result.stderr == "closeout: {message}\n"
    expect run_command("replay night.obs --fail 4").exit_code == 0
    expect run_command("replay night.obs --fail 0").exit_code == 2
  })
}

test "a misspelled question is refused before anything is replayed" with scenarios {
  script = """
    setup dome "DOME OPEN" cleanup "DOME CLOSE"
    if "CLOUDS" \{
      return
    }
    do "EXPOSE"
    """
  stderr = "closeout: --answer: the script never asks \"CLUODS\"\n"
  expect_replay(script, "--answer CLUODS=yes", "", stderr, exit_code: 2)
}

const clouds = """
  setup dome "DOME OPEN" cleanup "DOME CLOSE"
  while "MORE TARGETS" \{
    if "CLOUDS" \{
      return
    }
    do "EXPOSE"
  }
  do "PARK"
  """

test "a replay says that an answer went unused, and still exits with 0" with scenarios {
  stdout = """
    1  DOME OPEN     ok  line 1, sets up dome
    2  MORE TARGETS  no  line 2
    3  PARK          ok  line 8
    4  DOME CLOSE    ok  cleans up dome
    stop ok: 1 setup succeeded, 1 cleanup attempted

    """
  stderr = "closeout: --answer: this run used 0 of 1 for \"CLOUDS\"\n"
  expect_replay(clouds, "--answer CLOUDS=yes", stdout, stderr)
}

test "a question's options count together, and it uses no answer when it fails" with scenarios {
  options = `--answer CLOUDS=no --answer "MORE TARGETS=yes,yes" --answer CLOUDS=yes --fail 6`
  stdout = """
    1  DOME OPEN     ok      line 1, sets up dome
    2  MORE TARGETS  yes     line 2
    3  CLOUDS        no      line 3
    4  EXPOSE        ok      line 6
    5  MORE TARGETS  yes     line 2
    6  CLOUDS        FAILED  line 3
    7  DOME CLOSE    ok      cleans up dome
    stop failed: 1 setup succeeded, 1 cleanup attempted

    """
  stderr = "closeout: --answer: this run used 1 of 2 for \"CLOUDS\"\n"
  expect_replay(clouds, options, stdout, stderr)
}

test "an unused failure is reported after the unused answers" with scenarios {
  options = `--answer "MORE TARGETS=yes,yes,no" --answer CLOUDS=yes --fail 9`
  stdout = """
    1  DOME OPEN     ok   line 1, sets up dome
    2  MORE TARGETS  yes  line 2
    3  CLOUDS        yes  line 3
    4  DOME CLOSE    ok   cleans up dome
    stop ok: 1 setup succeeded, 1 cleanup attempted

    """
  stderr = """
    closeout: --answer: this run used 1 of 3 for "MORE TARGETS"
    closeout: --fail: this run has no step 9

    """
  expect_replay(clouds, options, stdout, stderr, exit_code: 2)
}

test "a replay reports just the options that it didn't use up" (seed: u32) with scenarios {
  script = samples.make_up(seed)
  sequence = (compiler.compile(script.source()).sequence) catch _ { return }
  questions = sequence.instructions.filter_map(instruction => {
    if instruction is :ask(question, _, _) { question.text } else { none }
  })

  var rng = random.new(seed)
  failing_step = rng.between(1, 20)
  var bench = Bench { answers: Map(), failing_steps: [failing_step] }
  var options: List<Text> = ["--fail {failing_step}"]
  for _ in 0..rng.below(8) {
    question = rng.choice(questions) else break
    answers = List.filled_by(rng.between(1, 3), _ => rng.chance(0.65))
    words = answers.map(is_yes => if is_yes { "yes" } else { "no" }).join(",")
    options.push("--answer " + shlex.quote("{question}={words}"))
    bench.answers.get_or_insert(question, []).append(answers)
  }

  var stderr = ""
  for question, left in model.answers_left(script, bench) {
    if left.is_empty() { continue }
    given = bench.answers[question].size
    stderr.add("closeout: --answer: this run used {given - left.size} of {given} ")
    stderr.add("for {samples.in_quotes(question)}\n")
  }

  steps = model.interpret(script, bench).size - 1  // The last entry is the stop.
  if steps < failing_step {
    stderr.add("closeout: --fail: this run has no step {failing_step}\n")
  }

  with_tool(() => {
    result = run_command("replay - {options.join(" ")}", input: script.source())
    expect result.stderr == stderr
    expect result.exit_code == if steps < failing_step { 2 } else { 0 }
  })
}
