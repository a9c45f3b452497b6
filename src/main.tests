// These tests run the real main on a simulated machine.
import random
import shlex
import server/scenarios { CommandResult, run_command, write_file }
import ./model { Bench }
import ./samples

const night: Str = embed "../examples/night.obs"
const recovering: Str = embed "../examples/recovering.obs"

fn with_tool(scene: fn()) {
  scenarios.run(main, autostart: false, files: [("night.obs", night)], scene)
}

fn expect_run(command: Str, script: Str, expected: CommandResult) {
  with_tool(() => { expect run_command(command, input: script) == expected })
}

fn expect_sequence(script: Str, stdout: Str) {
  expect_run("compile -", script, CommandResult { stdout })
}

fn expect_refusal(script: Str, message: Str) {
  expect_run("compile -", script, CommandResult { exit_code: 1, stderr: "-:{message}\n" })
}

fn expect_replay(script: Str, options: Str, stdout: Str, stderr: Str = "", exit_code: u8 = 0) {
  expect_run("replay - {options}", script, CommandResult { exit_code, stdout, stderr })
}

test "a mistake is reported with its file and line" with scenarios {
  with_tool(() => {
    write_file("bad.obs", "do \"SLEW\"\nbreak\n")
    expect run_command("compile bad.obs")
      == CommandResult { exit_code: 1, stderr: "bad.obs:2: there's no loop around this line\n" }
    ending = each("\n", "\r\n", "\r")
    expect run_command("compile -", input: concat([ending, "# c", [0xfa], "pula", ending]))
      == CommandResult { exit_code: 1, stderr: "-:2: this line isn't UTF-8\n" }
  })
}

test "lines that end with a carriage return aren't lost in a comment" with scenarios {
  script = "do \"EXPOSE\"  # The last one.\rdo \"PARK\"\r"
  expect_replay(
    script,
    "",
    """
      1  EXPOSE  ok  line 1
      2  PARK    ok  line 2
      stop ok: 0 setups succeeded, 0 cleanups attempted

      """,
  )
}

test "a script that can't be read exits with 2" with scenarios {
  with_tool(() => {
    expect run_command("compile x")
      == CommandResult { exit_code: 2, stderr: "closeout: \"x\": no such file or folder\n" }
  })
}

test "compile prints the sequence" with scenarios {
  script = `do "PARK"`
  expect_sequence(script, """
      send "PARK" on-fail failed                                # line 1
      stop ok
    failed:
      stop failed

    """)
}

test "replay fails the chosen steps and commands" with scenarios {
  options = `--fail 7 --fail-command "ARC LAMP OFF" `
    + `--answer "MORE TARGETS=yes" --answer "NEEDS REFERENCE=yes"`
  expect_replay(night, options, """
    1  SHUTTER OPEN     ok      line 2, sets up shutter
    2  MORE TARGETS     yes     line 4
    3  ARC LAMP ON      ok      line 6, sets up lamp
    4  EXPOSE ARC       ok      line 7
    5  CLOUDS           no      line 8
    6  NEEDS REFERENCE  yes     line 9
    7  EXPOSE TARGET    FAILED  line 11
    8  ARC LAMP OFF     FAILED  cleans up lamp
    9  SHUTTER CLOSE    ok      cleans up shutter
    stop failed: 2 setups succeeded, 2 cleanups attempted
    check lamp by hand: its cleanup failed at step 8

    """)
}

test "an empty script replays as just its stop" with scenarios {
  expect_replay("", "", "stop ok: 0 setups succeeded, 0 cleanups attempted\n")
}

test "answers are used in order, and a question may have = in it" with scenarios {
  with_tool(() => {
    result = run_command("replay - --answer N=1=yes,yes --answer N=1=yes", input: `while "N=1" {}`)
    expect result.stdout.count("yes") == 3 and result.stdout.contains("4  N=1  no")
  })
}

test "an option that has no effect is an error" with scenarios {
  with_tool(() => {
    (options, message) = each(
      ("--fail 5", "--fail: this run has no step 5"),
      ("--fail-command PRAK", `--fail-command: this run never sends "PRAK"`),
      ("--answer CLUODS=yes", `--answer: the script never asks "CLUODS"`),
      ("--answer CLOUDS", `--answer takes a question and its answers, as in "CLOUDS=no,yes"`),
      ("--answer CLOUDS=si", `--answer takes a question and its answers, as in "CLOUDS=no,yes"`),
    )
    result = run_command("replay night.obs {options}")
    expect result.exit_code == 2 and result.stderr == "closeout: {message}\n"
    expect run_command("replay night.obs --fail 4").exit_code == 0
    expect run_command("replay night.obs --fail 0").exit_code == 2
  })
}

const clouds = """
  setup dome "DOME OPEN" cleanup "DOME CLOSE"
  while "MORE TARGETS" \{
    if "CLOUDS" \{
      return
    }
    do "EXPOSE"
  }
  do "PARK"
  """

test "a replay says that an answer went unused, and still exits with 0" with scenarios {
  stdout = """
    1  DOME OPEN     ok  line 1, sets up dome
    2  MORE TARGETS  no  line 2
    3  PARK          ok  line 8
    4  DOME CLOSE    ok  cleans up dome
    stop ok: 1 setup succeeded, 1 cleanup attempted

    """
  stderr = "closeout: --answer: this run used 0 of 1 for \"CLOUDS\"\n"
  expect_replay(clouds, "--answer CLOUDS=yes", stdout, stderr)
}

test "a question's options count together, and it uses no answer when it fails" with scenarios {
  options = `--answer CLOUDS=no --answer "MORE TARGETS=yes,yes" --answer CLOUDS=yes --fail 6`
  stdout = """
    1  DOME OPEN     ok      line 1, sets up dome
    2  MORE TARGETS  yes     line 2
    3  CLOUDS        no      line 3
    4  EXPOSE        ok      line 6
    5  MORE TARGETS  yes     line 2
    6  CLOUDS        FAILED  line 3
    7  DOME CLOSE    ok      cleans up dome
    stop failed: 1 setup succeeded, 1 cleanup attempted

    """
  stderr = "closeout: --answer: this run used 1 of 2 for \"CLOUDS\"\n"
  expect_replay(clouds, options, stdout, stderr)
}

test "an unused failure is reported after the unused answers" with scenarios {
  options = `--answer "MORE TARGETS=yes,yes,no" --answer CLOUDS=yes --fail 9`
  stdout = """
    1  DOME OPEN     ok   line 1, sets up dome
    2  MORE TARGETS  yes  line 2
    3  CLOUDS        yes  line 3
    4  DOME CLOSE    ok   cleans up dome
    stop ok: 1 setup succeeded, 1 cleanup attempted

    """
  stderr = """
    closeout: --answer: this run used 1 of 3 for "MORE TARGETS"
    closeout: --fail: this run has no step 9

    """
  expect_replay(clouds, options, stdout, stderr, exit_code: 2)
}

test "a replay reports just the options that it didn't use up" (seed: u32) with scenarios {
  script = samples.make_up(seed)
  sequence = (compiler.compile(script.source()).sequence) catch _ { return }
  questions = sequence.instructions.filter_map(instruction => {
    if instruction is :ask(question, _, _) { question.text } else { none }
  })

  var rng = random.new(seed)
  failing_step = rng.between(1, 20)
  var bench = Bench { answers: Map(), failing_steps: [failing_step] }
  var options: List<Text> = ["--fail {failing_step}"]
  for _ in 0..rng.below(8) {
    question = rng.choice(questions) else break
    answers = List.filled_by(rng.between(1, 3), _ => rng.chance(0.65))
    words = answers.map(is_yes => if is_yes { "yes" } else { "no" }).join(",")
    options.push("--answer " + shlex.quote("{question}={words}"))
    bench.answers.get_or_insert(question, []).append(answers)
  }

  var stderr = ""
  for question, left in model.answers_left(script, bench) {
    if left.is_empty() { continue }
    given = bench.answers[question].size
    stderr.add("closeout: --answer: this run used {given - left.size} of {given} ")
    stderr.add("for {samples.in_quotes(question)}\n")
  }

  steps = model.interpret(script, bench).size - 1  // The last entry is the stop.
  if steps < failing_step {
    stderr.add("closeout: --fail: this run has no step {failing_step}\n")
  }

  with_tool(() => {
    result = run_command("replay - {options.join(" ")}", input: script.source())
    expect result.stderr == stderr
    expect result.exit_code == if steps < failing_step { 2 } else { 0 }
  })
}

const arcs = """
  setup dome "DOME OPEN" cleanup "DOME CLOSE"
  while "MORE TARGETS" \{
    try \{
      setup mirror "MIRROR IN" cleanup "MIRROR OUT"
      setup lamp "LAMP ON" cleanup "LAMP OFF"
      do "EXPOSE ARC"
    } recover \{
      do "LOG NO ARC"
    }
    do "EXPOSE TARGET"
  }
  """

test "a lamp that won't strike is skipped, and the night goes on" with scenarios {
  options = `--answer "MORE TARGETS=yes,yes" --fail 4`
  expect_replay(arcs, options, """
     1  DOME OPEN      ok      line 1, sets up dome
     2  MORE TARGETS   yes     line 2
     3  MIRROR IN      ok      line 4, sets up mirror
     4  LAMP ON        FAILED  line 5, sets up lamp, caught by line 3
     5  MIRROR OUT     ok      cleans up mirror
     6  LOG NO ARC     ok      line 8
     7  EXPOSE TARGET  ok      line 10
     8  MORE TARGETS   yes     line 2
     9  MIRROR IN      ok      line 4, sets up mirror
    10  LAMP ON        ok      line 5, sets up lamp
    11  EXPOSE ARC     ok      line 6
    12  LAMP OFF       ok      cleans up lamp
    13  MIRROR OUT     ok      cleans up mirror
    14  EXPOSE TARGET  ok      line 10
    15  MORE TARGETS   no      line 2
    16  DOME CLOSE     ok      cleans up dome
    stop ok: 4 setups succeeded, 4 cleanups attempted, 1 failure caught

    """)
}

test "a failure still counts as caught if a cleanup then fails" with scenarios {
  options = `--answer "MORE TARGETS=yes,yes" --fail 5 --fail-command "LAMP OFF"`
  stderr = "closeout: --answer: this run used 1 of 2 for \"MORE TARGETS\"\n"
  expect_replay(
    arcs,
    options,
    """
      1  DOME OPEN     ok      line 1, sets up dome
      2  MORE TARGETS  yes     line 2
      3  MIRROR IN     ok      line 4, sets up mirror
      4  LAMP ON       ok      line 5, sets up lamp
      5  EXPOSE ARC    FAILED  line 6, caught by line 3
      6  LAMP OFF      FAILED  cleans up lamp
      7  MIRROR OUT    ok      cleans up mirror
      8  DOME CLOSE    ok      cleans up dome
      stop failed: 3 setups succeeded, 3 cleanups attempted, 1 failure caught
      check lamp by hand: its cleanup failed at step 6

      """,
    stderr,
  )
}

test "a caught failure leaves on what's been handed outward" with scenarios {
  script = """
    while "MORE TARGETS" as target \{
      try \{
        setup guider "GUIDER ON" cleanup "GUIDER OFF"
        do "FIND STAR"
        hand guider to target
        do "FOCUS"
      } recover \{
        do "LOG TROUBLE"
      }
      do "EXPOSE"
    }
    """
  expect_replay(
    script,
    `--answer "MORE TARGETS=yes,yes" --fail 3 --fail 10`,
    """
       1  MORE TARGETS  yes     line 1
       2  GUIDER ON     ok      line 3, sets up guider
       3  FIND STAR     FAILED  line 4, caught by line 2
       4  GUIDER OFF    ok      cleans up guider
       5  LOG TROUBLE   ok      line 8
       6  EXPOSE        ok      line 10
       7  MORE TARGETS  yes     line 1
       8  GUIDER ON     ok      line 3, sets up guider
       9  FIND STAR     ok      line 4
      10  FOCUS         FAILED  line 6, caught by line 2
      11  LOG TROUBLE   ok      line 8
      12  EXPOSE        ok      line 10
      13  GUIDER OFF    ok      cleans up guider
      14  MORE TARGETS  no      line 1
      stop ok: 2 setups succeeded, 2 cleanups attempted, 2 failures caught

      """,
  )
}

test "a cleanup that fails inside a try block ends the script" with scenarios {
  script = """
    setup dome "DOME OPEN" cleanup "DOME CLOSE"
    try \{
      setup guider "GUIDER ON" cleanup "GUIDER OFF"
      block \{
        setup lamp "LAMP ON" cleanup "LAMP OFF"
        do "EXPOSE ARC"
      }
      do "EXPOSE TARGET"
    } recover \{
      do "LOG TROUBLE"
    }
    do "PARK"
    """
  expect_replay(
    script,
    `--fail 5`,
    """
      1  DOME OPEN   ok      line 1, sets up dome
      2  GUIDER ON   ok      line 3, sets up guider
      3  LAMP ON     ok      line 5, sets up lamp
      4  EXPOSE ARC  ok      line 6
      5  LAMP OFF    FAILED  cleans up lamp
      6  GUIDER OFF  ok      cleans up guider
      7  DOME CLOSE  ok      cleans up dome
      stop failed: 3 setups succeeded, 3 cleanups attempted
      check lamp by hand: its cleanup failed at step 5

      """,
  )
}

test "a fail statement that's caught has no row, and isn't counted" with scenarios {
  expect_replay(
    `try { fail } recover { do "LOG" }`,
    "",
    """
      1  LOG  ok  line 1
      stop ok: 0 setups succeeded, 0 cleanups attempted

      """,
  )
}

test "a recover block that no failure reaches is refused" with scenarios {
  script = """
    try \{
      try \{
        do "EXPOSE"
      } recover \{
      }
    } recover \{
      do "LOG TROUBLE"
    }
    """
  expect_refusal(script, "6: this recover block can never run, as no failure reaches it")
}

test "a retry starts the try block afresh, until the answer is no" with scenarios {
  script = """
    setup dome "DOME OPEN" cleanup "DOME CLOSE"
    try \{
      setup lamp "LAMP ON" cleanup "LAMP OFF"
      do "EXPOSE ARC"
    } recover \{
      setup fan "FAN ON" cleanup "FAN OFF"
      retry if "AGAIN"
      fail
    }
    do "PARK"
    """
  expect_replay(
    script,
    `--answer AGAIN=yes --fail-command "EXPOSE ARC"`,
    """
       1  DOME OPEN   ok      line 1, sets up dome
       2  LAMP ON     ok      line 3, sets up lamp
       3  EXPOSE ARC  FAILED  line 4, caught by line 2
       4  LAMP OFF    ok      cleans up lamp
       5  FAN ON      ok      line 6, sets up fan
       6  AGAIN       yes     line 7
       7  FAN OFF     ok      cleans up fan
       8  LAMP ON     ok      line 3, sets up lamp
       9  EXPOSE ARC  FAILED  line 4, caught by line 2
      10  LAMP OFF    ok      cleans up lamp
      11  FAN ON      ok      line 6, sets up fan
      12  AGAIN       no      line 7
      13  FAN OFF     ok      cleans up fan
      14  DOME CLOSE  ok      cleans up dome
      stop failed: 5 setups succeeded, 5 cleanups attempted, 2 failures caught

      """,
  )
}

test "a retry's question that fails is caught by the next try around" with scenarios {
  script = """
    setup heater "HEATER ON" cleanup "HEATER OFF"
    setup dome "DOME OPEN" cleanup "DOME CLOSE"
    try outer \{
      setup guider "GUIDER ON" cleanup "GUIDER OFF"
      try inner \{
        hand heater to inner
        if "CLOUDS" \{
          fail
        }
        do "EXPOSE"
      } recover \{
        retry if "AGAIN"
      }
    } recover \{
      do "CALL OPERATOR"
    }
    do "PARK"
    """
  expect_replay(
    script,
    `--answer CLOUDS=yes --fail-command AGAIN`,
    """
       1  HEATER ON      ok      line 1, sets up heater
       2  DOME OPEN      ok      line 2, sets up dome
       3  GUIDER ON      ok      line 4, sets up guider
       4  CLOUDS         yes     line 7
       5  HEATER OFF     ok      cleans up heater
       6  AGAIN          FAILED  line 12, caught by line 3
       7  GUIDER OFF     ok      cleans up guider
       8  CALL OPERATOR  ok      line 15
       9  PARK           ok      line 17
      10  DOME CLOSE     ok      cleans up dome
      stop ok: 3 setups succeeded, 3 cleanups attempted, 1 failure caught

      """,
  )
}

test "a retry that reaches a setup which may still be owed is refused" with scenarios {
  script = """
    try \{
      setup lamp "LAMP ON" cleanup "LAMP OFF"
      hand lamp to script
      do "EXPOSE ARC"
    } recover \{
      retry if "AGAIN"
    }
    """
  expect_refusal(script, "2: lamp may still be waiting for its cleanup, from line 2")
}

test "the example that recovers observes its target without an arc" with scenarios {
  answers = `--answer "MORE TARGETS=yes" --answer "TIME TO SPARE=yes"`
  expect_replay(recovering, answers + ` --fail-command "ARC LAMP ON"`, """
     1  DOME OPEN      ok      line 2, sets up dome
     2  MORE TARGETS   yes     line 4
     3  MIRROR IN      ok      line 6, sets up mirror
     4  ARC LAMP ON    FAILED  line 7, sets up lamp, caught by line 5
     5  MIRROR OUT     ok      cleans up mirror
     6  TIME TO SPARE  yes     line 10
     7  MIRROR IN      ok      line 6, sets up mirror
     8  ARC LAMP ON    FAILED  line 7, sets up lamp, caught by line 5
     9  MIRROR OUT     ok      cleans up mirror
    10  TIME TO SPARE  no      line 10
    11  LOG NO ARC     ok      line 11
    12  EXPOSE TARGET  ok      line 13
    13  MORE TARGETS   no      line 4
    14  PARK           ok      line 15
    15  DOME CLOSE     ok      cleans up dome
    stop ok: 3 setups succeeded, 3 cleanups attempted, 2 failures caught

    """)
}

const noche = """
  setup cúpula "DOME OPEN" cleanup "DOME CLOSE"
  block calibración \{
    setup lámpara "ARC LAMP ON" cleanup "ARC LAMP OFF"
    do "EXPOSE ARC"
    if "NEEDS REFERENCE" \{
      hand lámpara to script
    }
  }
  do "EXPOSE TARGET"
  """

test "Spanish names lose their marks in labels and flags, and keep them in comments"
    with scenarios {
  stdout = """
      send "DOME OPEN" on-fail failed                           # line 1, sets up cúpula
      send "ARC LAMP ON" on-fail cleanup_cupula.2               # line 3, sets up lámpara
      set lampara.owed
      set lampara.within_1
      send "EXPOSE ARC" on-fail cleanup_lampara                 # line 4
      ask "NEEDS REFERENCE" on-no check_lampara on-fail cleanup_lampara  # line 5
      clear lampara.within_1
    check_lampara:
      jump line_9 unless lampara.within_1
      clear lampara.owed
      send "ARC LAMP OFF" on-fail cleanup_cupula.2              # cleans up lámpara
    line_9:
      send "EXPOSE TARGET" on-fail check_lampara.2              # line 9
      jump cleanup_cupula unless lampara.owed
      send "ARC LAMP OFF" on-fail cleanup_cupula.2              # cleans up lámpara
    cleanup_cupula:
      send "DOME CLOSE" on-fail failed                          # cleans up cúpula
      stop ok
    check_lampara.2:
      jump cleanup_cupula.2 unless lampara.owed
    cleanup_lampara:
      send "ARC LAMP OFF"                                       # cleans up lámpara
    cleanup_cupula.2:
      send "DOME CLOSE"                                         # cleans up cúpula
    failed:
      stop failed

    """
  with_tool(() => {
    write_file("noche.obs", noche)
    expect run_command("compile noche.obs") == CommandResult { stdout }
  })
}

test "each Spanish letter keeps its case, and commands are sent as written" with scenarios {
  script = """
    setup Ñandú "CÁMARA ON" cleanup "CÁMARA OFF"
    setup áéíóúüñ_ÁÉÍÓÚÜÑ "GUIDER ON" cleanup "GUIDER OFF"
    do "EXPOSE"
    """
  expect_sequence(script, """
      send "CÁMARA ON" on-fail failed                           # line 1, sets up Ñandú
      send "GUIDER ON" on-fail cleanup_Nandu                    # line 2, sets up áéíóúüñ_ÁÉÍÓÚÜÑ
      send "EXPOSE" on-fail cleanup_aeiouun_AEIOUUN             # line 3
      send "GUIDER OFF" on-fail cleanup_Nandu                   # cleans up áéíóúüñ_ÁÉÍÓÚÜÑ
      send "CÁMARA OFF" on-fail failed                          # cleans up Ñandú
      stop ok
    cleanup_aeiouun_AEIOUUN:
      send "GUIDER OFF"                                         # cleans up áéíóúüñ_ÁÉÍÓÚÜÑ
    cleanup_Nandu:
      send "CÁMARA OFF"                                         # cleans up Ñandú
    failed:
      stop failed

    """)
}

test "a replay spells names as the script does" with scenarios {
  options = `--fail 5 --fail-command "ARC LAMP OFF" --answer "NEEDS REFERENCE=yes"`
  expect_replay(noche, options, """
    1  DOME OPEN        ok      line 1, sets up cúpula
    2  ARC LAMP ON      ok      line 3, sets up lámpara
    3  EXPOSE ARC       ok      line 4
    4  NEEDS REFERENCE  yes     line 5
    5  EXPOSE TARGET    FAILED  line 9
    6  ARC LAMP OFF     FAILED  cleans up lámpara
    7  DOME CLOSE       ok      cleans up cúpula
    stop failed: 2 setups succeeded, 2 cleanups attempted
    check lámpara by hand: its cleanup failed at step 6

    """)
}

test "a loop and a try block can have names that begin like keywords" with scenarios {
  script = """
    while "MORE TARGETS" as doña \{
      try toño \{
        block \{
          setup guía "GUIDER ON" cleanup "GUIDER OFF"
          hand guía to toño
        }
        do "EXPOSE"
      } recover \{
        do "LOG SKIPPED"
        break doña
      }
    }
    do "PARK"
    """
  options = `--fail 3 --answer "MORE TARGETS=yes,yes"`
  stderr = "closeout: --answer: this run used 1 of 2 for \"MORE TARGETS\"\n"
  expect_replay(
    script,
    options,
    """
      1  MORE TARGETS  yes     line 1
      2  GUIDER ON     ok      line 4, sets up guía
      3  EXPOSE        FAILED  line 7, caught by line 2
      4  GUIDER OFF    ok      cleans up guía
      5  LOG SKIPPED   ok      line 9
      6  PARK          ok      line 13
      stop ok: 1 setup succeeded, 1 cleanup attempted, 1 failure caught

      """,
    stderr,
  )
}

test "a refusal spells names as the script does" with scenarios {
  script = """
    setup cúpula "DOME OPEN" cleanup "DOME CLOSE"
    hand lámpara to script
    """
  expect_refusal(script, "2: nothing named lámpara is waiting for its cleanup here")
}

test "a name with any other letter is refused" with scenarios {
  (script, message) = each(
    (
      "do \"SLEW\"\nblock calibração \{\n  do \"EXPOSE ARC\"\n}\n",
      "2: a name can't hold ç (U+00E7)",
    ),
    (`setup λ "ARC LAMP ON" cleanup "ARC LAMP OFF"`, "1: a name can't hold λ (U+03BB)"),
    (
      "do \"SLEW\"\n\nsetup la\u{301}mpara \"ARC LAMP ON\" cleanup \"ARC LAMP OFF\"\n",
      "3: a name can't hold \u{301} (U+0301), an accent that's typed as a separate character",
    ),
  )
  expect_refusal(script, message)
}

test "a name with a hyphen, a sign or something invisible in it is refused for that"
    with scenarios {
  (script, message) = each(
    (
      "do \"SLEW\"\nsetup lámpara-arco \"LAMP ON\" cleanup \"LAMP OFF\"\n",
      "2: a name can't hold - (U+002D)",
    ),
    (
      "do \"SLEW\"\n\nwhile \"MORE TARGETS\" as n°1 \{\n  do \"EXPOSE\"\n}\n",
      "3: a name can't hold ° (U+00B0)",
    ),
    ("setup lám\u{ad}para \"ON\" cleanup \"OFF\"", "1: a name can't hold \u{ad} (U+00AD)"),
    ("setup lámpara\u{a0}\"ON\" cleanup \"OFF\"", "1: a name can't hold \u{a0} (U+00A0)"),
  )
  expect_refusal(script, message)
}

test "a missing word is blamed on the line where its statement breaks off" with scenarios {
  no_recover = """
    try \{
      setup lamp "LAMP ON" cleanup "LAMP OFF"
      do "EXPOSE ARC"
      if "CLOUDS" \{
        fail
      }
    }

    """
  (script, message) = each<(Text, Text)>(
    ("do\n\n\n# Now the target.\ndo \"EXPOSE\"\n", "1: expected a command in double quotes"),
    (no_recover, "7: expected recover, to say what follows a failure"),
  )
  expect_refusal(script, message)
}

test "a setup that's refused is told of the one that's really still waiting" with scenarios {
  script = """
    block calibration \{
      if "QUICK ARC" \{
        setup lamp "LAMP LOW" cleanup "LAMP OFF"
        hand lamp to calibration
      } else \{
        setup lamp "LAMP HIGH" cleanup "LAMP OFF"
        hand lamp to script
      }
      do "EXPOSE ARC"
    }
    setup lamp "LAMP LOW" cleanup "LAMP OFF"
    """
  expect_refusal(script, "11: lamp may still be waiting for its cleanup, from line 6")
}

test "leaving an outer loop by name cleans up both passes" with scenarios {
  script = """
    setup dome "DOME OPEN" cleanup "DOME CLOSE"
    while "MORE TARGETS" as target \{
      setup guider "GUIDER ON" cleanup "GUIDER OFF"
      while "MORE FILTERS" \{
        setup shutter "SHUTTER OPEN" cleanup "SHUTTER CLOSE"
        if "TOO LOW" \{
          continue target
        } else if "DAWN" \{
          break target
        } else \{
          do "EXPOSE"
        }
      }
    }
    do "PARK"
    """
  expect_sequence(script, """
      send "DOME OPEN" on-fail failed                           # line 1, sets up dome
    line_2:
      ask "MORE TARGETS" on-no line_15 on-fail cleanup_dome     # line 2
      send "GUIDER ON" on-fail cleanup_dome                     # line 3, sets up guider
    line_4:
      ask "MORE FILTERS" on-no cleanup_guider on-fail cleanup_guider.2  # line 4
      send "SHUTTER OPEN" on-fail cleanup_guider.2              # line 5, sets up shutter
      ask "TOO LOW" on-no line_8 on-fail cleanup_shutter        # line 6
      send "SHUTTER CLOSE" on-fail cleanup_guider.2             # cleans up shutter
      jump cleanup_guider
    line_8:
      ask "DAWN" on-no line_11 on-fail cleanup_shutter          # line 8
      send "SHUTTER CLOSE" on-fail cleanup_guider.2             # cleans up shutter
      send "GUIDER OFF" on-fail cleanup_dome                    # cleans up guider
      jump line_15
    line_11:
      send "EXPOSE" on-fail cleanup_shutter                     # line 11
      send "SHUTTER CLOSE" on-fail cleanup_guider.2             # cleans up shutter
      jump line_4
    cleanup_guider:
      send "GUIDER OFF" on-fail cleanup_dome                    # cleans up guider
      jump line_2
    line_15:
      send "PARK" on-fail cleanup_dome                          # line 15
      send "DOME CLOSE" on-fail failed                          # cleans up dome
      stop ok
    cleanup_shutter:
      send "SHUTTER CLOSE"                                      # cleans up shutter
    cleanup_guider.2:
      send "GUIDER OFF"                                         # cleans up guider
    cleanup_dome:
      send "DOME CLOSE"                                         # cleans up dome
    failed:
      stop failed

    """)
}

test "a retry shares its cleanup with the loop that its try block starts with" with scenarios {
  script = """
    try \{
      while "MORE FLATS" \{
        setup lamp "LAMP ON" cleanup "LAMP OFF"
      }
    } recover \{
      setup lamp "LAMP ON" cleanup "LAMP OFF"
      retry if "AGAIN"
      return
    }
    do "PARK"
    """
  expect_sequence(script, """
    line_2:
      ask "MORE FLATS" on-no line_10 on-fail line_6             # line 2
      send "LAMP ON" on-fail line_6                             # line 3, sets up lamp
      jump cleanup_lamp
    line_6:
      send "LAMP ON" on-fail failed                             # line 6, sets up lamp
      ask "AGAIN" on-no cleanup_lamp.2 on-fail cleanup_lamp.3   # line 7
    cleanup_lamp:
      send "LAMP OFF" on-fail failed                            # cleans up lamp
      jump line_2
    cleanup_lamp.2:
      send "LAMP OFF" on-fail failed                            # cleans up lamp
      jump done
    line_10:
      send "PARK" on-fail failed                                # line 10
    done:
      stop ok
    cleanup_lamp.3:
      send "LAMP OFF"                                           # cleans up lamp
    failed:
      stop failed

    """)
}

test "names that differ only in their marks get numbered flags" with scenarios {
  script = """
    if "NEON" \{
      setup lámpara "NEON ON" cleanup "NEON OFF"
      hand lámpara to script
    }
    if "ARGON" \{
      setup lampara "ARGON ON" cleanup "ARGON OFF"
      hand lampara to script
    }
    do "EXPOSE ARC"
    """
  expect_sequence(script, """
      clear lampara.owed
      clear lampara.2.owed
      ask "NEON" on-no line_5 on-fail failed                    # line 1
      send "NEON ON" on-fail failed                             # line 2, sets up lámpara
      set lampara.owed
    line_5:
      ask "ARGON" on-no line_9 on-fail check_lampara.3          # line 5
      send "ARGON ON" on-fail check_lampara.3                   # line 6, sets up lampara
      set lampara.2.owed
    line_9:
      send "EXPOSE ARC" on-fail check_lampara.2                 # line 9
      jump check_lampara unless lampara.2.owed
      send "ARGON OFF" on-fail check_lampara.3                  # cleans up lampara
    check_lampara:
      jump done unless lampara.owed
      send "NEON OFF" on-fail failed                            # cleans up lámpara
    done:
      stop ok
    check_lampara.2:
      jump check_lampara.3 unless lampara.2.owed
      send "ARGON OFF"                                          # cleans up lampara
    check_lampara.3:
      jump failed unless lampara.owed
      send "NEON OFF"                                           # cleans up lámpara
    failed:
      stop failed

    """)
}

test "a byte-order mark, carriage returns and escapes are read as they're meant" with scenarios {
  script = "\u{feff}"
    + `setup dome "DOME OPEN" cleanup "DOME CLOSE"  # All night.`
    + "\r"
    + `do "LOG \"M42\" C:\\NIGHT #1"`
    + "\r\n"
  expect_sequence(script, """
      send "DOME OPEN" on-fail failed                           # line 1, sets up dome
      send "LOG \\"M42\\" C:\\\\NIGHT #1" on-fail cleanup_dome      # line 2
      send "DOME CLOSE" on-fail failed                          # cleans up dome
      stop ok
    cleanup_dome:
      send "DOME CLOSE"                                         # cleans up dome
    failed:
      stop failed

    """)
}

test "a retry doesn't turn on again what was handed into its try block" with scenarios {
  script = """
    setup lamp "LAMP ON" cleanup "LAMP OFF"
    try arc \{
      hand lamp to arc
      do "EXPOSE ARC"
    } recover \{
      retry if "AGAIN"
    }
    do "PARK"
    """
  expect_replay(
    script,
    "--answer AGAIN=yes --fail 2",
    """
      1  LAMP ON     ok      line 1, sets up lamp
      2  EXPOSE ARC  FAILED  line 4, caught by line 2
      3  LAMP OFF    ok      cleans up lamp
      4  AGAIN       yes     line 6
      5  EXPOSE ARC  ok      line 4
      6  PARK        ok      line 8
      stop ok: 1 setup succeeded, 1 cleanup attempted, 1 failure caught

      """,
  )
}

test "two names for one lamp are two duties" with scenarios {
  script = """
    setup lamp "LAMP ON" cleanup "LAMP OFF"
    block \{
      setup arc "LAMP ON" cleanup "LAMP OFF"
      do "EXPOSE ARC"
    }
    do "EXPOSE FLAT"
    """
  expect_replay(
    script,
    "",
    """
      1  LAMP ON      ok  line 1, sets up lamp
      2  LAMP ON      ok  line 3, sets up arc
      3  EXPOSE ARC   ok  line 4
      4  LAMP OFF     ok  cleans up arc
      5  EXPOSE FLAT  ok  line 6
      6  LAMP OFF     ok  cleans up lamp
      stop ok: 2 setups succeeded, 2 cleanups attempted

      """,
  )
}

test "a conflict of order is refused at the setup that can still be waiting" with scenarios {
  script = """
    block calibration \{
      if "QUICK ARC" \{
        setup lamp "LAMP ON" cleanup "LAMP OFF"
        hand lamp to calibration
      } else \{
        setup lamp "LAMP ON" cleanup "LAMP OFF"
        hand lamp to script
      }
    }
    setup shutter "SHUTTER OPEN" cleanup "SHUTTER CLOSE"
    if "FLICKERS" \{
      block now \{
        hand lamp to now
      }
      setup lamp "LAMP ON" cleanup "LAMP OFF"
      hand lamp to script
    }
    """
  expect_refusal(script, "6: paths that meet have set these up in different orders: lamp, shutter")
}

test "a misspelled question is refused before anything is replayed" with scenarios {
  script = """
    setup dome "DOME OPEN" cleanup "DOME CLOSE"
    if "CLOUDS" \{
      return
    }
    do "EXPOSE"
    """
  stderr = "closeout: --answer: the script never asks \"CLUODS\"\n"
  expect_replay(script, "--answer CLUODS=yes", "", stderr, exit_code: 2)
}
