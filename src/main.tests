// These tests run the real main on a simulated machine.
import server/scenarios { CommandResult, run_command, write_file }

const night: Str = embed "../examples/night.obs"

fn with_tool(scene: fn()) {
  scenarios.run(main, autostart: false, files: [("night.obs", night)], scene)
}

test "a mistake is reported with its file and line" with scenarios {
  with_tool(() => {
    write_file("bad.obs", "do \"SLEW\"\nbreak\n")
    expect run_command("compile bad.obs")
      == CommandResult { exit_code: 1, stderr: "bad.obs:2: there's no loop around this line\n" }
    ending = each("\n", "\r\n", "\r")
    expect run_command("compile -", input: concat([ending, "# c", [0xfa], "pula", ending]))
      == CommandResult { exit_code: 1, stderr: "-:2: this line isn't UTF-8\n" }
  })
}

test "lines that end with a carriage return aren't lost in a comment" with scenarios {
  with_tool(() => {
    script = "do \"EXPOSE\"  # The last one.\rdo \"PARK\"\r"
    expect run_command("replay -", input: script).stdout == """
      1  EXPOSE  ok  line 1
      2  PARK    ok  line 2
      stop ok: 0 setups succeeded, 0 cleanups attempted

      """
  })
}

test "a script that can't be read exits with 2" with scenarios {
  with_tool(() => {
    expect run_command("compile x")
      == CommandResult { exit_code: 2, stderr: "closeout: \"x\": no such file or folder\n" }
  })
}

test "compile prints the sequence" with scenarios {
  with_tool(() => {
    expect run_command("compile -", input: `do "PARK"`).stdout == """
        send "PARK" on-fail failed                                # line 1
        stop ok
      failed:
        stop failed

      """
  })
}

test "replay fails the chosen steps and commands" with scenarios {
  with_tool(() => {
    answers = `--answer "MORE TARGETS=yes" --answer "NEEDS REFERENCE=yes"`
    expect run_command(`replay night.obs --fail 7 --fail-command "ARC LAMP OFF" ` + answers)
      == CommandResult {
        stdout: """
          1  SHUTTER OPEN     ok      line 2, sets up shutter
          2  MORE TARGETS     yes     line 4
          3  ARC LAMP ON      ok      line 6, sets up lamp
          4  EXPOSE ARC       ok      line 7
          5  CLOUDS           no      line 8
          6  NEEDS REFERENCE  yes     line 9
          7  EXPOSE TARGET    FAILED  line 11
          8  ARC LAMP OFF     FAILED  cleans up lamp
          9  SHUTTER CLOSE    ok      cleans up shutter
          stop failed: 2 setups succeeded, 2 cleanups attempted
          check lamp by hand: its cleanup failed at step 8

          """,
      }

    expect run_command("replay -")
      == CommandResult { stdout: "stop ok: 0 setups succeeded, 0 cleanups attempted\n" }
  })
}

test "answers are used in order, and a question may have = in it" with scenarios {
  with_tool(() => {
    result = run_command("replay - --answer N=1=yes,yes --answer N=1=yes", input: `while "N=1" {}`)
    expect result.stdout.count("yes") == 3 and result.stdout.contains("4  N=1  no")
  })
}

test "an option that has no effect is an error" with scenarios {
  with_tool(() => {
    (options, message) = each(
      ("--fail 5", "--fail: this run has no step 5"),
      ("--fail-command PRAK", `--fail-command: this run never sends "PRAK"`),
      ("--answer CLUODS=yes", `--answer: the script never asks "CLUODS"`),
      ("--answer CLOUDS", `--answer takes a question and its answers, as in "CLOUDS=no,yes"`),
      ("--answer CLOUDS=si", `--answer takes a question and its answers, as in "CLOUDS=no,yes"`),
    )
    result = run_command("replay night.obs {options}")
    expect result.exit_code == 2 and result.stderr == "closeout: {message}\n"
    expect run_command("replay night.obs --fail 4").exit_code == 0
    expect run_command("replay night.obs --fail 0").exit_code == 2
  })
}
