// Helpers that run the real main on a simulated machine, and the tests of reading a script's file.
// src/end_to_end has the other tests that use them, by topic.
import server/scenarios { CommandResult, run_command, write_file }

pub const night: Str = embed "../examples/night.obs"
pub const recovering: Str = embed "../examples/recovering.obs"

pub fn with_tool(scene: fn()) {
  scenarios.run(main, autostart: false, files: [("night.obs", night)], scene)
}

fn expect_run(command: Str, script: Str, expected: CommandResult) {
  with_tool(() => { expect run_command(command, input: script) == expected })
}

pub fn expect_sequence(script: Str, stdout: Str) {
  expect_run("compile -", script, CommandResult { stdout })
}

pub fn expect_refusal(script: Str, message: Str) {
  expect_run("compile -", script, CommandResult { exit_code: 1, stderr: "-:{message}\n" })
}

pub fn expect_replay(script: Str, options: Str, stdout: Str, stderr: Str = "", exit_code: u8 = 0) {
  expect_run("replay - {options}", script, CommandResult { exit_code, stdout, stderr })
}

test "a mistake is reported with its file and line" with scenarios {
  with_tool(() => {
    write_file("bad.obs", "do \"SLEW\"\nbreak\n")
    expect run_command("compile bad.obs")
      == CommandResult { exit_code: 1, stderr: "bad.obs:2: there's no loop around this line\n" }
    ending = each("\n", "\r\n", "\r")
    expect run_command("compile -", input: concat([ending, "# c", [0xfa], "pula", ending]))
      == CommandResult { exit_code: 1, stderr: "-:2: this line isn't UTF-8\n" }
  })
}

test "a script that can't be read exits with 2" with scenarios {
  with_tool(() => {
    expect run_command("compile x")
      == CommandResult { exit_code: 2, stderr: "closeout: \"x\": no such file or folder\n" }
  })
}
