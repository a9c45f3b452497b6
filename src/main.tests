// These tests run the real main on a simulated machine.
import server/scenarios { CommandResult, run_command, write_file }

fn with_tool(scene: fn()) { scenarios.run(main, autostart: false, scene) }

test "a mistake is reported with its file and line" with scenarios {
  with_tool(() => {
    write_file("bad.obs", "do \"SLEW\"\nbreak\n")
    expect run_command("compile bad.obs")
      == CommandResult { exit_code: 1, stderr: "bad.obs:2: there's no loop around this line\n" }
    expect run_command("compile -", input: concat(["\n# c", [0xfa], "pula\n"]))
      == CommandResult { exit_code: 1, stderr: "-:2: this line isn't UTF-8\n" }
  })
}

test "a script that can't be read exits with 2" with scenarios {
  with_tool(() => {
    expect run_command("compile x")
      == CommandResult { exit_code: 2, stderr: "closeout: \"x\": no such file or folder\n" }
  })
}
