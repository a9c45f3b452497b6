// The examples in README.md run as they're shown.
import server/scenarios { CommandResult, run_command, write_file }
import ../main { night, recovering, with_tool }

const readme: Str = embed "../../README.md"

// Returns each indented paragraph, without its indentation.
fn displays() -> List<Text> {
  readme.split_text("\n\n")
    .filter(paragraph => paragraph.starts_with("    "))
    .map(paragraph => paragraph.lines().map(line => "{line.trim_prefix("    ")}\n").join(""))
}

test "README.md shows the example scripts as they are" {
  script = each(night, recovering)
  expect displays().join("\n").contains(script)
}

test "each command in README.md prints what's shown below it" with scenarios {
  sessions =
    displays().filter_map(display => display.strip_prefix("$ out/closeout ").map(rest => "{rest}"))
  expect sessions.size == 3
  with_tool(() => {
    write_file("examples/night.obs", night)
    write_file("examples/recovering.obs", recovering)
    for session in sessions {
      (command, some(stdout)) = session.cut('\n') else panic("each line has its end")
      expect run_command(command) == CommandResult { stdout }
    }
  })
}
