// closeout: the command line, and all of the program's input and output.
import cli
import io
import system
import ./flow
import ./ownership
import ./parser
import ./script { Mistake }

// Checks a telescope script.
data Options { script: cli.FileOrDash }

Options is cli.Cli { script as "SCRIPT" }

fn read_script(file: cli.FileOrDash) -> Text {
  bytes = io.reader_or_stdin(file.path()).read_all()
  bytes.utf8() else {
    lines = bytes.split('\n').list()
    index = lines.find_where(line => line.utf8() is none) else panic("some line isn't UTF-8")
    fail Mistake { line: index + 1, message: "this line isn't UTF-8" }
  }
}

fn report(exit_code: u8, message: Str) -> u8 { io.report(exit_code, system.unquoted_line(message)) }

fn main() -> u8 {
  options = cli.read<Options>("closeout") catch e { return cli.report(e) }
  _ = ownership.analyze(flow.build(parser.parse(read_script(options.script)))) catch e {
    return match e {
      Mistake(mistake) => report(1, "{options.script.text()}:{mistake.line}: {mistake.message}")
      io.Error(reason) => report(2, "closeout: {reason}")
    }
  }

  0
}
