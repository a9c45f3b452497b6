// closeout: the command line, and all of the program's input and output.
import cli
import io
import system
import ./compiler
import ./listing
import ./parser
import ./rehearsal { Rehearsal, unused_answers }
import ./replay
import ./script { Mistake }
import ./transcript
import ./verifier { Verified }

// Compiles a telescope script's scoped cleanup into plain commands, flags and jumps.
type Action =
  | compile(script: cli.FileOrDash)            // print the flat sequence
  | replay(script: cli.FileOrDash, Rehearsal)  // run the sequence, and print each command it sends

Action is cli.Cli

// Why a run ends early, with the message for the user.
type Failure = bad_script(Text) | bad_request(Text) | output_lost(Text)

fn read_script(file: cli.FileOrDash) -> Text {
  bytes = io.reader_or_stdin(file.path()).read_all() catch e { fail Failure.bad_request("{e}") }
  bytes.utf8() else {
    text = parser.with_line_feeds(bytes)
    lines = text.split('\n').list()
    index = lines.find_where(line => line.utf8() is none) else panic("some line isn't UTF-8")
    fail bad_script(file, Mistake { line: index + 1, message: "this line isn't UTF-8" })
  }
}

fn bad_script(file: cli.FileOrDash, mistake: Mistake) -> Failure {
  :bad_script("{file.text()}:{mistake.line}: {mistake.message}")
}

fn compile_file(file: cli.FileOrDash) -> Verified {
  text = read_script(file)
  compiler.compile(text) catch mistake { fail bad_script(file, mistake) }
}

fn print(text: Str) {
  io.with_stdout(add => add(text)) catch e { fail Failure.output_lost("{e}") }
}

fn rehearse(verified: Verified, rehearsal: Rehearsal) {
  plan = rehearsal.plan(verified.sequence) catch e { fail Failure.bad_request(e.message) }
  result = replay.replay(verified, plan)
  print(transcript.print(result, verified.sequence.duties))

  // These don't change the exit code, since a chosen failure may rightly end a run early.
  for message in unused_answers(plan, result) { io.print_error("closeout: {message}") }
  rehearsal.check_failures_happened(result) catch e { fail Failure.bad_request(e.message) }
}

fn run(action: Action) {
  match action {
    :compile(file) => print(listing.print(compile_file(file).sequence))
    :replay(file, rehearsal) => rehearse(compile_file(file), rehearsal)
  }
}

fn report(exit_code: u8, message: Str) -> u8 { io.report(exit_code, system.unquoted_line(message)) }

fn main() -> u8 {
  action = cli.read<Action>("closeout") catch e { return cli.report(e) }
  run(action) catch failure {
    return match failure {
      :bad_script(message) => report(1, message)
      :bad_request(message) => report(2, "closeout: {message}")
      :output_lost(message) => report(3, "closeout: the output is incomplete: {message}")
    }
  }

  0
}
