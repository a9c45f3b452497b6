// Prints a replay: a row for each command that was sent, and then how it ended.
import unicode
import ./listing
import ./replay { Run }
import ./script { Duty }

pub fn print(run: Run, duties: [Duty]) -> Text {
  var rows = List<List<Text>>(), caught = 0
  for index, event in run.events {
    reply = if event.reply == :failed { "FAILED" } else { event.reply.name }
    var purpose = listing.purpose(event.instruction, duties) else panic("each event is a command")
    if event.reply == :failed and event.instruction.caught_by() is some(line) {
      purpose.add(", caught by line {line}")
      caught += 1
    }

    rows.push(["{index + 1}", event.command, reply, purpose])
  }

  setups = run.events.count(event => event.instruction is :set_up(_, _, _) and event.reply == :ok)
  cleanups = run.events.count(event => event.instruction is :clean_up(_, _))
  var text = unicode.format_table(rows, [:right])
  text.add("stop {run.outcome.name}: {setups.with_noun("setup", "setups")} succeeded, ")
  text.add("{cleanups.with_noun("cleanup", "cleanups")} attempted")
  if caught > 0 {
    text.add(", {caught.with_noun("failure", "failures")} caught")
  }

  text.add("\n")

  for index, event in run.events {
    if event.instruction is :clean_up(duty, _) and event.reply == :failed {
      text.add("check {duties[duty].name} by hand: its cleanup failed at step {index + 1}\n")
    }
  }

  text
}
