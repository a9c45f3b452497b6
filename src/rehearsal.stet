// The replay command's options. A misspelled one is an error, so that nobody takes a run in which
// nothing failed for one that survived a failure.
import cli
import ./listing { quoted }
import ./replay { Plan, Run }
import ./sequence { Sequence }

pub type StepNumber = Int where it >= 1, "has to be 1 or more"

pub data Rehearsal {
  steps: List<StepNumber>,  // fail the command that's sent at this step, counting from 1
  commands: List<Text>,     // fail this command whenever it's sent
  answers: List<Text>,      // as in "CLOUDS=no,yes". Any other answer is no
}

pub Rehearsal is cli.Cli {
  steps as "--fail STEP", commands as "--fail-command COMMAND", answers as "--answer ANSWERS"
}

pub data BadOption { message: Text }

pub fn Rehearsal.plan(self, sequence: Sequence) -> Plan {
  var answers = Map<Text, List<Bool>>()
  for option in @answers {
    (question, some(words)) = option.cut_last('=') else fail bad_answer()
    if not sequence.instructions.any(each => each is :ask(asked, _, _) and asked.text == question) {
      fail BadOption { message: "--answer: the script never asks {quoted(question)}" }
    }

    for word in words.split(',') {
      if word is not "yes" | "no" { fail bad_answer() }
      answers.get_or_insert(question, []).push(word == "yes")
    }
  }

  Plan { failing_steps: Set.of(@steps), failing_commands: Set.of(@commands), answers }
}

fn bad_answer() -> BadOption {
  BadOption { message: `--answer takes a question and its answers, as in "CLOUDS=no,yes"` }
}

// Returns a message for each question that has answers left over, in the plan's order.
pub fn unused_answers(plan: Plan, run: Run) -> List<Text> {
  var times_answered = Map<Text, Int>()
  for event in run.events {
    if event.reply is :yes | :no { times_answered.increment(event.command) }
  }

  plan.answers.filter_map((question, answers) => {
    used = times_answered.get(question) else 0
    if used >= answers.size { return none }
    "--answer: this run used {used} of {answers.size} for {quoted(question)}"
  })
}

pub fn Rehearsal.check_failures_happened(self, run: Run) {
  if @steps.first_where(step => step > run.events.size) is some(step) {
    fail BadOption { message: "--fail: this run has no step {step}" }
  }

  for command in @commands {
    if not run.events.any(event => event.command == command) {
      fail BadOption { message: "--fail-command: this run never sends {quoted(command)}" }
    }
  }
}
