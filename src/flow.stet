// Turns nested statements into a graph of steps, in which each way out of a block is a `leave`.
// A failed command always leaves every block, so those edges aren't in the graph.
import ./script { Branch, Command, Duty, DutyId, Level, Outcome, Script, Statement }

// A position in `Flow.steps`.
pub type StepId = Int

pub type Step =
  | run(Command, next: StepId)
  | set_up(duty: DutyId, holder: Level, Command, next: StepId)
  | hand(name: Text, to: Level, line: Int, next: StepId)
  | ask(Command, yes: StepId, no: StepId)
  | leave(Level, next: StepId)  // Leaves the block at this level, and those inside it.
  | go_around(question: StepId)
  | stop(Outcome)

// The graph is built from the end of the script to its start. So a step comes after those that it
// leads to, except for a loop's `go_around`.
pub data Flow { duties: List<Duty>, steps: List<Step>, start: StepId }

// Where `break` and `continue` go, once they have left a loop's body.
data LoopExits { after: StepId, around: StepId }

type Builder { steps: List<Step> = [], loops: Map<Level, LoopExits> = Map() }

pub fn build(script: Script) -> Flow {
  var builder = Builder {}
  end = builder.add(:stop(:ok))
  start = builder.block(script.body, 0, end)
  Flow { duties: script.duties, steps: builder.steps, start }
}

fn Builder.add(edit self, take step: Step) -> StepId {
  @steps.push(step)
  @steps.size - 1
}

// Returns the first step of a block that goes on to `after`.
fn Builder.block(edit self, body: [Statement], level: Level, after: StepId) -> StepId {
  var next = @add(:leave(level, after))
  for _, statement in reverse body { next = @statement(statement, level, next) }
  next
}

fn Builder.statement(edit self, statement: Statement, level: Level, next: StepId) -> StepId {
  match statement {
    :run(command) => @add(:run(command, next))
    :set_up(duty, command) => @add(:set_up(duty, level, command, next))
    :hand(name, to, line) => @add(:hand(name, to, line, next))
    :block(body) => @block(body, level + 1, next)
    :choose(branches, otherwise) => {
      var no = @block(otherwise, level + 1, next)
      for _, branch in reverse branches {
        yes = @block(branch.body, level + 1, next)
        no = @add(:ask(branch.question, yes, no))
      }

      no
    }
    :repeat(branch) => @while_loop(branch, level + 1, next)
    :break_loop(body_level) => @add(:leave(body_level, @loops[body_level].after))
    :continue_loop(body_level) => @add(:leave(body_level, @loops[body_level].around))
    :finish(outcome) => {
      end = @add(:stop(outcome))
      @add(:leave(0, end))
    }
  }
}

fn Builder.while_loop(edit self, branch: Branch, body_level: Level, after: StepId) -> StepId {
  around = @add(:go_around(after))  // This is corrected once the question has its step.
  @loops[body_level] = LoopExits { after, around }
  pass = @block(branch.body, body_level, around)
  question = @add(:ask(branch.question, pass, after))
  @steps[around] = :go_around(question)
  question
}
