// Turns nested statements into a graph of steps, in which each way out of a block is a `leave`.
// A failure that no `try` catches leaves every block, so those edges aren't in the graph.
import ./script { Branch, Command, Duty, DutyId, Level, Outcome, Script, Statement, Try }

// A position in `Flow.steps`.
pub type StepId = Int

// If a `try` catches a command's failure, `caught` is the `leave` that goes to its recover block.
pub type Step =
  | run(Command, next: StepId, caught: StepId?)
  | set_up(duty: DutyId, holder: Level, Command, next: StepId, caught: StepId?)
  | hand(name: Text, to: Level, line: Int, next: StepId)
  | ask(Command, yes: StepId, no: StepId, caught: StepId?)
  | leave(Level, next: StepId)  // Leaves the block at this level, and those inside it.
  // This sends nothing, and is only there for a `retry` to go back to. Lowering keeps one jump for
  // each step that's gone back to, and the block's first step may be a loop that has its own.
  | begin_try(next: StepId)
  | go_around(start: StepId)  // Goes back to a loop's question, or to a `begin_try`.
  | stop(Outcome)

// The graph is built from the end of the script to its start. So a step comes after those that it
// leads to, except for a `go_around`.
pub data Flow { duties: List<Duty>, steps: List<Step>, start: StepId }

// Where `break` and `continue` go, once they have left a loop's body.
data LoopExits { after: StepId, around: StepId }

type Builder {
  steps: List<Step> = [],
  loops: Map<Level, LoopExits> = Map(),
  // Where `retry` goes, once it has left the recover block at each level.
  retries: Map<Level, StepId> = Map(),
  // The exits of the innermost try block that no failure has taken yet, or none outside any.
  catches: List<StepId>? = none,
}

pub fn build(script: Script) -> Flow {
  var builder = Builder {}
  end = builder.add(:stop(:ok))
  start = builder.block(script.body, 0, end)
  Flow { duties: script.duties, steps: builder.steps, start }
}

fn Builder.add(edit self, take step: Step) -> StepId {
  @steps.push(step)
  @steps.size - 1
}

// Returns the first step of a block that goes on to `after`.
fn Builder.block(edit self, body: [Statement], level: Level, after: StepId) -> StepId {
  var next = @add(:leave(level, after))
  for _, statement in reverse body { next = @statement(statement, level, next) }
  next
}

fn Builder.statement(edit self, statement: Statement, level: Level, next: StepId) -> StepId {
  match statement {
    :run(command) => @add(:run(command, next, @catch_failure()))
    :set_up(duty, command) => @add(:set_up(duty, level, command, next, @catch_failure()))
    :hand(name, to, line) => @add(:hand(name, to, line, next))
    :block(body) => @block(body, level + 1, next)
    :choose(branches, otherwise) => {
      var no = @block(otherwise, level + 1, next)
      for _, branch in reverse branches {
        yes = @block(branch.body, level + 1, next)
        no = @add(:ask(branch.question, yes, no, @catch_failure()))
      }

      no
    }
    :repeat(branch) => @while_loop(branch, level + 1, next)
    :attempt(attempt) => @attempt(attempt, level + 1, next)
    :retry(question, recover_level) => {
      again = @add(:leave(recover_level, @retries[recover_level]))
      @add(:ask(question, again, next, @catch_failure()))
    }
    :break_loop(body_level) => @add(:leave(body_level, @loops[body_level].after))
    :continue_loop(body_level) => @add(:leave(body_level, @loops[body_level].around))
    :finish(outcome) => {
      if outcome == :failed and @catch_failure() is some(caught) { return caught }
      end = @add(:stop(outcome))
      @add(:leave(0, end))
    }
  }
}

fn Builder.while_loop(edit self, branch: Branch, body_level: Level, after: StepId) -> StepId {
  around = @add(:go_around(after))  // This is corrected once the question has its step.
  @loops[body_level] = LoopExits { after, around }
  pass = @block(branch.body, body_level, around)
  question = @add(:ask(branch.question, pass, after, @catch_failure()))
  @steps[around] = :go_around(question)
  question
}

fn Builder.attempt(edit self, attempt: Try, level: Level, after: StepId) -> StepId {
  around = @add(:go_around(after))  // This is corrected once the try block has its start.
  @retries[level] = around
  recover = @block(attempt.recover, level, after)

  // Each failure has its own exit, since each may owe something different. Adding them all here
  // puts their cleanups just before the recover block, and not among the try block's commands.
  var exits = List<StepId>()
  for _ in 0..attempt.failures { exits.push(@add(:leave(level, recover))) }

  outer = replace(edit @catches, exits.reversed())
  first = @block(attempt.body, level, after)
  @catches = outer

  start = @add(:begin_try(first))
  @steps[around] = :go_around(start)
  start
}

// Returns the exit that one failure takes, or none if no `try` catches it.
fn Builder.catch_failure(edit self) -> StepId? {
  edit exits = @catches else return none
  exits.pop() else panic("the parser counts each failure that a try catches")
}
