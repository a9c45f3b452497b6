// What a script and a printed sequence mean, worked out the plain way. None of this calls the code
// that it's compared with.
import ./samples { Body, Exit, Piece }

// An instrument that notes each command and its reply.
pub data Bench {
  answers: Map<Text, List<Bool>>,
  failing_steps: List<Int> = [],
  failing_commands: List<Text> = [],
  log: List<Text> = [],
}

type Reply = ok | yes | no | failed

fn Bench.send(edit self, command: Str, is_question: Bool = false) -> Reply {
  reply: Reply = if @failing_steps.has(@log.size + 1) or @failing_commands.has(command) {
    :failed
  } else if not is_question {
    :ok
  } else if edit @answers.get(command) is some(left) and not left.is_empty() and left.remove(0) {
    :yes
  } else {
    :no
  }

  @log.push("{command}: {reply.name}")
  reply
}

pub data Promise { setup_id: Int, name: Text, cleanup: Text, holder: Int }

// Runs a script with a stack of promises, as a language with `defer` would.
type Interpreter {
  bench: Bench,
  promises: List<Promise> = [],
  tries: List<OpenTry> = [],
  catchers: Map<Int, Int> = Map(),
}

data OpenTry { id: Int, level: Int }

pub fn interpret(script: Body, take bench: Bench) -> List<Text> {
  var interpreter = Interpreter { bench }
  exit = interpreter.body(script, 0)
  interpreter.bench.log + [if exit == :abort { "stop failed" } else { "stop ok" }]
}

// Returns each failed step that a try catches, with that try's id.
pub fn catchers(script: Body, take bench: Bench) -> Map<Int, Int> {
  var interpreter = Interpreter { bench }
  _ = interpreter.body(script, 0)
  interpreter.catchers
}

// Returns the answers that are still on the bench when the script has stopped.
pub fn answers_left(script: Body, take bench: Bench) -> Map<Text, List<Bool>> {
  var interpreter = Interpreter { bench }
  _ = interpreter.body(script, 0)
  interpreter.bench.answers
}

// Returns none if control goes on to the next piece. An exit has done its cleanups when it returns.
fn Interpreter.body(edit self, body: Body, level: Int) -> Exit? {
  for piece in body.pieces {
    if @piece(piece, level) is some(exit) { return exit }
  }

  if @clean_up_from(level) { none } else { @take_exit(:abort) }
}

fn Interpreter.piece(edit self, piece: Piece, level: Int) -> Exit? {
  match piece {
    :work(_, command) => if @bench.send(command) == :failed { return @fail_step() }
    :setup(id, name, command, cleanup) => {
      if @bench.send(command) == :failed { return @fail_step() }
      @promises.push(Promise { setup_id: id, name, cleanup, holder: level })
    }
    :hand(_, name, to) => for edit promise in @promises {
      if promise.name == name { promise.holder = to }
    }
    :block(body) => return @body(body, level + 1)
    :choice(branches, otherwise) => {
      for branch in branches {
        reply = @bench.send(branch.question, is_question: true)
        if reply == :failed { return @fail_step() }
        if reply == :yes { return @body(branch.body, level + 1) }
      }

      if otherwise is some(body) { return @body(body, level + 1) }
    }
    :repeat(branch) => loop {
      reply = @bench.send(branch.question, is_question: true)
      if reply == :failed { return @fail_step() }
      if reply == :no { break }
      exit = @body(branch.body, level + 1) else continue
      if exit == :break_from(level + 1) { break }
      if exit != :continue_in(level + 1) { return exit }
    }
    :attempt(id, body, recover) => loop {
      @tries.push(OpenTry { id, level: level + 1 })
      exit = @body(body, level + 1)
      _ = @tries.pop()
      if exit != :recover_from(level + 1) { return exit }
      later_exit = @body(recover, level + 1)
      if later_exit != :retry_from(level + 1) { return later_exit }
    }
    :retry(_, question, _, recover_level) => {
      reply = @bench.send(question, is_question: true)
      if reply == :failed { return @fail_step() }
      if reply == :yes { return @take_exit(:retry_from(recover_level)) }
    }
    :exit(_, :abort, _) => return @raise()
    :exit(_, exit, _) => return @take_exit(exit)
  }

  none
}

fn Interpreter.fail_step(edit self) -> Exit {
  if @tries.last() is some(innermost) { @catchers[@bench.log.size] = innermost.id }
  @raise()
}

fn Interpreter.raise(edit self) -> Exit {
  @take_exit(if @tries.last() is some(innermost) { :recover_from(innermost.level) } else { :abort })
}

fn Interpreter.take_exit(edit self, exit: Exit) -> Exit {
  if @clean_up_from(level_left_by(exit)) { exit } else { @take_exit(:abort) }
}

pub fn level_left_by(exit: Exit) -> Int {
  match exit {
    :break_from(level) | :continue_in(level) | :recover_from(level) | :retry_from(level) => level
    :succeed | :abort => 0
  }
}

// Returns false as soon as a cleanup fails.
fn Interpreter.clean_up_from(edit self, level: Int) -> Bool {
  while @promises.find_last_where(promise => promise.holder >= level) is some(index) {
    promise = @promises.remove(index)
    if @bench.send(promise.cleanup) == :failed { return false }
  }

  true
}

// Runs a sequence from its text alone, as README.md describes it. Reading a flag that hasn't been
// written is a panic.
pub fn run_listing(listing: Str, take bench: Bench) -> List<Text> {
  lines = listing.lines().map(words_of)
  var flags = Map<Text, Bool>(), at = 0
  loop {
    words = lines[at]
    at += 1

    var label: Str? = none
    match words {
      ["send", command] => _ = bench.send(command)
      ["send", command, "on-fail", to] => if bench.send(command) == :failed { label = to }
      ["ask", question, "on-no", on_no, "on-fail", on_failure] => {
        reply = bench.send(question, is_question: true)
        if reply == :no { label = on_no } else if reply == :failed { label = on_failure }
      }
      ["stop", outcome] => return bench.log + ["stop {outcome}"]
      ["set", flag] => flags[flag] = true
      ["clear", flag] => flags[flag] = false
      ["jump", to] => label = to
      ["jump", to, "unless", flag] => if not flags[flag] { label = to }
      [word] if word.ends_with(":") => {}
      else => panic("unknown instruction")
    }

    if label is some(name) { at = lines.find(["{name}:"]) else panic("unknown label") }
  }
}

// Splits a line at the spaces outside quotes, and leaves out its comment.
pub fn words_of(line: Str) -> List<Text> {
  var words: List<Text> = [""], is_quoted = false, is_escaped = false
  for c in line.chars {
    match c {
      _ if replace(edit is_escaped, false) => words[words.size - 1].push_char(c)
      '\\' if is_quoted => is_escaped = true
      '"' => is_quoted = not is_quoted
      '#' if not is_quoted => break
      ' ' if not is_quoted => words.push("")
      else => words[words.size - 1].push_char(c)
    }
  }

  words.filter(word => not word.is_empty())
}
