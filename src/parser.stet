// Reads a script's text. README.md has the syntax.
import scan
import ./names { Follower, cant_hold, is_name, is_name_char, is_stray }
import ./script { Branch, Command, Duty, DutyId, Level, Mistake, Script, Statement, Try }

// Blocks are read and lowered by recursion, so this keeps a script from overflowing the stack.
const max_level = 1000

// Some editors and terminals start a new line at these, and others don't.
const doubtful_breaks: List<Text> = ["\u{b}", "\u{c}", "\u{85}", "\u{2028}", "\u{2029}"]

data OpenBlock { name: Text?, is_loop: Bool = false, is_recover: Bool = false }

data OpenTry { line: Int, failures: Int = 0 }

type Parser {
  // Within a statement, this stays just after the last part that was read, so that a part that's
  // missing is blamed on that line. So look for the next part on a copy.
  input: scan.Scanner,
  lines: scan.LineIndex,
  duty_ids: Map<Duty, DutyId> = Map(),
  // The blocks around the current position, by level.
  blocks: List<OpenBlock> = [OpenBlock { name: "script" }],
  // The try blocks among those, outermost first.
  tries: List<OpenTry> = [],
}

// Ends each line with LF, which is the only ending that the scanner knows.
pub fn with_line_feeds(text: [u8]) -> List<u8> { text.replace("\r\n", "\n").replace("\r", "\n") }

// A statement after such a break could look like code, and yet be part of the comment.
fn check_comments(source: Str) {
  for index, line in source.lines() {
    if line.cut('#').1 is some(comment) and doubtful_breaks.any(each => comment.contains(each)) {
      message = "this comment has a line break that isn't LF, CR LF or CR"
      fail Mistake { line: index + 1, message }
    }
  }
}

pub fn parse(text: Str) -> Script {
  source =
    with_line_feeds(text.trim_prefix("\u{feff}")).into_text() else panic("only ASCII was replaced")
  check_comments(source)

  var parser = Parser {
    input: scan.new(source, scan.Comments { line: "#" }),
    lines: scan.LineIndex.new(source),
  }

  body = parser.statements()
  if not parser.input.is_at_end() { fail parser.mistake("this } has no block to close") }
  Script { duties: parser.duty_ids.keys(), body }
}

// Reads up to a closing brace or the end of the text.
fn Parser.statements(edit self) -> List<Statement> {
  var statements = List<Statement>(), is_reachable = true
  while @input.skip_to_token() is some(next) and next != '}' {
    if not is_reachable {
      fail @mistake("this can never run, as every path has left before it")
    }

    statement = @statement()
    is_reachable = can_reach_end(statement)
    statements.push(statement)
  }

  statements
}

fn can_reach_end(statement: Statement) -> Bool {
  match statement {
    :run(_) | :set_up(_, _) | :hand(_, _, _) | :repeat(_) | :retry(_, _) => true
    :block(body) => can_reach_end_of(body)
    :choose(branches, otherwise) =>
      can_reach_end_of(otherwise) or branches.any(branch => can_reach_end_of(branch.body))
    :attempt(attempt) => can_reach_end_of(attempt.body) or can_reach_end_of(attempt.recover)
    :break_loop(_) | :continue_loop(_) | :finish(_) => false
  }
}

// Only the last statement can leave on every path, or the next one would have been refused.
fn can_reach_end_of(body: [Statement]) -> Bool {
  if body.last() is some(last) { can_reach_end(last) } else { true }
}

fn Parser.statement(edit self) -> Statement {
  if @eat_keyword("do") { return :run(@command()) }
  if @eat_keyword("setup") { return @setup() }
  if @eat_keyword("hand") { return @hand() }
  if @eat_keyword("block") {
    return :block(@body(OpenBlock { name: @optional_name(before: :opening_brace) }))
  }

  if @eat_keyword("if") { return @choice() }
  if @eat_keyword("while") { return @while_loop() }
  if @eat_keyword("try") { return @attempt() }
  if @eat_keyword("retry") { return @retry() }
  if @eat_keyword("break") { return :break_loop(@loop_to_leave()) }
  if @eat_keyword("continue") { return :continue_loop(@loop_to_leave()) }
  if @eat_keyword("return") { return :finish(:ok) }
  if @eat_keyword("fail") {
    _ = @note_failure()
    return :finish(:failed)
  }

  fail @mistake(
    "expected do, setup, hand, block, if, while, try, retry, break, continue, return or fail"
  )
}

fn Parser.setup(edit self) -> Statement {
  name = @name("a name for what's set up", before: :command)
  command = @command()
  if not @eat_keyword("cleanup") { fail @mistake("expected cleanup, to say what undoes {name}") }

  // allow(slow-guard): It goes over this one name once more, which costs no more than reading it.
  duty = Duty { name, cleanup: @quoted_text() }
  next_id = @duty_ids.size
  :set_up(@duty_ids.get_or_insert(duty, next_id), command)
}

fn Parser.hand(edit self) -> Statement {
  line = @line()
  name = @name("the name of a setup", before: :keyword)
  if not @eat_keyword("to") {
    fail @mistake("expected to, and the block that takes {name}")
  }

  :hand(name, @level_of(@name("the name of a block", before: :statement_end)), line)
}

fn Parser.choice(edit self) -> Statement {
  var branches = List<Branch>()
  loop {
    question = @command()
    branches.push(Branch { question, body: @body(OpenBlock { name: none }) })
    if not @eat_keyword("else") { return :choose(branches, []) }
    if not @eat_keyword("if") { return :choose(branches, @body(OpenBlock { name: none })) }
  }
}

fn Parser.while_loop(edit self) -> Statement {
  question = @command()
  name: Text? = if @eat_keyword("as") {
    @name("a name for the loop", before: :opening_brace)
  } else {
    none
  }

  :repeat(Branch { question, body: @body(OpenBlock { name, is_loop: true }) })
}

fn Parser.attempt(edit self) -> Statement {
  @tries.push(OpenTry { line: @line() })
  body = @body(OpenBlock { name: @optional_name(before: :opening_brace) })
  failures = @tries.pop()?.failures else panic("each try pops only itself")

  if not @eat_keyword("recover") {
    fail @mistake("expected recover, to say what follows a failure")
  }

  if failures == 0 {
    fail @mistake("this recover block can never run, as no failure reaches it")
  }

  :attempt(Try { body, recover: @body(OpenBlock { name: none, is_recover: true }), failures })
}

fn Parser.retry(edit self) -> Statement {
  level = @blocks.find_last_where(block => block.is_recover)
    else fail @mistake("there's no recover block around this retry")
  if not @eat_keyword("if") {
    fail @mistake("expected if, and a question that says when to retry")
  }

  :retry(@command(), level)
}

// Counts something that can fail here. Returns the line of the `try` that catches it.
fn Parser.note_failure(edit self) -> Int? {
  edit innermost = @tries.last() else return none
  innermost.failures += 1
  innermost.line
}

fn Parser.loop_to_leave(edit self) -> Level {
  line = @line()
  name = @optional_name(before: :statement_end) else {
    return @blocks.find_last_where(block => block.is_loop)
      else fail Mistake { line, message: "there's no loop around this line" }
  }

  level = @level_of(name)
  if not @blocks[level].is_loop { fail @mistake("{name} isn't a loop") }
  level
}

fn Parser.level_of(self, name: Str) -> Level {
  @find_block(name) else fail @mistake("no block around this line is named {name}")
}

fn Parser.find_block(self, name: Str) -> Level? { @blocks.find_where(block => block.name == name) }

// Reads statements in braces.
fn Parser.body(edit self, take block: OpenBlock) -> List<Statement> {
  if block.name is some(name) and @find_block(name) is not none {
    fail @mistake("a block around this one is already named {name}")
  }

  if not @eat_token("\{") { fail @mistake("expected \{") }
  if @blocks.size > max_level {
    fail @mistake("blocks are nested more than {max_level} deep")
  }

  line = @line()

  @blocks.push(block)
  statements = @statements()
  _ = @blocks.pop()

  if not @input.eat("}") { fail Mistake { line, message: "this \{ is never closed" } }
  statements
}

// Reads any command but a cleanup, whose failure is never caught.
fn Parser.command(edit self) -> Command {
  text = @quoted_text()
  Command { text, line: @line(), caught_by: @note_failure() }
}

fn Parser.quoted_text(edit self) -> Text {
  if not @eat_token(`"`) { fail @mistake("expected a command in double quotes") }

  var text = ""
  loop {
    text.add(@input.eat_chars_while(c => c is not '"' | '\\' and not c.is_unsafe_to_print()))
    match @input.peek() {
      some('"') => break
      some('\\') => text.add(@escape())
      none | some('\n') => fail @mistake("this command has no closing quote")
      some(_) => fail @mistake("a command can't hold a control character")
    }
  }

  _ = @input.eat(`"`)
  if text.is_blank() { fail @mistake("a command can't be blank") }
  text
}

fn Parser.escape(edit self) -> Text {
  if @input.eat(`\"`) { return `"` }
  if @input.eat(`\\`) { return `\` }
  fail @mistake(`in a command, \ can only come before " or \`)
}

fn Parser.name(edit self, wanted: Str, before: Follower) -> Text {
  @optional_name(before) else fail @mistake("expected {wanted}")
}

// Reads nothing if no name is next.
fn Parser.optional_name(edit self, before: Follower) -> Text? {
  var ahead = @input
  _ = ahead.skip_to_token()
  word = ahead.eat_chars_while(is_name_char)
  if ahead.peek() is some(next) and is_stray(next, word, before) {
    fail Mistake { line: @lines.line_at(ahead.offset()), message: cant_hold(next) }
  }

  if not is_name(word) { return none }
  name: Text = word
  @input = ahead
  name
}

// The scanner's own eat_keyword only knows ASCII, so it would find `do` in `doña`.
inline fn Parser.eat_keyword(edit self, keyword: Str) -> Bool {
  var ahead = @input
  if not ahead.eat_token(keyword) or ahead.peek() is some(next) and is_name_char(next) {
    return false
  }

  @input = ahead
  true
}

inline fn Parser.eat_token(edit self, token: Str) -> Bool {
  var ahead = @input
  if not ahead.eat_token(token) { return false }
  @input = ahead
  true
}

fn Parser.line(self) -> Int { @lines.line_at(@input.offset()) }

fn Parser.mistake(self, message: Str) -> Mistake { Mistake { line: @line(), message } }
