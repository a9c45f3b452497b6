// Makes up scripts for the tests, as trees that owe nothing to the parser.
import random

// Each id is unique in its script. A level counts the blocks around a line.
pub type Piece =
  | work(id: Int, command: Text)
  | setup(id: Int, name: Text, command: Text, cleanup: Text)
  | hand(id: Int, name: Text, to: Int)
  | block(Body)
  | choice(List<Branch>, otherwise: Body?)
  | repeat(Branch)
  | attempt(id: Int, Body, recover: Body)
  | retry(id: Int, question: Text, exit_id: Int, level: Int)  // The level is its recover block's.
  | exit(id: Int, Exit, is_bare: Bool)  // A bare break or continue doesn't name its loop.

pub type Exit =
  | break_from(Int)
  | continue_in(Int)
  | succeed
  | abort
  | recover_from(Int)  // This is where a failure in a try block leads.
  | retry_from(Int)    // And this is where a retry's yes leads.

pub data Body { id: Int, is_named: Bool, pieces: List<Piece> }
pub data Branch { id: Int, question: Text, body: Body }

type BlockKind = script | plain | branch | pass | recover
data OpenBlock { is_loop: Bool, is_recover: Bool, is_named: Bool }

type Author {
  rng: random.Rng,
  writes_tries: Bool,
  writes_spanish: Bool,
  tries_left: Int = 3,
  last_id: Int = 0,
  blocks: List<OpenBlock> = [],
  // A guess at what's set up and which level holds it, so that most scripts make sense.
  holders: Map<Text, Int> = Map(),
}

// Any kind of statement may send these. They include a cleanup, and what a listing has to quote.
const stock_commands: List<Text> = ["AGAIN", "AGAIN", "OFF a", `SAY "A\B" #1 on-fail done: \`]

pub fn make_up(seed: Int) -> Body {
  var author = Author {
    rng: random.new(seed),
    writes_tries: seed % 2 == 1,
    writes_spanish: seed % 3 == 0,
  }

  author.body(:script)
}

// Makes up a script whose branches each set up one name and hand it somewhere, before it goes on
// like any other and sets that name up again. Few of `make_up`'s scripts have such rivals.
pub fn make_up_rivals(seed: Int) -> Body {
  var author = Author { rng: random.new(seed), writes_tries: seed % 2 == 1, writes_spanish: false }
  author.around_rivals(author.rng.between(1, 3))
}

fn Author.around_rivals(edit self, depth: Int) -> Body {
  level = @blocks.size
  @blocks.push(OpenBlock { is_loop: false, is_recover: false, is_named: true })
  var pieces: List<Piece> = [
    if level < depth {
      :block(@around_rivals(depth))
    } else {
      :choice(List.filled_by(3, _ => @rival(level)), none)
    },
  ]

  if @rng.chance(0.5) { pieces.push(@piece(level)) }
  if level == 0 { pieces.push(:setup(@new_id(), "a", "ON a", "OFF a")) }
  _ = @blocks.pop()
  Body { id: @new_id(), is_named: true, pieces }
}

fn Author.rival(edit self, level: Int) -> Branch {
  id = @new_id()
  to = @rng.between(0, level)
  @holders["a"] = to
  pieces: List<Piece> = [:setup(@new_id(), "a", "ON a", "OFF a"), :hand(@new_id(), "a", to)]
  Branch { id, question: "ASK {id}", body: Body { id: @new_id(), is_named: false, pieces } }
}

fn Author.new_id(edit self) -> Int {
  @last_id += 1
  @last_id
}

fn Author.command(edit self, usual: Str) -> Text {
  if @rng.chance(0.3) { @pick(stock_commands) } else { usual }
}

fn Author.body(edit self, kind: BlockKind) -> Body {
  level = @blocks.size
  is_named = kind == :script or kind is :plain | :pass and @rng.chance(0.7)
  @blocks.push(OpenBlock { is_loop: kind == :pass, is_recover: kind == :recover, is_named })

  var pieces = List<Piece>()
  for _ in 0..@rng.between(1, 6 - level) {
    if pieces.all(goes_on) { pieces.push(@piece(level)) }
  }

  @holders.retain((_, holder) => holder < level)
  _ = @blocks.pop()
  Body { id: @new_id(), is_named, pieces }
}

fn Author.branch(edit self, kind: BlockKind) -> Branch {
  id = @new_id()
  question = @command("ASK {id}")
  Branch { id, question, body: @body(kind) }
}

fn goes_on(piece: Piece) -> Bool {
  match piece {
    :exit(_, _, _) => false
    :block(body) => body.pieces.all(goes_on)
    :choice(branches, some(otherwise)) =>
      branches.any(branch => branch.body.pieces.all(goes_on)) or otherwise.pieces.all(goes_on)
    :attempt(_, body, recover) => body.pieces.all(goes_on) or recover.pieces.all(goes_on)
    else => true
  }
}

// Whether a failure can come out of it, other than a cleanup's.
fn may_fail(piece: Piece) -> Bool {
  match piece {
    :hand(_, _, _) => false
    :exit(_, exit, _) => exit == :abort
    :block(body) | :attempt(_, _, body) => body.pieces.any(may_fail)
    else => true
  }
}

fn Author.piece(edit self, level: Int) -> Piece {
  id = @new_id()
  if @writes_tries and level < 4 and @tries_left > 0 and @rng.chance(0.4) { return @attempt(id) }
  if @levels(block => block.is_recover).last() is some(recover) and @rng.chance(0.25) {
    return :retry(id, @command("ASK {id}"), @new_id(), recover)
  }

  match @rng.below(if level < 4 { 16 } else { 10 }) {
    0..=3 => @setup(id, level)
    4..=7 => @hand(id)
    8 if level > 0 => @exit(id)
    10 => :block(@body(:plain))
    11..=13 => @choice()
    14 | 15 => :repeat(@branch(:pass))
    else => @work(id)
  }
}

fn Author.work(edit self, id: Int) -> Piece { :work(id, @command("WORK {id}")) }

// Half of the setups draw on just two names, so that they meet each other. In Spanish, those two
// differ only in a mark.
fn Author.setup(edit self, id: Int, level: Int) -> Piece {
  (second, stem) = if @writes_spanish { ("á", "doña") } else { ("b", "d") }
  var name: Text = @pick<Text>(["a", second])
  if @rng.chance(0.5) or @holders.has(name) and @rng.chance(0.95) { name = "{stem}{id}" }
  @holders[name] = level
  command = @command("ON {name}")
  :setup(id, name, command, if @rng.chance(0.9) { "OFF {name}" } else { @command("DIM {name}") })
}

fn Author.hand(edit self, id: Int) -> Piece {
  name = @rng.choice(@holders.keys()) else return @work(id)
  var to = @pick(@levels(block => block.is_named))

  // Scripts with tries are longer, so most would be refused for handing a setup out of its loop.
  if @writes_tries and @levels(block => block.is_loop).last() is some(pass) and @rng.chance(0.9) {
    to = @rng.choice(@levels(block => block.is_named).filter(level => level >= pass))
      else return @work(id)
  }

  @holders[name] = if @rng.chance(0.5) { to } else { min(to, @holders[name]) }
  :hand(id, name, to)
}

fn Author.choice(edit self) -> Piece {
  before = @holders
  var branches = List<Branch>(), after_branches = Map<Text, Int>()
  while branches.is_empty() or @rng.chance(0.2) {
    branches.push(@branch(:branch))
    for name, holder in replace(edit @holders, before) { after_branches[name] = holder }
  }

  otherwise: Body? = if @rng.chance(0.5) { @body(:branch) } else { none }
  for name, holder in after_branches { @holders[name] = holder }
  :choice(branches, otherwise)
}

fn Author.attempt(edit self, id: Int) -> Piece {
  @tries_left -= 1
  spare_id = @new_id()
  before = @holders
  var body = @body(:plain)
  if not body.pieces.any(may_fail) or @rng.chance(0.3) { body.pieces.insert(0, @work(spare_id)) }

  after_body = @holders
  @holders.retain((name, _) => before.has(name))
  recover = @body(:recover)
  for name, holder in after_body { @holders[name] = holder }
  :attempt(id, body, recover)
}

fn Author.exit(edit self, id: Int) -> Piece {
  var exits: List<Piece> = [:exit(id, :succeed, true), :exit(id, :abort, true)]
  loops = @levels(block => block.is_loop)
  for level in loops {
    is_bare = not @blocks[level].is_named or level == loops.last() and @rng.chance(0.5)
    if is_bare and level != loops.last() { continue }
    for exit in [Exit.break_from(level), :break_from(level), :continue_in(level)] {
      exits.push(:exit(id, exit, is_bare))
    }
  }

  @pick(exits)
}

fn Author.levels(self, is_wanted: fn(OpenBlock) -> Bool) -> List<Int> {
  var levels = List<Int>()
  for level, block in @blocks {
    if is_wanted(block) { levels.push(level) }
  }

  levels
}

fn Author.pick<T: Copy>(edit self, items: [T]) -> T { items[@rng.below(items.size)] }

pub fn Body.source(self, level: Int = 0) -> Text {
  @pieces.map(piece => "{"  ".repeat(level)}{source_of(piece, level)}\n").join("")
}

// Returns the ids of its tries, in the order of their lines.
pub fn Body.tries(self) -> List<Int> {
  @pieces
    .flat_map(piece => match piece {
      :attempt(id, body, recover) => body.tries() + recover.tries() + [id]
      :block(body) => body.tries()
      :repeat(branch) => branch.body.tries()
      :choice(branches, otherwise) =>
        branches.flat_map(branch => branch.body.tries()) + (otherwise?.tries() else [])
      else => []
    })
    .sorted()
}

fn source_of(piece: Piece, level: Int) -> Text {
  match piece {
    :work(_, command) => "do {in_quotes(command)}"
    :setup(_, name, command, cleanup) =>
      "setup {name} {in_quotes(command)} cleanup {in_quotes(cleanup)}"
    :hand(_, name, to) => "hand {name} to {block_name(to)}"
    :block(body) => {
      name = if body.is_named { " {block_name(level + 1)}" } else { "" }
      "block{name} {braced(body, level)}"
    }
    :choice(branches, otherwise) => {
      var parts =
        branches.map(branch => "if {in_quotes(branch.question)} {braced(branch.body, level)}")
      if otherwise is some(body) { parts.push(braced(body, level)) }
      parts.join(" else ")
    }
    :repeat(branch) => {
      name = if branch.body.is_named { " as {block_name(level + 1)}" } else { "" }
      "while {in_quotes(branch.question)}{name} {braced(branch.body, level)}"
    }
    :attempt(_, body, recover) => {
      name = if body.is_named { " {block_name(level + 1)}" } else { "" }
      "try{name} {braced(body, level)} recover {braced(recover, level)}"
    }
    :retry(_, question, _, _) => "retry if {in_quotes(question)}"
    :exit(_, :break_from(_), true) => "break"
    :exit(_, :break_from(to), false) => "break {block_name(to)}"
    :exit(_, :continue_in(_), true) => "continue"
    :exit(_, :continue_in(to), false) => "continue {block_name(to)}"
    :exit(_, :succeed, _) => "return"
    :exit(_, :abort, _) => "fail"
    :exit(_, :recover_from(_) | :retry_from(_), _) => panic("no statement is just this exit")
  }
}

pub fn in_quotes(command: Str) -> Text {
  var text = `"`
  for c in command.chars {
    if c is '"' | '\\' { text.push('\\') }
    text.push_char(c)
  }

  text + `"`
}

fn braced(body: Body, level: Int) -> Text { "\{\n{body.source(level + 1)}{"  ".repeat(level)}}" }

fn block_name(level: Int) -> Text {
  match level {
    0 => "script"
    2 => "toño"
    else => "level{level}"
  }
}
