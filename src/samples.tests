// Makes up scripts for the tests, as trees that owe nothing to the parser.
import random

// Each id is unique in its script. A level counts the blocks around a line.
pub type Piece =
  | work(id: Int)
  | setup(id: Int, name: Text, cleanup: Text)
  | hand(id: Int, name: Text, to: Int)
  | block(Body)
  | choice(id: Int, yes: Body, no: Body)
  | repeat(id: Int, Body)
  | exit(id: Int, Exit)

pub type Exit = break_from(Int) | continue_in(Int) | succeed | abort
pub data Body { id: Int, pieces: List<Piece> }

type BlockKind = named | branch | pass

type Author {
  rng: random.Rng,
  last_id: Int = 0,
  blocks: List<BlockKind> = [],
  // A guess at what's set up and which level holds it, so that most scripts make sense.
  holders: Map<Text, Int> = Map(),
}

pub fn make_up(seed: Int) -> Body {
  var author = Author { rng: random.new(seed) }
  author.body(:named)
}

fn Author.new_id(edit self) -> Int {
  @last_id += 1
  @last_id
}

fn Author.body(edit self, kind: BlockKind) -> Body {
  level = @blocks.size
  @blocks.push(kind)

  var pieces = List<Piece>()
  for _ in 0..@rng.between(1, 6 - level) {
    if pieces.all(goes_on) { pieces.push(@piece(level)) }
  }

  @holders.retain((_, holder) => holder < level)
  _ = @blocks.pop()
  Body { id: @new_id(), pieces }
}

fn goes_on(piece: Piece) -> Bool {
  match piece {
    :exit(_, _) => false
    :block(body) => body.pieces.all(goes_on)
    :choice(_, yes, no) => yes.pieces.all(goes_on) or no.pieces.all(goes_on)
    else => true
  }
}

fn Author.piece(edit self, level: Int) -> Piece {
  id = @new_id()
  match @rng.below(if level < 4 { 16 } else { 10 }) {
    0..=3 => @setup(id, level)
    4..=7 => @hand(id)
    8 if level > 0 => :exit(id, @exit())
    10 => :block(@body(:named))
    11..=13 => @choice(id)
    14 | 15 => :repeat(id, @body(:pass))
    else => :work(id)
  }
}

// Half of the setups draw on just two names, so that they meet each other.
fn Author.setup(edit self, id: Int, level: Int) -> Piece {
  var name: Text = @pick<Text>(["a", "b"])
  if @rng.chance(0.5) or @holders.has(name) and @rng.chance(0.95) { name = "d{id}" }
  @holders[name] = level
  :setup(id, name, if @rng.chance(0.9) { "OFF {name}" } else { "DIM {name}" })
}

fn Author.hand(edit self, id: Int) -> Piece {
  name = @rng.choice(@holders.keys()) else return :work(id)
  to = @pick(@levels(kind => kind != :branch))
  @holders[name] = if @rng.chance(0.5) { to } else { min(to, @holders[name]) }
  :hand(id, name, to)
}

fn Author.choice(edit self, id: Int) -> Piece {
  before = @holders
  yes = @body(:branch)
  after_yes = replace(edit @holders, before)
  no = if @rng.chance(0.5) { @body(:branch) } else { Body { id: @new_id(), pieces: [] } }
  for name, holder in after_yes { @holders[name] = holder }
  :choice(id, yes, no)
}

fn Author.exit(edit self) -> Exit {
  var exits: List<Exit> = [:succeed, :abort]
  for level in @levels(kind => kind == :pass) {
    exits.append([:break_from(level), :break_from(level), :continue_in(level)])
  }

  @pick(exits)
}

fn Author.levels(self, is_wanted: fn(BlockKind) -> Bool) -> List<Int> {
  var levels = List<Int>()
  for level, kind in @blocks {
    if is_wanted(kind) { levels.push(level) }
  }

  levels
}

fn Author.pick<T: Copy>(edit self, items: [T]) -> T { items[@rng.below(items.size)] }

pub fn Body.source(self, level: Int = 0) -> Text {
  @pieces.map(piece => "{"  ".repeat(level)}{source_of(piece, level)}\n").join("")
}

fn source_of(piece: Piece, level: Int) -> Text {
  match piece {
    :work(id) => "do \"WORK {id}\""
    :setup(id, name, cleanup) => "setup {name} \"ON {id}\" cleanup \"{cleanup}\""
    :hand(_, name, to) => "hand {name} to {block_name(to)}"
    :block(body) => "block {block_name(level + 1)} {braced(body, level)}"
    :choice(id, yes, no) => "if \"ASK {id}\" {braced(yes, level)} else {braced(no, level)}"
    :repeat(id, body) => "while \"ASK {id}\" as {block_name(level + 1)} {braced(body, level)}"
    :exit(_, :break_from(to)) => "break {block_name(to)}"
    :exit(_, :continue_in(to)) => "continue {block_name(to)}"
    :exit(_, :succeed) => "return"
    :exit(_, :abort) => "fail"
  }
}

fn braced(body: Body, level: Int) -> Text { "\{\n{body.source(level + 1)}{"  ".repeat(level)}}" }

fn block_name(level: Int) -> Text {
  if level == 0 { "script" } else { "level{level}" }
}
