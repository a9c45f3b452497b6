// A script as its author wrote it, with the names of blocks resolved to their levels.

// How deeply a block is nested. The script itself is level 0.
pub type Level = Int

// A position in `Script.duties`.
pub type DutyId = Int

// These two hold nothing that would break a listing's lines or words apart.
pub type Name = Text where it.size > 0 and not it.has('\n') and it.chars.all(is_name_char)
pub type CommandText = Text where not it.has('\n')

pub fn is_name_byte(c: u8) -> Bool { c is 'a'..='z' | 'A'..='Z' | '0'..='9' | '_' }

pub fn is_name_char(c: Char) -> Bool { unmarked(c) is not none }

// Returns how labels and flags spell a character, or none if a name can't hold it.
fn unmarked(c: Char) -> Ascii? {
  match c {
    'á' => 'a'
    'é' => 'e'
    'í' => 'i'
    'ó' => 'o'
    'ú' | 'ü' => 'u'
    'ñ' => 'n'
    'Á' => 'A'
    'É' => 'E'
    'Í' => 'I'
    'Ó' => 'O'
    'Ú' | 'Ü' => 'U'
    'Ñ' => 'N'
    else => if Ascii.of(Int(c)) is some(byte) and is_name_byte(byte) { byte } else { none }
  }
}

// Different names may give the same result, as lámpara and lampara do.
pub fn without_marks(name: Name) -> Text {
  claim result.size > 0 and result.bytes.all(is_name_byte)

  if name.bytes.all(is_name_byte) { return name }  // Most names have none, and copying is faster.

  var plain = ""
  for c in name.chars {
    plain.push(unmarked(c) else panic("a name holds nothing else"))
  }

  plain
}

// A promise to clean up. Setups that give the same name and the same cleanup make the same promise.
pub data Duty { name: Name, cleanup: CommandText }

pub data Command {
  text: CommandText,
  line: Int,
  caught_by: Int? = none,  // The line of the `try` that catches its failure.
}

pub data Script { duties: List<Duty>, body: List<Statement> }

pub data Branch { question: Command, body: List<Statement> }

pub data Try {
  body: List<Statement>,
  recover: List<Statement>,
  failures: Int,  // How many commands and `fail` statements it catches.
}

pub type Statement =
  | run(Command)
  | set_up(duty: DutyId, Command)
  | hand(name: Text, to: Level, line: Int)
  | block(List<Statement>)
  | choose(List<Branch>, otherwise: List<Statement>)
  | repeat(Branch)
  | attempt(Try)
  | retry(Command, Level)  // This is the level of the recover block.
  | break_loop(Level)      // This is the level of the loop's body.
  | continue_loop(Level)
  | finish(Outcome)

pub type Outcome = ok | failed

// The reason that a script is refused.
pub data Mistake { line: Int, message: Text }
