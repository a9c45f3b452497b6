// A script as its author wrote it, with the names of blocks resolved to their levels.
import ./names { Name }

// How deeply a block is nested. The script itself is level 0.
pub type Level = Int

// A position in `Script.duties`.
pub type DutyId = Int

// This holds nothing that would break a listing's lines apart.
pub type CommandText = Text where not it.has('\n')

// A promise to clean up. Setups that give the same name and the same cleanup make the same promise.
pub data Duty { name: Name, cleanup: CommandText }

pub data Command {
  text: CommandText,
  line: Int,
  caught_by: Int? = none,  // The line of the `try` that catches its failure.
}

pub data Script { duties: List<Duty>, body: List<Statement> }

pub data Branch { question: Command, body: List<Statement> }

pub data Try {
  body: List<Statement>,
  recover: List<Statement>,
  failures: Int,  // How many commands and `fail` statements it catches.
}

pub type Statement =
  | run(Command)
  | set_up(duty: DutyId, Command)
  | hand(name: Text, to: Level, line: Int)
  | block(List<Statement>)
  | choose(List<Branch>, otherwise: List<Statement>)
  | repeat(Branch)
  | attempt(Try)
  | retry(Command, Level)  // This is the level of the recover block.
  | break_loop(Level)      // This is the level of the loop's body.
  | continue_loop(Level)
  | finish(Outcome)

pub type Outcome = ok | failed

// The reason that a script is refused.
pub data Mistake { line: Int, message: Text }
