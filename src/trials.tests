// Compiles a batch of made-up scripts for a test, and sorts them by whether they were accepted.
import ./compiler
import ./samples { Body }
import ./script { Mistake }
import ./verifier { Verified }

// Each generated seed stands for this many scripts.
const scripts_per_seed = 16

pub type Variety =
  | usual
  | sometimes_on_one_line  // Commands with the same text can only share an instruction there.
  | with_rivals

// The seed is the script's own, for a test that makes up more to go with it.
pub data Accepted { seed: Int, script: Body, verified: Verified }
pub data Refused { script: Body, mistake: Mistake }
pub data Trials { accepted: List<Accepted> = [], refused: List<Refused> = [] }

pub fn compile_batch(batch_seed: u32, variety: Variety = :usual) -> Trials {
  var trials = Trials {}
  for index in 0..scripts_per_seed {
    seed = Int(batch_seed) * scripts_per_seed + index
    script = if variety == :with_rivals {
      samples.make_up_rivals(seed)
    } else {
      samples.make_up(seed)
    }

    var source = script.source()
    if variety == :sometimes_on_one_line and seed % 8 < 2 { source = source.replace("\n", " ") }

    verified = compiler.compile(source) catch mistake {
      trials.refused.push(Refused { script, mistake })
      continue
    }

    trials.accepted.push(Accepted { seed, script, verified })
  }

  trials
}
