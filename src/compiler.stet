// The compiler's passes, in order.
import ./flow as flows
import ./layout
import ./lowering
import ./overtaking
import ./ownership
import ./parser
import ./pruning
import ./refusals
import ./sequence { Sequence }
import ./sharing
import ./verifier { Verified }

pub fn compile(text: Str) -> Verified {
  flow = flows.build(parser.parse(text))
  owed = ownership.analyze(flow) catch fault { fail refusals.explain(fault, flow) }
  overtakings = overtaking.find_all(flow, owed)
  var graph = pruning.without_dead_writes(lowering.lower(flow, owed))

  // Without a try, each loop has one jump and nothing else goes back, so this would only cost time.
  if flow.steps.any(step => step is :begin_try(_)) { graph = sharing.with_shared_jumps(graph) }

  instructions = layout.lay_out(graph)
  verifier.verify(Sequence { duties: flow.duties, instructions }, overtakings)
    else panic("the compiler has a bug: its sequence could break a rule about cleanups")
}
