// The compiler's passes, in order.
import ./flow as flows
import ./layout
import ./lowering
import ./ownership
import ./parser
import ./pruning
import ./sequence { Sequence }
import ./verifier { Verified }

pub fn compile(text: Str) -> Verified {
  flow = flows.build(parser.parse(text))
  owed = ownership.analyze(flow)
  overtakings = ownership.overtakings(flow, owed)
  (draft, draft_start) = lowering.lower(flow, owed)
  (graph, start) = pruning.without_dead_writes(draft.nodes, draft_start)
  instructions = layout.lay_out(graph.nodes, start)
  verifier.verify(Sequence { duties: flow.duties, instructions }, overtakings)
    else panic("the compiler has a bug: its sequence could break a rule about cleanups")
}
