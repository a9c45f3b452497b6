// The compiler's passes, in order.
import ./flow as flows
import ./layout
import ./lowering
import ./overtaking
import ./ownership
import ./parser
import ./pruning
import ./refusals
import ./sequence { Sequence }
import ./sharing
import ./verifier { Verified }

pub fn compile(text: Str) -> Verified {
  flow = flows.build(parser.parse(text))
  owed = ownership.analyze(flow) catch fault { fail refusals.explain(fault, flow) }
  overtakings = overtaking.find_all(flow, owed)
  (draft, draft_start) = lowering.lower(flow, owed)
  var (graph, start) = pruning.without_dead_writes(draft.nodes, draft_start)
  if flow.steps.any(step => step is :begin_try(_)) {
    (graph, start) = sharing.with_shared_jumps(graph.nodes, start)
  }

  instructions = layout.lay_out(graph.nodes, start)
  verifier.verify(Sequence { duties: flow.duties, instructions }, overtakings)
    else panic("the compiler has a bug: its sequence could break a rule about cleanups")
}
