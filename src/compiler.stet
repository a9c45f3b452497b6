// The compiler's passes, in order.
import ./flow as flows
import ./layout
import ./lowering
import ./ownership
import ./parser
import ./pruning
import ./sequence { Sequence }

pub fn compile(text: Str) -> Sequence {
  flow = flows.build(parser.parse(text))
  (draft, draft_start) = lowering.lower(flow, ownership.analyze(flow))
  (graph, start) = pruning.without_dead_writes(draft.nodes, draft_start)
  Sequence { duties: flow.duties, instructions: layout.lay_out(graph.nodes, start) }
}
