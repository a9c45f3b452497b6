// The compiler's passes, in order.
import ./flow as flows
import ./layout
import ./lowering
import ./ownership
import ./parser
import ./sequence { Sequence }

pub fn compile(text: Str) -> Sequence {
  flow = flows.build(parser.parse(text))
  (graph, start) = lowering.lower(flow, ownership.analyze(flow))
  Sequence { duties: flow.duties, instructions: layout.lay_out(graph.nodes, start) }
}
