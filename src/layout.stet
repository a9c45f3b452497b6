// Puts a graph's nodes in a line: the script in its own order, and then the paths for failures.
import ./graph { Graph, Node, NodeId }
import ./sequence { Instruction, Target }

// Going straight to where a jump leads means that the jump itself needs no place.
pub fn lay_out(graph: Graph) -> List<Instruction> {
  nodes = graph.nodes
  order = choose_order(graph)

  var instructions = List<Instruction>(), places = Map<NodeId, Target>()
  for i, id in order {
    places[id] = instructions.size
    instructions.push(nodes[id].instruction)
    if nodes[id].next is some(next) and order.get(i + 1) != graph.past_jumps(next) {
      instructions.push(:jump(next))
    }
  }

  instructions.map(instruction => instruction.retargeted(id => places[graph.past_jumps(id)]))
}

// Returns the nodes that can run, apart from jumps. A higher id is earlier in the script.
fn choose_order(graph: Graph) -> List<NodeId> {
  is_needed = find_needed(graph)
  is_failing = find_failing(graph.nodes)

  var order = List<NodeId>()
  for id in 0..graph.nodes.size {
    if is_needed[id] { order.push(id) }
  }

  start = graph.past_jumps(graph.start)
  order.sort_by(id => (id != start, is_failing[id], -id))
  order
}

fn find_needed(graph: Graph) -> List<Bool> {
  var is_needed = List.filled(graph.nodes.size, false), waiting: List<NodeId> = [graph.start]
  while waiting.pop() is some(found) {
    id = graph.past_jumps(found)
    if not replace(edit is_needed[id], true) { waiting.append(graph.nodes[id].successors()) }
  }

  is_needed
}

// Finds the nodes that have nothing left to do but clean up and stop as failed.
fn find_failing(nodes: [Node]) -> List<Bool> {
  var is_failing = List<Bool>()
  for node in nodes {
    is_failing.push(match node.instruction {
      :stop(outcome) => outcome == :failed
      :clean_up(_, _) | :write(_, _) | :jump_unless(_, _) =>
        node.next is some(next) and is_failing[next]
      :run(_, _) | :set_up(_, _, _) | :ask(_, _, _) | :jump(_) => false
    })
  }

  is_failing
}
