// Makes paths one if they only differ in which jumps they take to the same place. A retry's jump
// leads to whatever starts its try block, and a loop or another retry may go back there too.
import ./graph { Builder, Graph, NodeId }

pub fn with_shared_jumps(graph: Graph) -> Graph {
  var shared = share_once(graph)

  // The nodes that two jumps lead to may have become one, and then so must those jumps.
  var size = graph.nodes.size
  while shared.nodes.size < size {
    size = shared.nodes.size
    shared = share_once(shared)
  }

  shared
}

// Gives each place that's jumped to a single jump, which every path to that place then takes.
fn share_once(graph: Graph) -> Graph {
  var shared = Builder.new(), jumps = Map<NodeId, NodeId>()
  for id, node in graph.nodes {
    if node.instruction is :jump(_) {
      _ = jumps.get_or_insert_by(graph.past_jumps(id), () => shared.add_jump())
    }
  }

  var moved = List<NodeId>()
  for id, node in graph.nodes {
    if node.instruction is :jump(_) {
      moved.push(jumps[graph.past_jumps(id)])
      continue
    }

    next = node.next.map(next => moved[next])
    added = shared.add(node.instruction.retargeted(target => moved[target]), next)
    if jumps.get(id) is some(jump) { shared.aim(jump, added) }
    moved.push(jumps.get(id) else added)
  }

  shared.finish(moved[graph.start])
}
