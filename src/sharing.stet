// Makes paths one if they only differ in which jumps they take to the same place. A retry's jump
// leads to whatever starts its try block, and a loop or another retry may go back there too.
import ./graph { Graph, Node, NodeId, past_jumps }

// Returns the smaller graph and its first node.
pub fn with_shared_jumps(nodes: [Node], start: NodeId) -> (Graph, NodeId) {
  var (shared, first) = share_once(nodes, start)

  // The nodes that two jumps lead to may have become one, and then so must those jumps.
  var size = nodes.size
  while shared.nodes.size < size {
    size = shared.nodes.size
    (shared, first) = share_once(shared.nodes, first)
  }

  (shared, first)
}

// Gives each place that's jumped to a single jump, which every path to that place then takes.
fn share_once(nodes: [Node], start: NodeId) -> (Graph, NodeId) {
  var shared = Graph.new(), jumps = Map<NodeId, NodeId>()
  for id, node in nodes {
    if node.instruction is :jump(_) {
      _ = jumps.get_or_insert_by(past_jumps(nodes, id), () => shared.add_jump())
    }
  }

  var moved = List<NodeId>()
  for id, node in nodes {
    if node.instruction is :jump(_) {
      moved.push(jumps[past_jumps(nodes, id)])
      continue
    }

    next = node.next.map(next => moved[next])
    added = shared.add(node.instruction.retargeted(target => moved[target]), next)
    if jumps.get(id) is some(jump) { shared.aim(jump, added) }
    moved.push(jumps.get(id) else added)
  }

  (shared, moved[start])
}
