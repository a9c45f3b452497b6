// Makes paths one if they only differ in which jumps they take to the same place. A retry's jump
// leads to whatever starts its try block, and a loop or another retry may go back there too.
import ./graph { Graph, NodeId }

pub fn with_shared_jumps(graph: Graph) -> Graph {
  var shared = share_once(graph)

  // The nodes that two jumps lead to may have become one, and then so must those jumps.
  var size = graph.nodes.size
  while shared.nodes.size < size {
    size = shared.nodes.size
    shared = share_once(shared)
  }

  shared
}

// Gives each place that's jumped to a single jump, which every path to that place then takes.
fn share_once(graph: Graph) -> Graph {
  var first_jumps = Map<NodeId, NodeId>()
  for (jump, _) in graph.jumps() { _ = first_jumps.get_or_insert(graph.past_jumps(jump), jump) }

  graph.rebuilt(id => {
    place = graph.past_jumps(id)
    jump = first_jumps.get(place) else return :kept
    if id == place { :entered_by(jump) } else if id == jump { :kept } else { :replaced_by(jump) }
  })
}
