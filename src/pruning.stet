// Removes each write to a flag that no later jump can read, as on the way to a failed stop.
import ./graph { Graph, Node, NodeId }
import ./lanes { Lanes, width }
import ./sequence { Flag }
import ./worklist { Worklist }

// Paths that only differed in such writes become one.
pub fn without_dead_writes(graph: Graph) -> Graph {
  is_read = find_read_writes(graph.nodes)
  graph.rebuilt(id => {
    node = graph.nodes[id]
    if node.instruction is not :write(_, _) or is_read[id] { return :kept }
    :replaced_by(node.next else panic("a write has a next node"))
  })
}

// Searches backward from each flag's readers, as far as the writes to that flag. Each search
// follows a batch of flags.
fn find_read_writes(nodes: [Node]) -> List<Bool> {
  var predecessors = List.filled(nodes.size, List<NodeId>())
  var readers = Map<Flag, List<NodeId>>(), writers = Map<Flag, List<NodeId>>()
  for id, node in nodes {
    for next in node.successors() { predecessors[next].push(id) }
    if node.instruction is :jump_unless(flag, _) { readers.get_or_insert(flag, []).push(id) }
    if node.instruction is :write(flag, _) { writers.get_or_insert(flag, []).push(id) }
  }

  flags = readers.keys()
  var is_read = List.filled(nodes.size, false)
  for batch in flags.chunks(width) {
    // For each node, the flags that may be read from there on, and the one that it writes.
    var live = List.filled(nodes.size, Lanes.empty())
    var written = List.filled(nodes.size, Lanes.empty())
    var waiting = Worklist.new()
    for lane, flag in batch {
      for id in writers.get(flag) else [] { written[id] = Lanes.only(lane) }
      for id in readers[flag] {
        live[id] = Lanes.only(lane)
        waiting.add(id)
      }
    }

    while waiting.pop() is some(id) {
      for before in predecessors[id] {
        passing = live[id].without(written[before])
        if passing != live[id] { is_read[before] = true }
        if not passing.without(live[before]).is_empty() {
          live[before] = live[before].union(passing)
          waiting.add(before)
        }
      }
    }
  }

  is_read
}
