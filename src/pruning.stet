// Removes each write to a flag that no later jump can read, as on the way to a failed stop.
import ./graph { Graph, Node, NodeId }
import ./sequence { Flag }

// Returns the smaller graph and its first node. Paths that only differed in such writes become one.
pub fn without_dead_writes(nodes: [Node], start: NodeId) -> (Graph, NodeId) {
  is_read = find_read_writes(nodes)

  var pruned = Graph.new(), moved = List<NodeId>()
  for id, node in nodes {
    next = node.next.map(next => moved[next])
    moved.push(match node.instruction {
      :write(_, _) if not is_read[id] => next else panic("a write has a next node")
      :jump(_) => pruned.add_jump()
      else => pruned.add(node.instruction.retargeted(target => moved[target]), next)
    })
  }

  for id, node in nodes {
    if node.instruction is :jump(to) { pruned.aim(moved[id], moved[to]) }
  }

  (pruned, moved[start])
}

// Searches backward from each flag's readers, as far as the writes to that flag.
fn find_read_writes(nodes: [Node]) -> List<Bool> {
  var predecessors = List.filled(nodes.size, List<NodeId>()), readers = Map<Flag, List<NodeId>>()
  for id, node in nodes {
    for next in node.successors() { predecessors[next].push(id) }
    if node.instruction is :jump_unless(flag, _) { readers.get_or_insert(flag, []).push(id) }
  }

  var is_read = List.filled(nodes.size, false)
  for flag, jumps in readers {
    var is_seen = List.filled(nodes.size, false), waiting = copy jumps
    while waiting.pop() is some(id) {
      for before in predecessors[id] {
        if nodes[before].instruction is :write(written, _) and written == flag {
          is_read[before] = true
        } else if not replace(edit is_seen[before], true) {
          waiting.push(before)
        }
      }
    }
  }

  is_read
}
