// Puts a graph's nodes in a line: the script in its own order, and then the paths for failures.
import ./graph { Node, NodeId, past_jumps }
import ./sequence { Instruction, Target }

// Going straight to where a jump leads means that the jump itself needs no place.
pub fn lay_out(nodes: [Node], start: NodeId) -> List<Instruction> {
  order = choose_order(nodes, past_jumps(nodes, start))

  var instructions = List<Instruction>(), places = Map<NodeId, Target>()
  for i, id in order {
    places[id] = instructions.size
    instructions.push(nodes[id].instruction)
    if nodes[id].next is some(next) and order.get(i + 1) != past_jumps(nodes, next) {
      instructions.push(:jump(next))
    }
  }

  instructions.map(instruction => instruction.retargeted(id => places[past_jumps(nodes, id)]))
}

// Returns the nodes that can run, apart from jumps. A higher id is earlier in the script.
fn choose_order(nodes: [Node], start: NodeId) -> List<NodeId> {
  is_needed = find_needed(nodes, start)
  is_failing = find_failing(nodes)

  var order = List<NodeId>()
  for id in 0..nodes.size {
    if is_needed[id] { order.push(id) }
  }

  order.sort_by(id => (id != start, is_failing[id], -id))
  order
}

fn find_needed(nodes: [Node], start: NodeId) -> List<Bool> {
  var is_needed = List.filled(nodes.size, false), waiting: List<NodeId> = [start]
  while waiting.pop() is some(found) {
    id = past_jumps(nodes, found)
    if not replace(edit is_needed[id], true) { waiting.append(nodes[id].successors()) }
  }

  is_needed
}

// Finds the nodes that have nothing left to do but clean up and stop as failed.
fn find_failing(nodes: [Node]) -> List<Bool> {
  var is_failing = List<Bool>()
  for node in nodes {
    is_failing.push(match node.instruction {
      :stop(outcome) => outcome == :failed
      :clean_up(_, _) | :write(_, _) | :jump_unless(_, _) =>
        node.next is some(next) and is_failing[next]
      :run(_, _) | :set_up(_, _, _) | :ask(_, _, _) | :jump(_) => false
    })
  }

  is_failing
}
