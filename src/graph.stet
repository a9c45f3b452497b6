// Instructions before they're put in order. The graph never holds two nodes that do the same thing
// and go to the same places, which is how exits come to share their cleanup paths.
import ./sequence { Instruction }

// A position in `Graph.nodes`. In a graph, an instruction's targets are these too.
pub type NodeId = Int

// Only a jump or a stop has no `next`.
pub data Node { instruction: Instruction, next: NodeId? }

// A node comes after those that it leads to, except for a jump, which closes a loop.
pub type Graph { pub readonly nodes: List<Node>, pub readonly start: NodeId }

pub type Builder { nodes: List<Node>, ids: Map<Node, NodeId> }

pub fn Builder.new() -> Builder { Builder { nodes: [], ids: Map() } }

// Returns the existing node, if there's one like this. With many duties open, this is the hot spot.
pub inline fn Builder.add(edit self, take instruction: Instruction, next: NodeId?) -> NodeId {
  node = Node { instruction, next }
  if @ids.get(node) is some(id) { return id }
  @ids[node] = @nodes.size
  @nodes.push(node)
  @nodes.size - 1
}

// Adds a jump to a node that doesn't exist yet. Pass it to `aim` once that does.
pub fn Builder.add_jump(edit self) -> NodeId {
  id = @nodes.size
  @nodes.push(Node { instruction: :jump(id), next: none })
  id
}

pub fn Builder.aim(edit self, jump: NodeId, to: NodeId) { @nodes[jump].instruction = :jump(to) }

pub fn Builder.finish(take self, start: NodeId) -> Graph { Graph { nodes: take @nodes, start } }

pub fn Node.successors(self) -> List<NodeId> {
  var successors = @instruction.targets()
  if @next is some(next) { successors.push(next) }
  successors
}

// Returns each jump, with the node that it leads to.
pub fn Graph.jumps(self) -> List<(NodeId, NodeId)> {
  var jumps = List<(NodeId, NodeId)>()
  for id, node in @nodes {
    if node.instruction is :jump(to) { jumps.push((id, to)) }
  }

  jumps
}

// A retry's jump may lead to another, if its try block starts with a loop or a try.
pub fn Graph.past_jumps(self, id: NodeId) -> NodeId {
  var at = id
  while @nodes[at].instruction is :jump(to) { at = to }
  at
}

// What becomes of a node when its graph is rebuilt.
pub type Fate =
  | kept
  | replaced_by(NodeId)  // Paths to it go to this earlier node instead.
  | entered_by(NodeId)   // It's kept, but paths to it take this jump, which has to be kept too.

// Copies the graph. Nodes that then do the same thing and go to the same places become one.
pub inline fn Graph.rebuilt(self, fate_of: fn(NodeId) -> Fate) -> Graph {
  // A jump may lead to a later node, so the jumps are added first and aimed last.
  var builder = Builder.new(), moved = List.filled(@nodes.size, 0)
  jumps = @jumps().filter(((id, _)) => fate_of(id) == :kept)
  for (id, _) in jumps { moved[id] = builder.add_jump() }

  for id, node in @nodes {
    match fate_of(id) {
      :kept => if node.instruction is not :jump(_) { moved[id] = builder.add_moved(node, moved) }
      :replaced_by(earlier) => moved[id] = moved[earlier]
      :entered_by(jump) => {
        added = builder.add_moved(node, moved)
        builder.aim(moved[jump], added)
        moved[id] = moved[jump]
      }
    }
  }

  // A jump that its own target is entered by has been aimed already.
  for (id, to) in jumps {
    if moved[to] != moved[id] { builder.aim(moved[id], moved[to]) }
  }

  builder.finish(moved[@start])
}

// Adds a node of another graph, given where the nodes that it leads to are in this one.
inline fn Builder.add_moved(edit self, node: Node, moved: [NodeId]) -> NodeId {
  @add(node.instruction.retargeted(target => moved[target]), node.next.map(next => moved[next]))
}
