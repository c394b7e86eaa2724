// Joins a phase's ties into a tree, in which each tie is fed by the ones that its entrants won.
import ./phases { Phase, TieId }
import ./runs { Role }
import ./schedule { Entrant }
import ./ties { Tie }

pub type NodeId = Size  // A position in Bracket.nodes

// One side of a node, and the node that its entrant came through, if any.
pub data Slot { entrant: Entrant?, feeder: NodeId? = none }

pub data Node {
  tie: TieId?,  // This is none if the tie is missing from the results.
  slots: List<Slot>,
  winner: Entrant? = none,
  day: Int,
  height: Int = 0,  // How many rounds it takes to get here, counting this one
  parent: NodeId? = none,
}

// One side of one node.
pub data Seat { node: NodeId, side: Size }

// The first node stands for the way out of the phase. It's fed by the final, or by every tie whose
// winner went on to a group. Nodes that don't lead to it aren't part of the bracket.
pub const exit: NodeId = 0

pub data Bracket { nodes: List<Node> }

pub fn Bracket.tie_at(self, phase: Phase, id: NodeId) -> read Tie? {
  phase.ties[try @nodes[id].tie]
}

// Whether a note says that one of the ties up to this node is no friendly.
pub fn Bracket.is_vouched_for(self, phase: Phase, root: NodeId) -> Bool {
  @tree_at(root).any(id => @tie_at(phase, id)?.is_vouched_for() == true)
}

pub fn Bracket.slot_at(self, seat: Seat) -> Slot { @nodes[seat.node].slots[seat.side] }

pub fn Bracket.height_of(self, id: NodeId?) -> Int { @nodes[id else return 0].height }

pub fn Bracket.feeders_of(self, id: NodeId) -> List<NodeId> {
  @nodes[id].slots.filter_map(slot => slot.feeder)
}

// Returns a node and all that lead to it, with each before its feeders, from left to right.
pub fn Bracket.tree_at(self, root: NodeId) -> List<NodeId> {
  var found = List<NodeId>(), waiting: List<NodeId> = [root]
  while waiting.pop() is some(id) {
    found.push(id)
    waiting.extend(@feeders_of(id).reversed())
  }

  found
}

pub fn Bracket.entrants_at(self, root: NodeId) -> Set<Entrant> {
  Set.of(@tree_at(root).flat_map(id => @nodes[id].slots.filter_map(slot => slot.entrant)))
}

// Makes a node the parent of its feeders, and brings the heights from there on up to date.
pub fn Bracket.adopt_feeders(edit self, id: NodeId) {
  for feeder in @feeders_of(id) { @nodes[feeder].parent = id }
  var next: NodeId? = id
  while next is some(at) {
    @nodes[at].height = 1 + (@feeders_of(at).map(feeder => @nodes[feeder].height).max() else 0)
    next = @nodes[at].parent
  }
}

pub fn Bracket.add(edit self, take node: Node) -> NodeId {
  id = @nodes.size
  @nodes.push(node)
  @adopt_feeders(id)
  id
}

// Makes these nodes the last of the bracket.
pub fn Bracket.lead_out(edit self, ends: [NodeId]) {
  @nodes[exit].slots = ends.map(end => Slot { entrant: @nodes[end].winner, feeder: end })
  @adopt_feeders(exit)
}

fn Bracket.grow(edit self, phase: Phase, roles: [Role]) {
  var last_won = Map<Entrant, NodeId>()
  for id, tie in phase.ties {
    :contested(winner) = roles[id] else continue
    slots = tie.sides.map(side => Slot { entrant: side, feeder: last_won.swap_remove(side) })
    node = @add(Node { tie: id, slots, winner, day: tie.first_day() })
    if winner is some(entrant) { last_won[entrant] = node }
  }
}

// The nodes that feed no other, apart from the exit.
pub fn Bracket.roots(self) -> List<NodeId> {
  var roots = List<NodeId>()
  for id, node in @nodes {
    if id != exit and node.parent is none { roots.push(id) }
  }

  roots
}

fn Bracket.group_winners_at(self, phase: Phase, root: NodeId) -> Int {
  @entrants_at(root).count(entrant => phase.origins.get(entrant)?.may_have_won == true)
}

// Whether a node could be the final. A group's winner has to be able to reach it. But a lone
// group's winner may have gone out in a missing tie, so there its runner-up can vouch for several
// rounds.
fn Bracket.could_be_final(self, phase: Phase, root: NodeId) -> Bool {
  if phase.origins.is_empty() or @group_winners_at(phase, root) > 0 { return true }
  @nodes[root].height > 1
    and phase.has_single_group()
    and @entrants_at(root).any(entrant => phase.origins.get(entrant)?.position == 2)
}

pub fn Bracket.is_noted_final(self, phase: Phase, id: NodeId) -> Bool {
  @tie_at(phase, id)?.noted_stage == :final
}

// Unless one is noted, the final is the one that could be with the most ties leading to it.
fn Bracket.find_final(self, phase: Phase, roots: [NodeId]) -> NodeId? {
  if roots.first_where(root => @is_noted_final(phase, root)) is some(noted) { return noted }
  roots
    .filter(root => @could_be_final(phase, root))
    .max_by(
      root => (
        @tree_at(root).size,
        @group_winners_at(phase, root),
        @is_vouched_for(phase, root),
        root,
      )
    )
}

pub fn build(phase: Phase, roles: [Role]) -> Bracket {
  var built = Bracket { nodes: [Node { tie: none, slots: [], day: Int.max_value() }] }
  built.grow(phase, roles)
  roots = built.roots()
  ends: List<NodeId> = if not phase.is_closing() {
    roots.filter(root => built.nodes[root].winner is some(winner) and phase.qualified.has(winner))
  } else if built.find_final(phase, roots) is some(final) {
    [final]
  } else {
    []
  }

  built.lead_out(ends)
  built
}

// Whether an entrant who reaches this node has a match in the results, there or further on.
pub fn Bracket.is_seen_at(self, phase: Phase, id: NodeId, entrant: Entrant?) -> Bool {
  var at = id
  while at != exit {
    if @nodes[at].tie is not none { return true }
    if @nodes[at].winner != entrant { return false }
    at = @nodes[at].parent else return false
  }

  not phase.is_closing()
}

// The entrant who is seen to play on from this node, if any.
pub fn Bracket.who_went_on(self, phase: Phase, id: NodeId) -> Entrant? {
  node = @nodes[id]
  if @is_seen_at(phase, try node.parent, node.winner) { node.winner } else { none }
}
