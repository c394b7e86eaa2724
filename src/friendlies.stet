// Takes friendlies out of a bracket. One against an outsider looks like an extra round, which gives
// everyone else a bye.
import ./bracket { Bracket, NodeId, exit }
import ./phases { Phase }

// If one side of this tie appears from nowhere, returns the position of the other.
fn regular_side(tree: Bracket, phase: Phase, id: NodeId) -> Size? {
  node = tree.nodes[id]
  if node.tie is none { return none }
  is_outsider = node.slots.map(
    slot => slot.feeder is none and not phase.origins.has(slot.entrant else return false)
  )
  if is_outsider[0] == is_outsider[1] { none } else { is_outsider.find(false) }
}

// Whether a tie is a win over an outsider that puts its winner a round ahead of its next opponent,
// who came through `rival`. With no groups, that could be a seed's first tie, so the winner's
// previous tie also has to be much nearer to the rival's in time.
fn is_extra_round(tree: Bracket, phase: Phase, id: NodeId, rival: NodeId?) -> Bool {
  node = tree.nodes[id]
  regular = node.slots[regular_side(tree, phase, id) else return false]
  if node.winner != regular.entrant or node.height <= tree.height_of(rival) { return false }
  if not phase.origins.is_empty() { return true }
  rival_day = tree.nodes[rival else return false].day
  previous_day = tree.nodes[regular.feeder else return false].day
  2 * (previous_day - rival_day).abs() < (node.day - rival_day).abs()
}

// Makes the tie in a seat give way to whatever fed its regular side. The friendly's node keeps its
// parent, so that it isn't taken for an orphan later.
fn bypass(edit tree: Bracket, phase: Phase, id: NodeId, side: Size) {
  friendly = tree.nodes[id].slots[side].feeder else panic("the seat has a tie")
  regular = regular_side(tree, phase, friendly) else panic("it's against an outsider")
  tree.nodes[id].slots[side].feeder = tree.nodes[friendly].slots[regular].feeder
}

pub fn remove_between_rounds(edit tree: Bracket, phase: Phase) {
  // Feeders come before the nodes that they feed, so their heights are settled by then.
  for id in exit + 1..tree.nodes.size {
    for side in 0..2 {
      while tree.nodes[id].slots[side].feeder is some(feeder)
          and is_extra_round(tree, phase, feeder, tree.nodes[id].slots[1 - side].feeder) {
        bypass(edit tree, phase, id, side)
      }
    }

    tree.adopt_feeders(id)
  }
}

// A champion's later friendlies look like further finals. They're told from a ladder of challengers
// by the groups, or by the true final beneath them, which has a tie on either side.
pub fn remove_after_final(edit tree: Bracket, phase: Phase) {
  if not phase.is_closing() { return }
  var final = tree.feeders_of(exit).first()
  while final is some(id) and regular_side(tree, phase, id) is some(side) {
    final = tree.nodes[id].slots[side].feeder
  }

  if phase.origins.is_empty() and tree.feeders_of(final else return).size < 2 { return }
  tree.lead_out(if final is some(id) { [id] } else { [] })
}
