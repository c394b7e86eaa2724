// Takes friendlies out of a bracket. One against an outsider looks like an extra round, which gives
// everyone else a bye.
import ./bracket { Bracket, NodeId, exit }
import ./calendar { Calendar }
import ./phases { Phase }

// If one side of this tie appears from nowhere, returns the position of the other.
fn regular_side(tree: Bracket, phase: Phase, id: NodeId) -> Size? {
  node = tree.nodes[id]
  if (try tree.tie_at(phase, id)).is_vouched_for() { return none }
  is_outsider = node.slots.map(
    slot => slot.feeder is none and not phase.origins.has(slot.entrant else return false)
  )
  if is_outsider[0] == is_outsider[1] { none } else { is_outsider.find(false) }
}

// Whether the tie that feeds one side of a node is a win over an outsider, which puts its winner a
// round ahead of the other side. With no groups, that could be a seed's first tie, so the winner's
// previous tie also has to be much nearer in time to the rest of that round.
fn is_extra_round(tree: Bracket, phase: Phase, dates: Calendar, id: NodeId, side: Size) -> Bool {
  slots = tree.nodes[id].slots
  feeder = slots[side].feeder else return false
  tie = tree.nodes[feeder]
  regular = tie.slots[regular_side(tree, phase, feeder) else return false]
  if tie.winner != regular.entrant or tie.height <= tree.height_of(slots[1 - side].feeder) {
    return false
  }

  // A missing tie may have the outsider, who won by the scores, though the other side played again.
  if slots[side].entrant is not none and slots[side].entrant != regular.entrant { return false }

  if not phase.origins.is_empty() { return true }
  round_day = dates.day_before(id, 1, :earlier) else panic("the tie itself is in that round")
  previous = tree.nodes[regular.feeder else return false]
  previous.tie is not none and 2 * (previous.day - round_day).abs() < (tie.day - round_day).abs()
}

// Makes the tie in a seat give way to whatever fed its regular side.
fn bypass(edit tree: Bracket, phase: Phase, id: NodeId, side: Size) {
  friendly = tree.nodes[id].slots[side].feeder else panic("the seat has a tie")
  regular = regular_side(tree, phase, friendly) else panic("it's against an outsider")
  tree.nodes[id].slots[side].feeder = tree.nodes[friendly].slots[regular].feeder
}

pub fn remove_between_rounds(edit tree: Bracket, phase: Phase) {
  dates = Calendar(tree)

  // Feeders go first, so that their heights are settled.
  for id in reverse tree.tree_at(exit) {
    if id == exit { break }
    for side in 0..2 {
      while is_extra_round(tree, phase, dates, id, side) { bypass(edit tree, phase, id, side) }
    }

    tree.adopt_feeders(id)
  }
}

// A champion's later friendlies look like further finals. They're told from a ladder of challengers
// by the groups, or by the true final beneath them, which has a tie on either side.
pub fn remove_after_final(edit tree: Bracket, phase: Phase) {
  if not phase.is_closing() { return }
  var final = tree.feeders_of(exit).first()
  while final is some(id) and regular_side(tree, phase, id) is some(side) {
    final = tree.nodes[id].slots[side].feeder
  }

  if phase.origins.is_empty() and tree.feeders_of(final else return).size < 2 { return }
  tree.lead_out(if final is some(id) { [id] } else { [] })
}
