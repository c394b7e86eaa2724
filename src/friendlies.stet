// Keeps friendlies against outsiders out of a knockout. One looks like an extra round, which gives
// everyone else a bye, or makes a beaten side seem to have played on.
//
// Nothing marks an outsider, so each rule has its own test for one, by what's known at that point.
// A friendly that's noted never gets this far. The rules for the others apply in this order:
//
// 1. `late_friendlies.leave_over` is rule 13, and comes before anything is read. It's for a beaten
//    side's match, days after all the rest, against a newcomer who has no other in the tournament.
// 2. `drop_stragglers` comes before the knockout after the last groups is read. It's for anyone's
//    match, days after the other ties, against a side that `has_only_one_game`.
// 3. `Tracker.gives_way`, in runs.stet, applies as the ties get their winners. It's for a tie that
//    overlaps the next, against a side that `Paths.has_only_one_tie`.
// 4. `remove_between_rounds` and then `remove_after_final` go by the bracket's shape. They're for a
//    tie that makes an extra round, against a side that `comes_from_nowhere`.
import ./bracket { Bracket, NodeId, Slot, exit }
import ./calendar { Calendar }
import ./phases { Phase }
import ./schedule { Entrant, stagger_days }

// Whether it's in no group, and has just one game in the phase's ties, which `played` counts.
fn has_only_one_game(phase: Phase, played: Map<Entrant, Int>, entrant: Entrant) -> Bool {
  played[entrant] == 1 and not phase.grouped.has(entrant)
}

// After the last groups, takes out such a side's game if it comes when the other ties are over. It
// would make a bracket look larger, or a level tie's loser seem to have gone on.
pub fn drop_stragglers(edit phase: Phase) {
  if not phase.is_closing() or phase.origins.is_empty() { return }
  var played = Map<Entrant, Int>()
  for tie in phase.ties {
    for side in tie.sides { played.get_or_insert(side, 0) += tie.games.size }
  }

  others = phase.ties.filter(
    tie => tie.is_vouched_for() or not tie.sides.any(side => has_only_one_game(phase, played, side))
  )
  end = others.map(tie => tie.last_day()).max() else return
  phase.ties.retain(tie => tie.first_day() <= end + stagger_days)
}

// Whether neither an earlier tie nor a group leads a slot's entrant there.
fn comes_from_nowhere(phase: Phase, slot: Slot) -> Bool {
  slot.feeder is none and not phase.origins.has(slot.entrant else return false)
}

// If just one side of this tie comes from nowhere, returns the position of the other.
fn regular_side(tree: Bracket, phase: Phase, id: NodeId) -> Size? {
  if (try tree.tie_at(phase, id)).is_vouched_for() { return none }
  from_nowhere = tree.nodes[id].slots.map(slot => comes_from_nowhere(phase, slot))
  if from_nowhere[0] == from_nowhere[1] { none } else { from_nowhere.find(false) }
}

// Whether the tie that feeds one side of a node is a win over an outsider, which puts its winner a
// round ahead of the other side. With no groups, that could be a seed's first tie, so the winner's
// previous tie also has to be much nearer in time to the rest of that round.
fn is_extra_round(tree: Bracket, phase: Phase, dates: Calendar, id: NodeId, side: Size) -> Bool {
  slots = tree.nodes[id].slots
  feeder = slots[side].feeder else return false
  tie = tree.nodes[feeder]
  regular = tie.slots[regular_side(tree, phase, feeder) else return false]
  if tie.winner != regular.entrant or tie.height <= tree.height_of(slots[1 - side].feeder) {
    return false
  }

  // A missing tie may have the outsider, who won by the scores, though the other side played again.
  if slots[side].entrant is not none and slots[side].entrant != regular.entrant { return false }

  if not phase.origins.is_empty() { return true }
  round_day = dates.day_before(id, 1, :earlier) else panic("the tie itself is in that round")
  previous = tree.nodes[regular.feeder else return false]
  previous.tie is not none and 2 * (previous.day - round_day).abs() < (tie.day - round_day).abs()
}

// Makes the tie in a seat give way to whatever fed its regular side.
fn bypass(edit tree: Bracket, phase: Phase, id: NodeId, side: Size) {
  friendly = tree.nodes[id].slots[side].feeder else panic("the seat has a tie")
  regular = regular_side(tree, phase, friendly) else panic("it's against an outsider")
  tree.nodes[id].slots[side].feeder = tree.nodes[friendly].slots[regular].feeder
}

// Takes out each win over an outsider that would be an extra round.
pub fn remove_between_rounds(edit tree: Bracket, phase: Phase) {
  dates = Calendar(tree)

  // Feeders go first, so that their heights are settled.
  for id in reverse tree.tree_at(exit) {
    if id == exit { break }
    for side in 0..2 {
      while is_extra_round(tree, phase, dates, id, side) { bypass(edit tree, phase, id, side) }
    }

    tree.adopt_feeders(id)
  }
}

// A champion's later friendlies look like further finals. They're told from a ladder of challengers
// by the groups, or by the true final beneath them, which has a tie on either side.
pub fn remove_after_final(edit tree: Bracket, phase: Phase) {
  if not phase.is_closing() { return }
  var final = tree.feeders_of(exit).first()
  while final is some(id) and regular_side(tree, phase, id) is some(side) {
    final = tree.nodes[id].slots[side].feeder
  }

  if phase.origins.is_empty() and tree.feeders_of(final else return).size < 2 { return }
  tree.lead_out(if final is some(id) { [id] } else { [] })
}
