// Shows the final as missing, where a tie is for third place and no other is left to be the final.
import ./bracket { Bracket, Node, NodeId, Slot, exit }
import ./phases { Phase }
import ./schedule { Entrant }
import ./ties { Tie }

fn end_with_gap(edit tree: Bracket, take slots: List<Slot>, day: Int) {
  final = tree.add(Node { tie: none, slots, day })
  tree.lead_out([final])
}

// The last of these nodes in which an entrant played.
fn last_with(tree: Bracket, nodes: [NodeId], entrant: Entrant) -> NodeId? {
  nodes.last_where(id => tree.nodes[id].slots.any(slot => slot.entrant == entrant))
}

// The final's slot for the other side of this entrant's semi-final.
fn slot_beyond(tree: Bracket, semi_final: NodeId, entrant: Entrant) -> Slot {
  other = tree.nodes[semi_final].slots.first_where(slot => slot.entrant != entrant)
  Slot { entrant: other?.entrant, feeder: semi_final }
}

// Adds the semi-final that an entrant lost, and returns the final's slot for it. The opponent is
// known if just one of `spare` came as far as the entrant did.
fn add_semi_final(edit tree: Bracket, own: Slot, spare: [NodeId], day: Int) -> Slot {
  var rival = Slot { entrant: none }
  if spare.filter(id => tree.nodes[id].height == tree.height_of(own.feeder)) is [other] {
    rival = Slot { entrant: tree.nodes[other].winner, feeder: other }
  }

  Slot { entrant: none, feeder: tree.add(Node { tie: none, slots: [own, rival], day }) }
}

// Whoever plays for third place lost a semi-final, so that tie wasn't the final.
pub fn add_after_semi_finals(edit tree: Bracket, phase: Phase) {
  third_place = phase.ties[phase.noted(:third_place) else return]
  if phase.noted(:final) is not none { return }
  ends = (tree.roots() + tree.feeders_of(exit)).sorted()
  arrivals =
    third_place.sides.map(side => Slot { entrant: side, feeder: last_with(tree, ends, side) })
  semi_finals = arrivals.filter_map(it => if tree.nodes[try it.feeder].winner == it.entrant {
    none
  } else {
    it.feeder
  })

  if semi_finals.is_empty() or arrivals[0].feeder == arrivals[1].feeder { return }
  if not tree.feeders_of(exit).all(final => semi_finals.has(final)) { return }

  spare = ends.filter(id => arrivals.all(it => it.feeder != id))
  day = tree.nodes[semi_finals[0]].day
  var slots = List<Slot>()
  for at, own in arrivals {
    slots.push(
      if own.feeder is some(last) and semi_finals.has(last) {
        slot_beyond(tree, last, third_place.sides[at])
      } else {
        add_semi_final(edit tree, own, spare, day)
      }
    )
  }

  end_with_gap(edit tree, slots, third_place.first_day())
}

// Whether it's noted as a tie, and is between the third and the fourth of a single group.
fn is_third_against_fourth(phase: Phase, tie: Tie) -> Bool {
  tie.is_vouched_for()
    and phase.has_single_group()
    and tie.sides.filter_map(side => phase.origins.get(side)?.position).sorted() == [3, 4]
}

// A final that had no semi-finals, and the day of the tie for third place that shows it.
data LostFinal { finalists: [Entrant?; 2], day: Int }

// By a note, it was between the best two others in one group, or the best in each of two.
fn shown_by_note(phase: Phase) -> LostFinal? {
  id = phase.noted(:third_place)
    else phase.ties.find_where(tie => is_third_against_fourth(phase, tie))
  third_place = phase.ties[try id]
  tables = phase.origins.keys()
    .filter(entrant => not third_place.sides.has(entrant))
    .sorted_by(entrant => (phase.origins[entrant].group, phase.origins[entrant].position))
    .group_by(entrant => phase.origins[entrant].group)
    .values()
  finalists: [Entrant?; 2] = match tables {
    [[first, second, ..]] => [first, second]
    [[_]] => return none  // A group of three has too few.
    [[first, ..], [second, ..]] => [first, second]
    else => [none, none]
  }

  LostFinal { finalists, day: third_place.first_day() }
}

// If two groups' runners-up met, then so did their winners.
fn shown_by_runners_up(phase: Phase) -> LostFinal? {
  [a, b] =
    phase.origins.keys().filter(entrant => phase.origins[entrant].position == 1) else return none
  if phase.origins[a].group == phase.origins[b].group { return none }
  third_place =
    try phase.ties.first_where(tie => tie.sides.all(side => phase.origins.get(side)?.position == 2))
  LostFinal { finalists: [a, b], day: third_place.first_day() }
}

// Gives an empty bracket a missing final, if a tie for third place shows that one was played.
pub fn add_after_groups(edit tree: Bracket, phase: Phase) {
  if not phase.is_closing() or not tree.nodes[exit].slots.is_empty() { return }
  lost = (shown_by_note(phase) else shown_by_runners_up(phase)) else return
  end_with_gap(edit tree, lost.finalists.map(entrant => Slot { entrant }), lost.day)
}
