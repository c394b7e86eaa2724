// Shows the final as missing, where a tie is noted as the one for third place and no other is left
// to be the final.
import ./bracket { Bracket, Node, NodeId, Slot, exit }
import ./phases { Phase }
import ./schedule { Entrant }

fn end_with_gap(edit tree: Bracket, take slots: List<Slot>, day: Int) {
  final = tree.add(Node { tie: none, slots, day })
  tree.lead_out([final])
}

// The last of these nodes in which an entrant played.
fn last_with(tree: Bracket, nodes: [NodeId], entrant: Entrant) -> NodeId? {
  nodes.last_where(id => tree.nodes[id].slots.any(slot => slot.entrant == entrant))
}

// The final's slot for whoever beat this entrant in a semi-final, which may be missing too.
fn slot_beyond(edit tree: Bracket, ends: [NodeId], entrant: Entrant, day: Int) -> Slot {
  last = last_with(tree, ends, entrant)
  if last is some(semi_final) and tree.nodes[semi_final].winner != entrant {
    other = tree.nodes[semi_final].slots.first_where(slot => slot.entrant != entrant)
    return Slot { entrant: other?.entrant, feeder: semi_final }
  }

  // Its opponent is known if just one other came as far as it did.
  var rival = Slot { entrant: none }
  if ends.filter(id => id != last and tree.nodes[id].height == tree.height_of(last)) is [other] {
    rival = Slot { entrant: tree.nodes[other].winner, feeder: other }
  }

  gap = tree.add(Node { tie: none, slots: [Slot { entrant, feeder: last }, rival], day })
  Slot { entrant: none, feeder: gap }
}

// Whoever plays for third place lost a semi-final, so that tie wasn't the final.
pub fn add_after_semi_finals(edit tree: Bracket, phase: Phase) {
  third_place = phase.ties[phase.noted(:third_place) else return]
  if phase.noted(:final) is not none { return }
  final = tree.feeders_of(exit).first()
  ends = (tree.roots() + tree.feeders_of(exit)).sorted()
  semi_finals = third_place.sides.filter_map(side => {
    last = try last_with(tree, ends, side)
    if tree.nodes[last].winner == side { none } else { last }
  })

  if semi_finals.is_empty() or (final is some(id) and not semi_finals.has(id)) { return }
  if semi_finals is [a, b] and a == b { return }
  day = tree.nodes[semi_finals[0]].day
  var slots = List<Slot>()
  for side in third_place.sides { slots.push(slot_beyond(edit tree, ends, side, day)) }
  end_with_gap(edit tree, slots, third_place.first_day())
}

// With no semi-finals, it was between the best two others in one group, or the best in each of two.
pub fn add_after_groups(edit tree: Bracket, phase: Phase) {
  third_place = phase.ties[phase.noted(:third_place) else return]
  if not tree.nodes[exit].slots.is_empty() { return }
  tables = phase.origins.keys()
    .filter(entrant => not third_place.sides.has(entrant))
    .sorted_by(entrant => (phase.origins[entrant].group, phase.origins[entrant].position))
    .group_by(entrant => phase.origins[entrant].group)
    .values()
  finalists: [Entrant?; 2] = match tables {
    [[first, second, ..]] => [first, second]
    [[_]] => return  // A group of three has too few.
    [[first, ..], [second, ..]] => [first, second]
    else => [none, none]
  }

  end_with_gap(edit tree, finalists.map(entrant => Slot { entrant }), third_place.first_day())
}
