// Finds missing ties whose losers hadn't played before, as in the first round. They cut off no
// orphan, and only look like byes, so it takes other evidence to tell that they were played.
import ./bracket { Bracket, Node, Seat, Slot, exit }
import ./missing_ties
import ./phases { Phase }
import ./rounds { Bye, Round }
import ./runs { Role }
import ./schedule { Entrant }

// The seats in a round that no earlier tie feeds.
fn unfed_seats(tree: Bracket, round: Round) -> List<Seat> {
  var seats = List<Seat>()
  for node in round.nodes {
    for side, slot in tree.nodes[node].slots {
      if slot.feeder is none { seats.push(Seat { node, side }) }
    }
  }

  seats
}

fn entrants_in(tree: Bracket, round: Round) -> List<Entrant> {
  round.nodes.flat_map(id => tree.nodes[id].slots.filter_map(slot => slot.entrant))
}

fn replace_bye(edit tree: Bracket, phase: Phase, bye: Bye, round: Round, opponent: Entrant?) {
  day = bye.day else tree.nodes[round.nodes[0]].day
  missing_ties.insert(edit tree, phase, bye.seat, Slot { entrant: opponent }, day)
}

// Someone who meets a beaten semi-finalist, and isn't in the bracket, lost the other semi-final.
fn find_semi_final(edit tree: Bracket, phase: Phase, roles: [Role]) {
  [final, semi_finals, ..] = rounds.from_last(tree) else return
  [bye] = semi_finals.byes else return
  finalists = entrants_in(tree, final)
  loser =
    entrants_in(tree, semi_finals).first_where(entrant => not finalists.has(entrant)) else return
  inside = tree.entrants_at(exit)
  for id, tie in phase.ties {
    if roles[id] is not :consolation or not tie.sides.has(loser) { continue }
    other = tie.opponent_of(loser)
    if not inside.has(other) and (phase.origins.is_empty() or phase.origins.has(other)) {
      return replace_bye(edit tree, phase, bye, semi_finals, other)
    }
  }
}

// If two groups' runners-up met, then so did their winners.
fn find_final(edit tree: Bracket, phase: Phase) {
  if not tree.nodes[exit].slots.is_empty() { return }
  [a, b] = phase.origins.keys().filter(entrant => phase.origins[entrant].position == 1) else return
  if phase.origins[a].group == phase.origins[b].group { return }
  third_place = phase.ties.first_where(
    tie => tie.sides.all(side => phase.origins.get(side)?.position == 2)
  ) else return
  final = tree.add(Node {
    tie: none,
    slots: [Slot { entrant: a }, Slot { entrant: b }],
    day: third_place.first_day(),
  })

  tree.lead_out([final])
}

// Whether one of `others` did at least as well in the groups, and so would have earned a bye too.
fn is_matched(phase: Phase, entrant: Entrant, others: [Entrant]) -> Bool {
  own = phase.origins.get(entrant) else return false
  others.any(
    other => phase.origins.get(other) is some(theirs)
      and theirs.position <= own.position
      and not (theirs.group == own.group and own.may_have_won)
  )
}

// After groups, byes go to the best finishers. A rare one that goes to anyone else is a missing
// tie.
fn find_unearned(edit tree: Bracket, phase: Phase) {
  [second, first] = rounds.from_last(tree).last_items(2) else return
  seats = unfed_seats(tree, second)
  if seats.size > 1 and seats.size >= first.nodes.size { return }
  players = entrants_in(tree, first)
  for bye in first.byes {
    if is_matched(phase, bye.entrant, players) { replace_bye(edit tree, phase, bye, first, none) }
  }
}

// Whether one of `others` has as many points in the entrant's own group.
fn is_equaled(phase: Phase, entrant: Entrant, others: [Entrant]) -> Bool {
  own = phase.origins.get(entrant) else return false
  others.any(
    other => phase.origins.get(other) is some(theirs)
      and theirs.group == own.group
      and theirs.points >= own.points
  )
}

// Once an entrant has played a tie, an unearned bye is a missing tie however many there are. And no
// tie-break put it above someone who only begins in this round.
fn find_skipped(edit tree: Bracket, phase: Phase) {
  if phase.origins.is_empty() { return }
  for round in reverse rounds.from_last(tree) {
    players = entrants_in(tree, round)
    seeds = unfed_seats(tree, round).filter_map(seat => tree.slot_at(seat).entrant)
    for bye in round.byes {
      if tree.slot_at(bye.seat).feeder is none { continue }
      if is_matched(phase, bye.entrant, players) or is_equaled(phase, bye.entrant, seeds) {
        replace_bye(edit tree, phase, bye, round, none)
      }
    }
  }
}

pub fn replace_with_gaps(edit tree: Bracket, phase: Phase, roles: [Role]) {
  if phase.is_closing() {
    find_final(edit tree, phase)
    find_semi_final(edit tree, phase, roles)
  }

  find_skipped(edit tree, phase)
  find_unearned(edit tree, phase)
}
