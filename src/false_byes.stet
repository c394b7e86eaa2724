// Finds missing ties whose losers hadn't played before, as in the first round. They cut off no
// orphan, and only look like byes, so it takes other evidence to tell that they were played.
import ./bracket { Bracket, Seat, Slot }
import ./consolations { Consolations }
import ./missing_ties
import ./phases { Phase }
import ./rounds { Bye, Round }
import ./runs { Role }
import ./schedule { Entrant }

// The seats in a round that no earlier tie feeds.
fn unfed_seats(tree: Bracket, round: Round) -> List<Seat> {
  var seats = List<Seat>()
  for node in round.nodes {
    for side, slot in tree.nodes[node].slots {
      if slot.feeder is none { seats.push(Seat { node, side }) }
    }
  }

  seats
}

fn entrants_in(tree: Bracket, round: Round) -> List<Entrant> {
  round.nodes.flat_map(id => tree.nodes[id].slots.filter_map(slot => slot.entrant))
}

fn has_played(tree: Bracket, bye: Bye) -> Bool { tree.slot_at(bye.seat).feeder is not none }

fn replace_bye(edit tree: Bracket, phase: Phase, bye: Bye, round: Round, opponent: Entrant?) {
  day = bye.day else tree.nodes[round.nodes[0]].day
  missing_ties.insert(edit tree, phase, bye.seat, Slot { entrant: opponent }, day)
}

// Whether one of `others` did at least as well in the groups, and so would have earned a bye too.
fn is_matched(phase: Phase, entrant: Entrant, others: [Entrant]) -> Bool {
  own = phase.origins.get(entrant) else return false
  others.any(
    other => phase.origins.get(other) is some(theirs)
      and theirs.position <= own.position
      and not (theirs.group == own.group and own.may_have_won)
  )
}

// Whether one of `others` has as many points in the entrant's own group.
fn is_equaled(phase: Phase, entrant: Entrant, others: [Entrant]) -> Bool {
  own = phase.origins.get(entrant) else return false
  others.any(
    other => phase.origins.get(other) is some(theirs)
      and theirs.group == own.group
      and theirs.points >= own.points
  )
}

// The byes in a round that the groups don't explain. No tie-break put an entrant who has played a
// tie above one who only begins in this round.
fn unearned_byes(tree: Bracket, phase: Phase, round: Round) -> List<Bye> {
  players = entrants_in(tree, round)
  seeds = unfed_seats(tree, round).filter_map(seat => tree.slot_at(seat).entrant)
  round.byes.filter(
    bye => is_matched(phase, bye.entrant, players)
      or (has_played(tree, bye) and is_equaled(phase, bye.entrant, seeds))
  )
}

// After groups, byes go to the best finishers. A rare one that goes to anyone else is a missing
// tie.
fn find_unearned(edit tree: Bracket, phase: Phase) {
  [second, first] = rounds.from_last(tree).last_items(2) else return
  seats = unfed_seats(tree, second)
  if seats.size > 1 and seats.size >= first.nodes.size { return }
  for bye in unearned_byes(tree, phase, first) {
    // A missing tie's loser keeps its bye. Nothing would show that it won a tie before that one.
    if tree.is_seen_at(phase, bye.seat.node, bye.entrant) {
      replace_bye(edit tree, phase, bye, first, none)
    }
  }
}

// Once an entrant has played a tie, an unearned bye is a missing tie however many there are.
fn find_skipped(edit tree: Bracket, phase: Phase) {
  if phase.origins.is_empty() { return }
  for round in reverse rounds.from_last(tree) {
    if not round.byes.any(bye => has_played(tree, bye)) { continue }
    for bye in unearned_byes(tree, phase, round) {
      if has_played(tree, bye) { replace_bye(edit tree, phase, bye, round, none) }
    }
  }
}

// The one bye in a round that could be a missing tie, if that's clear. Before the semi-finals, a
// lone tie's loser may just have played a friendly, so there the groups have to show it.
fn doubtful_bye(tree: Bracket, phase: Phase, round: Round, to_go: Size) -> Bye? {
  if round.byes is [only] and (to_go == 1 or round.nodes.size > 1) { return only }

  // Whoever could have won its group may have earned a bye by a tie-break.
  [unearned] = unearned_byes(tree, phase, round)
      .filter(bye => not phase.origins[bye.entrant].may_have_won)
    else return none
  unearned
}

// Whoever joins a round's losers from outside the bracket lost a tie in it.
fn find_by_losers(edit tree: Bracket, phase: Phase, roles: [Role]) {
  var its_rounds = rounds.from_last(tree), afterward = Consolations(phase, roles, tree)
  for to_go in 1..its_rounds.size {
    round = its_rounds[to_go]
    loser = afterward.newcomer_after(tree, round) else continue
    bye = doubtful_bye(tree, phase, round, to_go) else continue
    replace_bye(edit tree, phase, bye, round, loser)
    its_rounds = rounds.from_last(tree)
    afterward = Consolations(phase, roles, tree)
  }
}

pub fn replace_with_gaps(edit tree: Bracket, phase: Phase, roles: [Role]) {
  if phase.is_closing() { find_by_losers(edit tree, phase, roles) }
  find_skipped(edit tree, phase)
  find_unearned(edit tree, phase)
}
