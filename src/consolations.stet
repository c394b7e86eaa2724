// Tells who lost a round's missing tie. If all the other losers of that round play for places, it's
// the one who joins them from outside the bracket.
import ./bracket { Bracket, exit }
import ./phases { Phase }
import ./rounds { Round }
import ./runs { Role }
import ./schedule { Entrant }

data Meeting { day: Int, opponent: Entrant }

pub type Consolations {
  meetings: Map<Entrant, List<Meeting>> = Map(),  // Each entrant's ties in which a side was out
  groups: List<List<Entrant>>,                    // The members of each placement group
  outside: Set<Entrant> = Set(),                  // Those who could have lost a missing tie
}

pub fn Consolations.new(phase: Phase, roles: [Role], tree: Bracket) -> Consolations {
  var found = Consolations { groups: phase.placement_groups }
  for id, tie in phase.ties {
    if roles[id] is not :consolation { continue }
    for side in tie.sides {
      meeting = Meeting { day: tie.first_day(), opponent: tie.opponent_of(side) }
      found.meetings.get_or_insert(side, []).push(meeting)
    }
  }

  inside = tree.entrants_at(exit)
  for entrant in found.meetings.keys() + found.groups.flat_map(members => members) {
    if not inside.has(entrant) and (phase.origins.is_empty() or phase.origins.has(entrant)) {
      _ = found.outside.add(entrant)
    }
  }

  found
}

// Each loser of a round, and whom it met afterward, in order.
fn Consolations.opponents_after(self, tree: Bracket, round: Round) -> Map<Entrant, List<Entrant>> {
  var found = Map<Entrant, List<Entrant>>()
  for id in round.nodes {
    node = tree.nodes[id]
    next = tree.nodes[node.parent else panic("it's in the bracket")]
    for entrant in node.slots.filter_map(slot => slot.entrant) {
      if next.slots.any(slot => slot.entrant == entrant) { continue }
      edit opponents = found.get_or_insert(entrant, [])
      own = @meetings.get(entrant) else continue
      opponents = own.filter(it => it.day > node.day).map(it => it.opponent)
    }
  }

  found
}

// Returns the newcomer, if each of the losers next meets another of them, but for one who meets it.
fn Consolations.newcomer_in_ties(self, losers: Map<Entrant, List<Entrant>>) -> Entrant? {
  var losers_met = Map<Entrant, Int>()
  for _, opponents in losers {
    for opponent in Set.of(opponents) {
      if @outside.has(opponent) { losers_met.increment(opponent) }
    }
  }

  // Beside someone who plays on with them, an outsider who meets just one only played a friendly.
  if losers_met.any((_, count) => count > 1) { losers_met.retain((_, count) => count > 1) }
  var newcomers = List<Entrant>()
  for _, opponents in losers {
    first = try opponents.first_where(it => losers.has(it) or losers_met.has(it))
    if not losers.has(first) { newcomers.push(first) }
  }

  if newcomers is [newcomer] { newcomer } else { none }
}

// Returns the newcomer, if the losers are all in placement groups, and it's the only other there.
fn Consolations.newcomer_in_groups(self, losers: Set<Entrant>) -> Entrant? {
  members =
    @groups.filter(members => members.any(it => losers.has(it))).flat_map(members => members)
  [newcomer] = members.filter(it => not losers.has(it)) else return none
  if members.size == losers.size + 1 and @outside.has(newcomer) { newcomer } else { none }
}

// The one entrant from outside the bracket with whom all of a round's losers play for places.
pub fn Consolations.newcomer_after(self, tree: Bracket, round: Round) -> Entrant? {
  losers = @opponents_after(tree, round)
  @newcomer_in_ties(losers) else @newcomer_in_groups(Set.of(losers.keys()))
}
