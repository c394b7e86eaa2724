// Tells who won a level tie for the lower places, by the company that its sides keep afterward.
// A round's winners go on to meet only each other, and so do its losers.
import graph
import ./phases { Phase, TieId }
import ./schedule { Entrant }

// Each tie is in the round after the last one that either of its sides played in.
fn into_rounds(phase: Phase, ids: [TieId]) -> List<List<TieId>> {
  var rounds = List<List<TieId>>(), next_round = Map<Entrant, Size>()
  for id in ids {
    sides = phase.ties[id].sides
    round = max(next_round.get(sides[0]) else 0, next_round.get(sides[1]) else 0)
    rounds.grow_to(round + 1, [])
    rounds[round].push(id)
    for side in sides { next_round[side] = round + 1 }
  }

  rounds
}

// How the companies did in one round. A company is named by one of its members.
type Outcomes { rivals: Map<Entrant, List<Entrant>> = Map(), has_won: Map<Entrant, Bool> = Map() }

// Records that a company won, unless more is known already. Its rivals lost, and theirs won.
fn Outcomes.add_winner(edit self, company: Entrant) {
  var waiting: List<(Entrant, Bool)> = [(company, true)]
  while waiting.pop() is some((next, has_won)) {
    if @has_won.has(next) { continue }
    @has_won[next] = has_won
    waiting.extend(@rivals[next].map(rival => (rival, not has_won)))
  }
}

// Returns the winner of each of these ties, where the scores or the later ones show it.
pub fn winners(phase: Phase, ids: [TieId]) -> Map<TieId, Entrant> {
  var found = Map<TieId, Entrant>(), companies = graph.UnionFind.new(), plays_on = Set<Entrant>()
  for round in reverse into_rounds(phase, ids) {
    var outcomes = Outcomes {}
    for id in round {
      tie = phase.ties[id]
      for side in tie.sides {
        rival = companies.find(tie.opponent_of(side))
        outcomes.rivals.get_or_insert(companies.find(side), []).push(rival)
      }
    }

    for winner in round.filter_map(id => phase.ties[id].winner()) {
      outcomes.add_winner(companies.find(winner))
    }

    // With no scores to go by, a side that plays on alone has won.
    for id in round {
      [survivor] = phase.ties[id].sides.filter(side => plays_on.has(side)) else continue
      outcomes.add_winner(companies.find(survivor))
    }

    for id in round {
      tie = phase.ties[id]
      shown = tie.sides.filter(side => outcomes.has_won.get(companies.find(side)) == true)
      if tie.winner() is some(winner) {
        found[id] = winner
      } else if shown is [winner] {
        found[id] = winner
      }
    }

    for id in round {
      sides = phase.ties[id].sides
      _ = companies.union(sides[0], sides[1])
      plays_on.extend(sides)
    }
  }

  found
}
