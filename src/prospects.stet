// Weighs the two ways on from a level tie. Its loser may go on to meet others who also lost a
// shoot-out, and so look unbeaten. But that bracket ends sooner than the true one, or else its
// entrants spend a round against someone who was plainly beaten.
import ./phases { Phase, TieId }
import ./schedule { Entrant }

// A bracket in which nobody plays on after a defeat. Of two, the greater is likelier to be for the
// title, and if they're alike, that's the one that ends later.
pub data Prospect {
  is_unbroken: Bool,  // Whether none of its entrants met a beaten side in place of a round
  rounds: Size,
  final: TieId,
}

pub Prospect is Ordered

const nothing = Prospect { is_unbroken: true, rounds: 0, final: 0 }

// One side of a tie, and what it has played so far.
data Arrival { through: Prospect, has_met_beaten: Bool, has_only_one_tie: Bool }

// Whether its match with a beaten side was more than a friendly between two rounds.
fn Arrival.was_consoled(self, other: Arrival) -> Bool {
  @has_met_beaten and (other.has_met_beaten or @through.rounds < other.through.rounds)
}

// The bracket that ends with a tie. A side's only tie may be a friendly, so it adds no round.
fn ending_with(final: TieId, a: Arrival, b: Arrival) -> Prospect {
  before = max(a.through.rounds, b.through.rounds)
  Prospect {
    rounds: if before > 0 and (a.has_only_one_tie or b.has_only_one_tie) {
      before
    } else {
      before + 1
    },
    is_unbroken: a.through.is_unbroken
      and b.through.is_unbroken
      and not a.was_consoled(b)
      and not b.was_consoled(a),
    final,
  }
}

// For each side of each tie, the best bracket that it could have gone on to from there, if any.
pub fn find(
  phase: Phase,
  may_lack_game: [Bool],
  has_only_one_tie: fn(Entrant) -> Bool,
) -> Map<(TieId, Entrant), Prospect> {
  var best = Map<TieId, Prospect>(), steps = List<(TieId, Entrant, TieId)>()
  var latest = Map<Entrant, TieId>(), beaten = Set<Entrant>(), met_beaten = Set<Entrant>()
  for id, tie in phase.ties {
    if tie.sides.any(side => beaten.has(side)) or tie.noted_stage == :third_place {
      met_beaten.extend(tie.sides)
    } else {
      arrivals = tie.sides.map(side => Arrival {
        through: latest.get(side).map(from => best[from]) else nothing,
        has_met_beaten: met_beaten.has(side),
        has_only_one_tie: has_only_one_tie(side),
      })

      best[id] = ending_with(id, arrivals[0], arrivals[1])
      for side in tie.sides {
        if latest.get(side) is some(from) { steps.push((from, side, id)) }
        latest[side] = id
      }
    }

    if not may_lack_game[id] and tie.winner() is some(winner) {
      beaten.add(tie.opponent_of(winner))
    }
  }

  for (from, _, to) in reverse steps { best[from] = max(best[from], best[to]) }
  Map.of(steps, ((from, side, to)) => ((from, side), best[to]))
}
