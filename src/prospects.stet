// Weighs the two ways on from a level tie. Its loser may go on to meet others who also lost a
// shoot-out, and so look unbeaten, but those ties make a smaller bracket than the true one.
import ./phases { Phase, TieId }
import ./schedule { Entrant }

// A bracket in which nobody plays on after a defeat. Of two, the greater is likelier to be for the
// title, and if they're alike, that's the one that ends later.
pub data Prospect {
  size: Size,         // How many ties it has
  is_unbroken: Bool,  // Whether its entrants met nobody else on the way
  final: TieId,
}

pub Prospect is Ordered

pub const nothing = Prospect { size: 0, is_unbroken: false, final: 0 }

// For each side of each tie, the best bracket that it could have gone on to from there, if any.
pub fn find(phase: Phase, is_lone_leg: [Bool]) -> Map<(TieId, Entrant), Prospect> {
  var best = Map<TieId, Prospect>(), steps = List<(TieId, Entrant, TieId)>()
  var latest = Map<Entrant, TieId>(), beaten = Set<Entrant>(), strayed = Set<Entrant>()
  for id, tie in phase.ties {
    if tie.sides.any(side => beaten.has(side)) {
      strayed.extend(tie.sides)
    } else {
      feeders = tie.sides.filter_map(side => best[try latest.get(side)])
      best[id] = Prospect {
        // Rematches can count a tie twice over, and again in each round.
        size: min(1 + feeders.sum(it => it.size), phase.ties.size),
        is_unbroken: feeders.all(it => it.is_unbroken)
          and not tie.sides.any(side => strayed.has(side)),
        final: id,
      }

      for side in tie.sides {
        if latest.get(side) is some(from) { steps.push((from, side, id)) }
        latest[side] = id
      }
    }

    if not is_lone_leg[id] and tie.winner() is some(winner) { beaten.add(tie.opponent_of(winner)) }
  }

  for (from, _, to) in reverse steps { best[from] = max(best[from], best[to]) }
  Map.of(steps, ((from, side, to)) => ((from, side), best[to]))
}
