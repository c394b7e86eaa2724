// Divides a bracket into rounds, counting back from its end, and finds the byes.
import ./bracket { Bracket, NodeId, Seat }
import ./schedule { Entrant }

pub data Bye {
  entrant: Entrant,
  seat: Seat,  // Where it plays next
  day: Int?,   // When the round was played in its part of the draw, if any tie there shows that
}

pub data Round { nodes: List<NodeId> = [], byes: List<Bye> = [] }

// The day of each round before a node, latest first, as seen along the longest path to it.
pub fn days_before(tree: Bracket, id: NodeId) -> List<Int> {
  var days = List<Int>(), at = id
  while tree.feeders_of(at).max_by(feeder => tree.nodes[feeder].height) is some(tallest) {
    days.push(tree.nodes[tallest].day)
    at = tallest
  }

  days
}

// How many rounds a feeder's winner sat out afterward. A short path could have begun late or had a
// bye in the middle, so the feeder goes in the round whose day is nearest to its own.
fn rounds_sat_out(tree: Bracket, feeder: NodeId, round_days: [Int]) -> Size {
  node = tree.nodes[feeder]
  round_days[..round_days.size - node.height + 1].find_min_by(day => (day - node.day).abs())
    else panic("a feeder is no taller than the tallest")
}

// Returns the rounds from the last to the first, each with its nodes from left to right.
pub fn from_last(tree: Bracket) -> List<Round> {
  var rounds = List.filled(tree.nodes[bracket.exit].height - 1, Round {})
  var feeding_round = Map.of_pairs([(bracket.exit, 0)])
  for id in tree.tree_at(bracket.exit) {
    before = feeding_round[id]
    if id != bracket.exit { rounds[before - 1].nodes.push(id) }
    round_days = days_before(tree, id)
    for side, slot in tree.nodes[id].slots {
      var byes = min(1, rounds.size - before)  // A late starter has one, just before it begins.
      if slot.feeder is some(feeder) {
        byes = rounds_sat_out(tree, feeder, round_days)
        feeding_round[feeder] = before + byes + 1
      }

      entrant = slot.entrant else continue
      seat = Seat { node: id, side }
      for at in 0..byes {
        rounds[before + at].byes.push(Bye { entrant, seat, day: round_days.get(at) })
      }
    }
  }

  rounds
}
