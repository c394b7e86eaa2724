// When each round of a bracket was played, as a yardstick for a tie that may be in the wrong one.
import ./bracket { Bracket, NodeId, exit }

// A node's depth is its number of steps from the exit.
pub type Calendar { depths: Map<NodeId, Size>, days: List<List<Int>> }

pub fn Calendar.new(tree: Bracket) -> Calendar {
  var depths = Map<NodeId, Size>(), days = List<List<Int>>()
  depths[exit] = 0
  for id in tree.tree_at(exit) {
    depth = depths[id]
    days.grow_to(depth + 1, [])
    days[depth].push(tree.nodes[id].day)
    for feeder in tree.feeders_of(id) { depths[feeder] = depth + 1 }
  }

  for edit round in days { round.sort() }
  Calendar { depths, days }
}

// Of two middle days, this picks the one that a single tie that's out of place can't have set.
pub type Median = earlier | later

// The middle day of the round that's this many before a node's, if there is one.
pub fn Calendar.day_before(self, id: NodeId, rounds: Size, median: Median) -> Int? {
  days = try @days.get(@depths[id] + rounds)
  days[if median == :earlier { (days.size - 1) / 2 } else { days.size / 2 }]
}

pub fn Calendar.first_day(self) -> Int {
  @days.map(round => round[0]).min() else panic("the exit has a day")
}
