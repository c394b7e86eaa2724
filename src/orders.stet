// The orders that a group's organizers may have ranked it in.
import ./phases { Phase }
import ./schedule { Entrant }

// There can be more orders than could ever be tried, so a search has only so much work to spend.
pub data Budget { steps: Int }

// Weighing an order takes a step for each member, so the allowance grows as the groups' games do.
pub fn Budget.new(phase: Phase) -> Budget {
  groups = phase.origins.values().group_by(origin => origin.group).values()
  Budget { steps: 50_000 + 30 * groups.sum(members => members.size * members.size) }
}

// Some entrants who fill the positions from `first` on.
pub data Block { first: Int, members: List<Entrant> }

// A group's order, of which only the blocks are settled so far.
pub data Order {
  points: Map<Entrant, Int>,  // The members are in their likeliest order, so the points go down.
  gaps: List<[Entrant; 2]>,
  win_points: Int,
  blocks: List<Block> = [],
}

fn Order.has_room_for(self, block: Block) -> Bool {
  end = block.first + block.members.size
  end - 1 <= @points.size
    and @blocks.all(other => end <= other.first or other.first + other.members.size <= block.first)
}

// The fewest and the most points that a member can end with.
data Tally { least: Int, most: Int }

fn descending(tallies: [Tally]) -> List<Tally> {
  (leasts, mosts) = (tallies.map(it => it.least).sorted(), tallies.map(it => it.most).sorted())
  List.filled_by(tallies.size, at => Tally { least: leasts[at], most: mosts[at] }).reversed()
}

// Whether the blocks' members could have the points for their positions. This is exact once each
// tally is one number. Until then it can say yes wrongly, but never no.
fn Order.could_hold(self, tallies: Map<Entrant, Tally>, edit budget: Budget) -> Bool {
  budget.steps -= tallies.size
  var by_position = descending(tallies.values())
  for block in @blocks {
    for at, own in descending(block.members.map(member => tallies[member])) {
      edit tally = by_position[block.first - 1 + at]
      tally = Tally { least: max(tally.least, own.least), most: min(tally.most, own.most) }
    }
  }

  var ceiling = Int.max_value()
  by_position.all(tally => {
    ceiling = min(ceiling, tally.most)
    tally.least <= ceiling
  })
}

// What each side would earn from a missing game.
type Outcome = List<(Entrant, Int)>

// Each missing game's outcomes. The games that matter most to the blocks come first, and so do the
// outcomes that suit them best.
fn Order.outcomes(self) -> List<List<Outcome>> {
  (positions, settled) = (@positions(), Set.of(@blocks.flat_map(block => block.members)))
  @gaps
    .map(gap => gap.sorted_by(side => positions[side]))
    .sorted_by(gap => (not gap.any(side => settled.has(side)), positions[gap[0]]))
    .map(gap => {
      results: List<(Int, Int)> = if gap.any(side => settled.has(side)) {
        [(@win_points, 0), (1, 1), (0, @win_points)]
      } else {
        [(1, 1), (0, @win_points), (@win_points, 0)]
      }

      results.map(((higher, lower)) => [(gap[0], higher), (gap[1], lower)])
    })
}

// Counts an outcome toward the tallies, or with a `sign` of -1 takes it back.
fn Order.suppose(self, edit tallies: Map<Entrant, Tally>, outcome: Outcome, sign: Int) {
  for (side, earned) in outcome {
    tallies[side].least += sign * earned
    tallies[side].most -= sign * (@win_points - earned)
  }
}

// Whether the blocks go by the known points, or would with some result for each missing game. Those
// results are only supposed, and never leave this function.
fn Order.is_possible(self, edit budget: Budget) -> Bool {
  var tallies = Map.of(@points.keys(), it => (it, Tally { least: @points[it], most: @points[it] }))
  if @could_hold(tallies, edit budget) { return true }
  for gap in @gaps {
    for side in gap { tallies[side].most += @win_points }
  }

  if not @could_hold(tallies, edit budget) { return false }
  var games = @outcomes()

  // The game that last had no outcome left. It goes next, since it's likely to again.
  var stuck = 0
  var supposed = List<Size>(), next = 0  // Which outcome each game has so far, and the next to try
  while supposed.size < games.size and budget.steps > 0 {
    if games[supposed.size].get(next) is some(outcome) {
      @suppose(edit tallies, outcome, 1)
      supposed.push(next)
      next = 0
      if @could_hold(tallies, edit budget) {
        if stuck > supposed.size { games.swap(stuck, supposed.size) }
        stuck = min(stuck, supposed.size)
        continue
      }
    } else {
      stuck = max(stuck, supposed.size)
    }

    last = supposed.pop() else return false
    @suppose(edit tallies, games[supposed.size][last], -1)
    next = last + 1
  }

  supposed.size == games.size
}

// Settles a block, unless that has to put someone above an entrant with more points.
pub fn Order.try_add(edit self, take block: Block, edit budget: Budget) -> Bool {
  if not @has_room_for(block) { return false }
  @blocks.push(block)
  if @is_possible(edit budget) { return true }
  _ = @blocks.pop()
  false
}

// Gives each member a position of its own. Those in no block take the free ones, in order.
pub fn Order.positions(self) -> Map<Entrant, Int> {
  var found = Map<Entrant, Int>()
  for block in @blocks {
    for at, member in block.members { found[member] = block.first + at }
  }

  taken = Set.of(found.values())
  free = List.filled_by(@points.size, at => at + 1).filter(position => not taken.has(position))
  for at, member in @points.keys().filter(it => not found.has(it)) { found[member] = free[at] }
  found
}
