// The orders that a group's organizers may have ranked it in.
import ./phases { Phase }
import ./schedule { Entrant }

// There can be more orders than could ever be tried, so a search has only so much work to spend.
pub data Budget { steps: Int }

// Weighing an order takes a step for each member, so the allowance grows as the groups' games do.
pub fn Budget.new(phase: Phase) -> Budget {
  groups = phase.origins.values().group_by(origin => origin.group).values()
  Budget { steps: 50_000 + 30 * groups.sum(members => members.size * members.size) }
}

// Some entrants who fill the positions from `first` on.
pub data Block { first: Int, members: List<Entrant> }

// A group's order, of which only the blocks are settled so far.
pub data Order {
  points: Map<Entrant, Int>,  // The members are in their likeliest order, so the points go down.
  blocks: List<Block> = [],
}

fn Order.has_room_for(self, block: Block) -> Bool {
  end = block.first + block.members.size
  end - 1 <= @points.size
    and @blocks.all(other => end <= other.first or other.first + other.members.size <= block.first)
}

// Whether the blocks' members have the points for their positions.
fn Order.is_by_points(self) -> Bool {
  ranked = @points.values()
  @blocks.all(
    block => block.members.map(member => @points[member])
      == ranked[block.first - 1..][..block.members.size]
  )
}

// Settles a block, unless that would put someone above an entrant with more points.
pub fn Order.try_add(edit self, take block: Block, edit budget: Budget) -> Bool {
  budget.steps -= @points.size
  if not @has_room_for(block) { return false }
  @blocks.push(block)
  if @is_by_points() { return true }
  _ = @blocks.pop()
  false
}

// Gives each member a position of its own. Those in no block take the free ones, in order.
pub fn Order.positions(self) -> Map<Entrant, Int> {
  var found = Map<Entrant, Int>()
  for block in @blocks {
    for at, member in block.members { found[member] = block.first + at }
  }

  taken = Set.of(found.values())
  free = List.filled_by(@points.size, at => at + 1).filter(position => not taken.has(position))
  for at, member in @points.keys().filter(it => not found.has(it)) { found[member] = free[at] }
  found
}
