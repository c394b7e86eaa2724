// Begins an order for each group, from who plays whom after the groups. Those who play for the
// title are settled at the top, and the others who play on are divided into pools.
import graph
import ./bracket { Bracket, NodeId, exit }
import ./orders { Block, Budget, Order }
import ./phases { Phase }
import ./play_offs
import ./runs
import ./schedule { Entrant }

// Entrants who play each other for the lower places.
pub data Pool {
  members: List<Entrant> = [],             // These are in the order that they first played.
  openers: Map<Entrant, Entrant> = Map(),  // Whom each met, if it was the first tie for both
  last_tie: Size = 0,
}

pub data Draft {
  orders: List<Order>,  // There's one for each group.
  pools: List<Pool>,
  is_led: Bool,  // Whether the top of every group plays for the title
}

pub fn Draft.players(self) -> Set<Entrant> { Set.of(@pools.flat_map(pool => pool.members)) }

// How many rounds from the end of a bracket each of its entrants begins.
fn starting_rounds(phase: Phase, tree: Bracket, root: NodeId) -> Map<Entrant, Int> {
  var depths = Map.of_pairs([(root, 0)]), starts = Map<Entrant, Int>()
  for id in tree.tree_at(root) {
    for slot in tree.nodes[id].slots {
      if slot.feeder is some(feeder) { depths[feeder] = depths[id] + 1 }
      if slot.entrant is some(entrant) { starts[entrant] = depths[id] }
    }
  }

  for entrant in phase.qualified { _ = starts.get_or_insert(entrant, 0) }
  starts
}

fn pools_beside(phase: Phase, title: Map<Entrant, Int>) -> List<Pool> {
  others =
    phase.ties.filter(tie => tie.sides.all(side => phase.origins.has(side) and not title.has(side)))
  var linked = graph.UnionFind.new(), pools = Map<Size, Pool>(), seen = Set<Entrant>()
  for tie in others { _ = linked.union(tie.sides[0], tie.sides[1]) }
  for at, tie in others {
    edit pool = pools.get_or_insert(linked.find(tie.sides[0]), Pool {})
    newcomers = tie.sides.filter(side => not seen.has(side))
    if newcomers is [a, b] { pool.openers[b] = a }
    seen.extend(newcomers)
    pool.members.extend(newcomers)
    pool.last_tie = at
  }

  pools.values()
}

// Settles these entrants at the top of a group, with those who had byes first if they can be.
fn lead_with(
  edit order: Order,
  leaders: [Entrant],
  title: Map<Entrant, Int>,
  edit budget: Budget,
) -> Bool {
  if leaders.is_empty() { return false }
  var first = 1
  are_tiered = leaders.sorted_by(it => title[it]).chunks_by(it => title[it]).all(tier => {
    block = Block { first, members: tier }
    first += tier.size
    order.try_add(block, edit budget)
  })

  if are_tiered { return true }
  order.blocks.clear()
  order.try_add(Block { first: 1, members: leaders }, edit budget)
}

fn Draft.new(phase: Phase, title: Map<Entrant, Int>) -> Draft {
  var draft = Draft { orders: [], pools: pools_beside(phase, title), is_led: true }
  var budget = Budget(phase)
  players = draft.players()
  for group, in_table in phase.origins.keys().group_by(it => phase.origins[it].group) {
    members = in_table.sorted_by(
      it => (
        -phase.origins[it].points,
        not title.has(it),
        title.get(it) else 0,
        not players.has(it),
      )
    )
    var order = Order {
      points: Map.of(members, it => (it, phase.origins[it].points)),
      gaps: phase.gaps[group],
      win_points: phase.win_points,
    }

    if not lead_with(edit order, members.filter(it => title.has(it)), title, edit budget) {
      draft.is_led = false
      for at, member in members {
        if title.has(member) {
          order.blocks.push(Block { first: at + 1, members: [member] })
        }
      }
    }

    draft.orders.push(order)
  }

  draft
}

// Returns a draft for each bracket that could be the title's, the likeliest first. That's any which
// the top of every group could be in, or failing that the one that's found without an order.
pub fn all_for(take phase: Phase) -> List<Draft> {
  // A play-off settles its two entrants' positions, whatever the order is.
  origins = copy phase.origins
  _ = play_offs.take_from(edit phase)
  phase.origins = origins

  tree = bracket.build(phase, runs.roles_in(phase))
  group_count = Set.of(origins.map((_, origin) => origin.group)).size
  has_noted_final = phase.noted(:final) is not none
  rivals = tree.roots().filter(root => {
    groups = tree.entrants_at(root).filter_map(entrant => origins.get(entrant)?.group)
    phase.is_closing() and not has_noted_final and Set.of(groups).size == group_count
  })

  var found: List<Draft> = [Draft(phase, starting_rounds(phase, tree, exit))]
  for root in reverse rivals.sorted_by(root => tree.tree_at(root).size) {
    draft = Draft(phase, starting_rounds(phase, tree, root))
    if draft.is_led { found.push(draft) }
  }

  found.sorted_by(draft => not draft.is_led)
}
