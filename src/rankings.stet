// The organizers may have ranked level entrants in any order. This searches for one in which the
// matches after the groups can be read with no tie missing and none left over between members.
//
// The search only proposes orders. Each is judged by reading the knockout with its positions.
import ./drafts { Draft }
import ./knockouts { Knockout }
import ./orders { Block, Budget, Order }
import ./phases { Phase }
import ./schedule { Entrant, Schedule }

// An order that's proposed seldom fails unless all would, as they do if two members play a
// friendly. So only the likeliest few are read.
const max_drafts = 3
const max_readings = 4

fn read_in_order(schedule: Schedule, take phase: Phase, draft: Draft) -> Knockout {
  from schedule

  for order in draft.orders {
    for entrant, position in order.positions() {
      phase.origins[entrant].position = position
      phase.origins[entrant].may_have_won = position == 1
    }
  }

  Knockout(schedule, phase)
}

// Whether only the pools' positions are left to get right. A bracket that leaves out the top of a
// group can't have byes, since there they're likelier to be missing ties.
fn is_promising(schedule: Schedule, phase: Phase, draft: Draft) -> Bool {
  knockout = read_in_order(schedule, phase, draft)
  players = draft.players()
  not knockout.has_missing_tie()
    and (draft.is_led or not knockout.has_byes())
    and knockout.unexplained().all(game => players.has(game.home) and players.has(game.away))
}

// A pool's member, whose position is to be chosen.
data Player {
  entrant: Entrant,
  group: Size,
  likeliest: Int,
  opener: Entrant?,
  is_first: Bool,   // The first of a pool chooses the pool's positions too.
  pool_depth: Int,  // The most members that it has from one group
}

// The pools go from the highest to the lowest. Of two that are alike, the later is the higher. One
// that's noted as playing for third place is above them all.
fn players_in(phase: Phase, draft: Draft) -> List<Player> {
  likeliest =
    Map.of_pairs(draft.orders.flat_map(order => order.positions().map((it, at) => (it, at))))
  noted = phase.noted(:third_place).map(id => phase.ties[id].sides[0])
  pools = draft.pools.sorted_by(pool => {
    mean = F64(pool.members.sum(it => likeliest[it])) / F64(pool.members.size)
    (not pool.members.any(it => it == noted), mean, -pool.last_tie)
  })

  pools.flat_map(pool => {
    pool_depth = pool.members
        .group_by(it => phase.origins[it].group)
        .map((_, its) => its.size)
        .max()
      else panic("a pool has members")
    pool.members.map(entrant => Player {
      entrant,
      group: phase.origins[entrant].group,
      likeliest: likeliest[entrant],
      opener: pool.openers.get(entrant),
      is_first: entrant == pool.members[0],
      pool_depth,
    })
  })
}

// A pool takes one position in each of its groups, or else two, which cross over in its first
// round.
data Span { first: Int, size: Int }

data Choice { span: Span, position: Int }

// The spans to try for a pool, best first. It only spreads further than it must if `may_spread`.
// Those that skip no position come first, and then the higher.
fn spans_for(player: Player, order: Order, may_spread: Bool) -> List<Span> {
  ends = Set.of(order.blocks.map(block => block.first + block.members.size))
  firsts = List.filled_by(order.points.size, at => at + 1).sorted_by(first => not ends.has(first))
  [1, 2]
    .filter(size => size == player.pool_depth or (size > player.pool_depth and may_spread))
    .flat_map(size => firsts.map(first => Span { first, size }))
}

// The choices to try for a player, best first.
fn choices_for(player: Player, spans: [Span], chosen: Map<Entrant, Choice>) -> List<Choice> {
  opposite = player.opener.map(opponent => chosen[opponent].position)
  spans.flat_map(span => {
    List
      .filled_by(span.size, at => Choice { span, position: span.first + at })
      .filter(it => span.size == 1 or it.position != opposite)
      .sorted_by(it => (it.position - player.likeliest).abs())
  })
}

// Gives each player a position in turn, and backs up when one has none or the reading isn't
// complete.
fn search(schedule: Schedule, phase: Phase, take draft: Draft, may_spread: Bool) -> Knockout? {
  from schedule

  players = players_in(phase, draft)
  var chosen = Map<Entrant, Choice>(), untried = List<List<Choice>>()
  var budget = Budget(phase), readings = 0
  while budget.steps > 0 and readings < max_readings {
    at = chosen.size
    if at == players.size {
      readings += 1
      knockout = read_in_order(schedule, phase, draft)
      if knockout.is_complete() { return knockout }
    } else {
      player = players[at]
      if untried.size == at {
        spans = if player.is_first {
          spans_for(player, draft.orders[player.group], may_spread)
        } else {
          [chosen[players[at - 1].entrant].span]
        }

        untried.push(choices_for(player, spans, chosen).reversed())
      }

      if untried[at].pop() is some(choice) {
        block = Block { first: choice.position, members: [player.entrant] }
        if draft.orders[player.group].try_add(block, edit budget) {
          chosen[player.entrant] = choice
        }

        continue
      }

      untried.truncate(at)
    }

    previous = try players.get(at - 1)
    _ = chosen.swap_remove(previous.entrant)
    _ = draft.orders[previous.group].blocks.pop()
  }

  none
}

// Reads the phase in such an order, if there is one.
pub fn read_in_best_order(schedule: Schedule, phase: Phase) -> Knockout? {
  from schedule

  if phase.origins.is_empty() { return none }
  promising =
    drafts.all_for(phase).first_items(max_drafts).filter(it => is_promising(schedule, phase, it))
  for may_spread in [false, true] {
    for draft in promising {
      if search(schedule, phase, draft, may_spread) is some(found) { return found }
    }
  }

  none
}
