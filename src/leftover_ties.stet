// Puts a leftover match into a missing tie that it fits. A stray result can mislead the search for
// the bracket, which then works out that a tie was played, but has already set its match aside.
import ./bracket { Bracket, NodeId, Slot, exit }
import ./phases { Phase }
import ./rounds { Round }
import ./schedule { Entrant, Game, GameId, Schedule }
import ./ties { Tie }

// A tie that has a place. Its round is counted back from the final, as in `rounds.from_last`.
data Booking { round: Int, first_day: Int, last_day: Int }

type Diary {
  bookings: Map<Entrant, List<Booking>> = Map(),
  spare: Set<GameId>,         // The games that have no place
  seated: Set<Entrant>,       // Those who are in the bracket, or in a later group
  consoled: Set<Entrant>,     // Those who play for a lower place
  out: Set<Entrant> = Set(),  // Those of them who can't have reached the round that's being filled
}

fn Diary.book(edit self, tie: Tie, round: Int) {
  booking = Booking { round, first_day: tie.first_day(), last_day: tie.last_day() }
  for side in tie.sides { @bookings.get_or_insert(side, []).push(booking) }
  for id in tie.game_ids { _ = @spare.swap_remove(id) }
}

// Whether the game comes after its entrants' ties in earlier rounds, and before all their others.
fn Diary.is_in_time(self, game: Game, round: Int) -> Bool {
  [game.home, game.away].all(entrant => {
    bookings = @bookings.get(entrant) else return true
    bookings.all(
      it => (it.round > round and it.last_day < game.day)
        or (it.round < round and game.day < it.first_day)
    )
  })
}

// An unknown entrant may be anyone who could have come through the slot's feeder.
fn Diary.may_sit(self, tree: Bracket, slot: Slot, entrant: Entrant) -> Bool {
  if slot.entrant is not none { return slot.entrant == entrant }
  if @out.has(entrant) { return false }
  feeder = slot.feeder else return not @seated.has(entrant)
  tree.nodes[feeder].slots.any(earlier => @may_sit(tree, earlier, entrant))
}

// Returns the game's entrants in the order of the node's slots, if they may have sat there.
fn Diary.seating(self, tree: Bracket, id: NodeId, game: Game) -> [Entrant; 2]? {
  slots = tree.nodes[id].slots
  [[game.home, game.away], [game.away, game.home]].first_where(
    sides => @may_sit(tree, slots[0], sides[0]) and @may_sit(tree, slots[1], sides[1])
  )
}

// Whether someone else played on in place of the winner, or it only played for a lower place.
fn Diary.contradicts(self, winner: Entrant?, went_on: Entrant?) -> Bool {
  entrant = winner else return false
  if went_on is none { @consoled.has(entrant) } else { went_on != entrant }
}

// If the sum of a tie's games contradicts who played on, those that don't are still its own.
fn Diary.find(
  self,
  schedule: Schedule,
  phase: Phase,
  tree: Bracket,
  id: NodeId,
  round: Int,
) -> Tie? {
  went_on = tree.who_went_on(phase, id)
  fitting = @spare.keys()
    .filter(
      at => @is_in_time(schedule.games[at], round)
        and @seating(tree, id, schedule.games[at]) is not none
    )
    .sorted()
  agreeing = fitting.filter(at => not @contradicts(schedule.games[at].winner(), went_on))
  (ties.combine(schedule, fitting) + ties.combine(schedule, agreeing)).first_where(
    tie => not @contradicts(tie.winner(), went_on)
  )
}

// Names a slot's entrant, who then came through each tie that leads there.
fn Diary.seat(edit self, edit tree: Bracket, id: NodeId, side: Size, entrant: Entrant) {
  tree.nodes[id].slots[side].entrant = entrant
  feeder = tree.nodes[id].slots[side].feeder else {
    _ = @seated.add(entrant)
    return
  }

  // It may not be there, if it came through a friendly that was taken out of the bracket.
  earlier = tree.nodes[feeder].slots.find_where(slot => @may_sit(tree, slot, entrant))
  tree.nodes[feeder].winner = if earlier is none { none } else { entrant }
  if earlier is some(its_side) { @seat(edit tree, feeder, its_side, entrant) }
}

fn Diary.fill(edit self, edit phase: Phase, edit tree: Bracket, id: NodeId, tie: Tie) {
  sides = @seating(tree, id, tie.games[0]) else panic("the game fits")
  for side, entrant in sides { @seat(edit tree, id, side, entrant) }
  tree.nodes[id].tie = phase.ties.size
  phase.ties.push(tie)

  winner = tie.winner() else return
  tree.nodes[id].winner = winner
  for edit slot in tree.nodes[tree.nodes[id].parent else panic("it's in the bracket")].slots {
    if slot.feeder == id { slot.entrant = winner }
  }
}

// Adds each tie that it finds to the end of the phase's, so this comes after all that needs them in
// order. `before` are the group play-offs, and `after` the ties for the lower places. A note can
// have someone play for a higher place than its other ties earned, and `noted_places` gives that
// place.
pub fn fill_gaps(
  schedule: Schedule,
  edit phase: Phase,
  edit tree: Bracket,
  rounds: [Round],
  before: [Tie],
  after: [Tie],
  noted_places: Map<Entrant, Int>,
) {
  if rounds.all(round => round.nodes.all(id => tree.nodes[id].tie is not none)) { return }
  var diary = Diary {
    spare: Set.of(phase.games),
    seated: tree.entrants_at(exit).union(phase.qualified),
    consoled: Set.of(after.flat_map(tie => [tie.sides[0], tie.sides[1]])),
  }

  for tie in before { diary.book(tie, rounds.size) }
  for tie in after { diary.book(tie, -1) }
  for at, round in rounds {
    for id in round.nodes {
      if tree.tie_at(phase, id) is some(tie) { diary.book(tie, at) }
    }
  }

  var field = 1 + rounds.sum(round => round.nodes.size)  // How many reached the round
  for at, round in reverse rounds {
    if round.nodes.any(id => tree.nodes[id].tie is none) {
      diary.out =
        diary.consoled.filter(it => not (noted_places.get(it) is some(place) and place <= field))
    }

    field -= round.nodes.size
    for id in round.nodes {
      if tree.nodes[id].tie is not none { continue }
      tie = diary.find(schedule, phase, tree, id, at) else continue
      diary.book(tie, at)
      diary.fill(edit phase, edit tree, id, tie)
    }
  }
}
