// Finds the ties that are missing from a bracket, and adds a node with no tie for each.
//
// A missing tie leaves two traces. Its loser won a round and then vanished, which cuts off an
// "orphan" tree, and its winner seems to have skipped a round.
import ./bracket { Bracket, Node, NodeId, Slot, exit }
import ./phases { Phase }
import ./rounds
import ./runs { Role }
import ./schedule { Entrant }

// One side of one node.
pub data Seat { node: NodeId, side: Size }

// Puts a missing tie between a seat and whatever fed it. `other` is that tie's other side.
pub fn insert(edit tree: Bracket, phase: Phase, seat: Seat, other: Slot, day: Int) {
  slot = tree.nodes[seat.node].slots[seat.side]

  // The seat's entrant only won the missing tie if it's seen to play again.
  winner = if tree.is_seen_at(phase, seat.node, slot.entrant) { slot.entrant } else { none }
  gap = tree.add(Node { tie: none, slots: [slot, other], winner, day })
  tree.nodes[seat.node].slots[seat.side] = Slot { entrant: winner, feeder: gap }
  tree.adopt_feeders(seat.node)
}

type Survey { phase: read Phase, roles: [Role], tree: read Bracket }

fn Survey.sides_of(self, id: NodeId) -> List<Entrant> {
  @tree.nodes[id].slots.filter_map(slot => slot.entrant)
}

fn Survey.group_positions(self, root: NodeId) -> List<Int> {
  @tree.entrants_at(root).filter_map(entrant => @phase.origins.get(entrant)?.position)
}

// The day of the first tie that's known at or after a node.
fn Survey.deadline(self, id: NodeId) -> Int {
  var at = id
  while @tree.nodes[at].tie is none and @tree.nodes[at].parent is some(parent) { at = parent }
  @tree.nodes[at].day
}

// Whether something shows that an orphan is more than a friendly that was played at the same time.
fn Survey.is_attested(self, orphan: NodeId, neighbor: NodeId?) -> Bool {
  if @tree.nodes[orphan].height >= 2 or not @phase.origins.is_empty() { return true }
  other = neighbor else return false
  if [orphan, other].all(id => @tree.tie_at(@phase, id) is some(tie) and tie.games.size >= 2) {
    return true
  }

  // Their losers met afterward.
  (ours, theirs) = (@sides_of(orphan), @sides_of(other))
  for id, tie in @phase.ties {
    if @roles[id] is :consolation
        and tie.sides.any(side => ours.has(side))
        and tie.sides.any(side => theirs.has(side)) {
      return true
    }
  }

  false
}

// A final between two groups' winners, beside a match for third place, looks like two semi-finals.
fn Survey.is_beside_final(self, orphan: NodeId, final: NodeId) -> Bool {
  finalists =
    @sides_of(final).filter_map(side => @phase.origins.get(side).map(origin => copy origin))
  @tree.nodes[final].height == 1
    and finalists.count(origin => origin.may_have_won) == 2
    and @sides_of(orphan)
      .all(side => finalists.any(origin => origin.group == @phase.origins.get(side)?.group))
}

// Whether the seat's own path is short enough for a tie with the orphan's winner to be missing.
fn Survey.has_room(self, seat: Seat, orphan: NodeId) -> Bool {
  node = @tree.nodes[seat.node]
  max(@tree.height_of(node.slots[seat.side].feeder), @tree.nodes[orphan].height) < node.height - 1
}

// Whether the orphan and the seat's feeder were both played before the round that they'd meet in.
fn Survey.fits_by_date(self, seat: Seat, orphan: NodeId) -> Bool {
  [skipped, previous, ..] =
    rounds.days_before(@tree, seat.node) else panic("there's room for two rounds")
  earliest = previous - max(skipped - previous, 7)
  feeder = @tree.nodes[seat.node].slots[seat.side].feeder
  earliest <= @tree.nodes[orphan].day < skipped
    and (feeder.map(id => @tree.nodes[id].day < skipped) else true)
}

// Whether a whole round is missing between the seat and its feeder. One orphan can't show that in
// the middle of a bracket, where the round would have had at least two ties.
fn Survey.lacks_round(self, seat: Seat, orphan: NodeId, has_peer: Bool) -> Bool {
  node = @tree.nodes[seat.node]
  feeder = node.slots[seat.side].feeder else return false
  @tree.nodes[feeder].height == @tree.nodes[orphan].height
    and (node.tie is none or has_peer)
    and not (seat.node == exit and @is_beside_final(orphan, feeder))
    and @is_attested(orphan, feeder)
}

// Prefers a seat that adds no round, and then the one whose feeder is nearest to the orphan in
// time.
fn Survey.find_seat(self, orphan: NodeId, has_peer: Bool) -> Seat? {
  tie = @tree.tie_at(@phase, orphan) else panic("an orphan was played")
  var seats = List<(Bool, Bool, Int, Seat)>()
  for id in @tree.tree_at(exit) {
    if @deadline(id) <= tie.last_day() { continue }
    for side, slot in @tree.nodes[id].slots {
      seat = Seat { node: id, side }
      has_room = @has_room(seat, orphan)
      fits = if has_room {
        @fits_by_date(seat, orphan) or @is_attested(orphan, slot.feeder)
      } else {
        @lacks_round(seat, orphan, has_peer)
      }

      if not fits { continue }
      distance = slot.feeder.map(feeder => (@tree.nodes[feeder].day - tie.first_day()).abs())
      seats.push((not has_room, distance is none, distance else 0, seat))
    }
  }

  seats.min_by(seat => (seat.0, seat.1, seat.2))?.3
}

// After groups, an orphan has to include someone who finished as high as one of the bracket did.
fn Survey.orphans(self) -> List<NodeId> {
  lowest = @group_positions(exit).max() else 0
  @tree.roots().filter(
    root => @phase.origins.is_empty() or @group_positions(root).any(position => position <= lowest)
  )
}

// Joins each orphan that fits to the bracket. The taller go first, since others may fit in them.
pub fn join_orphans(edit tree: Bracket, phase: Phase, roles: [Role]) {
  orphans = Survey { phase, roles, tree }.orphans().sorted_by(id => -tree.nodes[id].height)
  for orphan in orphans {
    height = tree.nodes[orphan].height
    has_peer = orphans.count(other => tree.nodes[other].height == height) >= 2
    survey = Survey { phase, roles, tree }
    seat = survey.find_seat(orphan, has_peer) else continue
    day = if survey.has_room(seat, orphan) {
      rounds.days_before(tree, seat.node)[0]
    } else {
      tree.nodes[orphan].day + 1
    }

    other = Slot { entrant: tree.tie_at(phase, orphan)?.winner(), feeder: orphan }
    insert(edit tree, phase, seat, other, day)
  }
}
