// Finds the ties that are missing from a bracket, and adds a node with no tie for each.
//
// A missing tie leaves two traces. Its loser won a round and then vanished, which cuts off an
// "orphan" tree, and its winner seems to have skipped a round.
import ./bracket { Bracket, Node, NodeId, Seat, Slot, exit }
import ./calendar { Calendar }
import ./phases { Phase, TieId }
import ./rounds
import ./runs { Role }
import ./schedule { Entrant }

// Puts a missing tie between a seat and whatever fed it. `other` is that tie's other side.
pub fn insert(edit tree: Bracket, phase: Phase, seat: Seat, other: Slot, day: Int) {
  slot = tree.slot_at(seat)

  // The seat's entrant only won the missing tie if it's seen to play again.
  winner = if tree.is_seen_at(phase, seat.node, slot.entrant) { slot.entrant } else { none }
  gap = tree.add(Node { tie: none, slots: [slot, other], winner, day })
  tree.nodes[seat.node].slots[seat.side] = Slot { entrant: winner, feeder: gap }
  tree.adopt_feeders(seat.node)
}

type Survey {
  phase: read Phase,
  tree: read Bracket,
  calendar: Calendar,
  consolations: read Set<(Entrant, Entrant)>,  // The pairs who met when one of them was out
  noted_third_place: TieId?,
}

fn Survey.sides_of(self, id: NodeId) -> List<Entrant> {
  @tree.nodes[id].slots.filter_map(slot => slot.entrant)
}

fn Survey.group_positions(self, root: NodeId) -> List<Int> {
  @tree.entrants_at(root).filter_map(entrant => @phase.origins.get(entrant)?.position)
}

// The day of the first tie that's known at or after a node.
fn Survey.deadline(self, id: NodeId) -> Int {
  var at = id
  while @tree.nodes[at].tie is none and @tree.nodes[at].parent is some(parent) { at = parent }
  @tree.nodes[at].day
}

// Returns a side of one node that met a side of another, when one of them was out.
fn Survey.loser_who_met(self, ours: NodeId, theirs: NodeId) -> Entrant? {
  @sides_of(ours).first_where(
    side => @sides_of(theirs).any(other => @consolations.has((min(side, other), max(side, other))))
  )
}

// Whether something shows that an orphan is more than a friendly that was played at the same time.
fn Survey.is_attested(self, orphan: NodeId, neighbor: NodeId?) -> Bool {
  if @tree.nodes[orphan].height >= 2 or not @phase.origins.is_empty() { return true }
  if @tree.is_vouched_for(@phase, orphan) { return true }
  other = neighbor else return false
  [orphan, other].all(id => @tree.tie_at(@phase, id) is some(tie) and tie.games.size >= 2)
    or @loser_who_met(orphan, other) is not none
}

// A final between two groups' winners, beside a match for third place, looks like two semi-finals.
fn Survey.is_beside_final(self, orphan: NodeId, final: NodeId) -> Bool {
  finalists =
    @sides_of(final).filter_map(side => @phase.origins.get(side).map(origin => copy origin))
  @tree.nodes[final].height == 1
    and @loser_who_met(orphan, final) is none
    and finalists.count(origin => origin.may_have_won) == 2
    and @sides_of(orphan)
      .all(side => finalists.any(origin => origin.group == @phase.origins.get(side)?.group))
}

fn Survey.feeder_of(self, seat: Seat) -> NodeId? { @tree.slot_at(seat).feeder }

// The tallest of the node's other feeders, which is in the round that the missing tie would be.
fn Survey.rival_of(self, seat: Seat) -> NodeId? {
  @tree.feeders_of(seat.node)
    .filter(id => id != @feeder_of(seat))
    .max_by(id => @tree.nodes[id].height)
}

// How well the dates show that the seat's entrant skipped a round, and that the orphan's winner
// should have played in it.
type Timing = clear | possible | wrong

// A tie that's more than this many days before the rest of the bracket is taken for a friendly.
const lead_days = 7

fn Survey.timing(self, seat: Seat, orphan: NodeId) -> Timing {
  skipped = @calendar.day_before(seat.node, 1, :later) else return :wrong
  previous = @calendar.day_before(seat.node, 2, :later) else return :wrong
  days = [some(orphan), @feeder_of(seat)].filter_map(id => @tree.nodes[try id].day)
  if days.any(day => day >= skipped) { return :wrong }
  if days[0] < @calendar.first_day() - max(skipped - previous, lead_days) { return :wrong }
  is_clear = days.size == 2 and days.all(day => (day - previous).abs() < skipped - day)
  if is_clear { :clear } else { :possible }
}

// Whether a whole round is missing between the seat and its feeder. One orphan can't show that in
// the middle of a bracket, where the round would have had at least two ties.
fn Survey.lacks_round(self, seat: Seat, orphan: NodeId, has_peer: Bool) -> Bool {
  feeder = @feeder_of(seat) else return false
  (own, other) = (@tree.nodes[orphan], @tree.nodes[feeder])

  // Byes can make one half of the draw a round shorter than the other, which is then lopsided.
  is_same_round = own.height == other.height
    or (seat.node == exit
      and own.height == other.height - 1
      and other.slots.any(slot => @tree.height_of(slot.feeder) < own.height)
      and own.day > rounds.days_before(@tree, feeder)[0])
  is_same_round
    and (@tree.nodes[seat.node].tie is none or has_peer)
    and not (seat.node == exit and @is_beside_final(orphan, feeder))
    and @is_attested(orphan, feeder)
}

// The reasons to think that a tie with the orphan's winner is missing before a seat, best first.
type Evidence = dates | short_path | missing_round

fn Survey.evidence(self, seat: Seat, orphan: NodeId, has_peer: Bool) -> Evidence? {
  (timing, feeder) = (@timing(seat, orphan), @feeder_of(seat))
  if timing == :clear { return :dates }

  tallest = max(@tree.height_of(feeder), @tree.nodes[orphan].height)
  is_short = tallest < @tree.nodes[seat.node].height - 1
  if timing == :possible and (is_short or feeder is none) { return :short_path }
  if is_short and @is_attested(orphan, feeder) { return :short_path }
  if @lacks_round(seat, orphan, has_peer) { :missing_round } else { none }
}

// Whether someone went out here, and is noted as playing for third place.
fn Survey.is_noted_semi_final(self, id: NodeId) -> Bool {
  third_place = @phase.ties[@noted_third_place else return false]
  @sides_of(id).any(side => third_place.sides.has(side) and @tree.nodes[id].winner != side)
}

// Whether the notes show that a node is the final or a semi-final, so no tie can be put after it.
fn Survey.is_pinned(self, id: NodeId) -> Bool {
  @tree.is_noted_final(@phase, id)
    or @is_noted_semi_final(id)
    or (@noted_third_place is not none
      and @tree.feeders_of(id).any(feeder => @is_noted_semi_final(feeder)))
}

// Of the seats with the best evidence, returns the one whose feeder is nearest to the orphan in
// time.
fn Survey.find_seat(self, orphan: NodeId, has_peer: Bool) -> (Seat, Evidence)? {
  tie = @tree.tie_at(@phase, orphan) else panic("an orphan was played")
  var seats = List<(Seat, Evidence)>()
  for node in @tree.tree_at(exit) {
    if @deadline(node) <= tie.last_day() { continue }
    for side in 0..@tree.nodes[node].slots.size {
      seat = Seat { node, side }
      if @feeder_of(seat) is some(feeder) and @is_pinned(feeder) { continue }
      if @evidence(seat, orphan, has_peer) is some(evidence) { seats.push((seat, evidence)) }
    }
  }

  seats.min_by(((seat, evidence)) => {
    distance = @feeder_of(seat).map(feeder => (@tree.nodes[feeder].day - tie.first_day()).abs())
    (Int(evidence), distance is none, distance else 0)
  })
}

// After groups, an orphan has to include someone who finished as high as one of the bracket did.
fn Survey.orphans(self) -> List<NodeId> {
  lowest = @group_positions(exit).max() else 0
  @tree.roots().filter(
    root => @phase.origins.is_empty() or @group_positions(root).any(position => position <= lowest)
  )
}

// Joins each orphan that fits to the bracket. The taller go first, since others may fit in them.
pub fn join_orphans(edit tree: Bracket, phase: Phase, roles: [Role]) {
  var consolations = Set<(Entrant, Entrant)>()
  for id, tie in phase.ties {
    if roles[id] is :consolation { consolations.add(tie.games[0].pair()) }
  }

  noted_third_place = phase.noted(:third_place)
  orphans = Survey {
    phase,
    tree,
    calendar: Calendar(tree),
    consolations,
    noted_third_place,
  }.orphans().sorted_by(id => -tree.nodes[id].height)

  for orphan in orphans {
    height = tree.nodes[orphan].height
    has_peer = orphans.count(other => tree.nodes[other].height == height) >= 2
    survey = Survey { phase, tree, calendar: Calendar(tree), consolations, noted_third_place }
    (seat, evidence) = survey.find_seat(orphan, has_peer) else continue
    rival = if evidence == :missing_round { none } else { survey.rival_of(seat) }
    day = rival.map(id => tree.nodes[id].day) else (tree.nodes[orphan].day + 1)

    // If the orphan was level, the side that later met the rival's loser is the one that went on.
    var entrant = tree.tie_at(phase, orphan)?.winner()
    if entrant is none and rival is some(id) { entrant = survey.loser_who_met(orphan, id) }
    insert(edit tree, phase, seat, Slot { entrant, feeder: orphan }, day)
  }
}
