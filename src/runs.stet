// Follows each entrant through a phase, to tell the ties that count toward the title from those
// that were played by someone who was already out.
import ./formats
import ./phases { Phase, TieId }
import ./prospects { Prospect }
import ./schedule { Entrant }

pub type Role =
  | contested(winner: Entrant?)  // Both sides were still in.
  | consolation                  // One side or both were out.
  | stray

type Tracker {
  phase: read Phase,
  paths: Map<Entrant, List<TieId>>,  // Each entrant's ties, in order
  has_two_legs: Bool,                // Whether any of the ties surely has two
  may_lack_game: List<Bool>,         // For each tie, whether later play outweighs its scores
  ahead: Map<(TieId, Entrant), Prospect> = Map(),
  roles: List<Role> = [],
  last_won: Map<Entrant, TieId> = Map(),
  out_at: Map<Entrant, TieId> = Map(),
  busy_until: Map<Entrant, Int> = Map(),
  finished: Set<Entrant> = Set(),  // Those who have played a tie that's noted as their last
}

fn Tracker.later_ties(self, entrant: Entrant, id: TieId) -> [TieId] {
  @paths[entrant][@paths[entrant].partition_point(other => other <= id)..]
}

fn Tracker.is_beaten_before(self, entrant: Entrant, id: TieId) -> Bool {
  @out_at.has(entrant) or @paths[entrant].any(earlier => {
    tie = @phase.ties[earlier]
    earlier < id and not @may_lack_game[earlier] and tie.winner() == tie.opponent_of(entrant)
  })
}

// How far an entrant got after this tie: to the next groups or the noted final, or else to its last
// tie against an unbeaten opponent. A final comes after the match for third place, so the later one
// is the better.
fn Tracker.reach(self, entrant: Entrant, id: TieId) -> Int {
  if @phase.qualified.has(entrant) { return @phase.ties.size }
  if @later_ties(entrant, id).any(later => @phase.ties[later].noted_stage == :final) {
    return @phase.ties.size
  }

  @later_ties(entrant, id).last_where(
    later => @phase.ties[later].noted_stage != :third_place
      and not @is_beaten_before(@phase.ties[later].opponent_of(entrant), later)
  ) else id
}

// Whether the entrant's opponent in this tie may only look unbeaten, having lost a shoot-out or a
// missing tie.
fn Tracker.is_doubtful(self, entrant: Entrant, reach: Int) -> Bool {
  tie = @phase.ties.get(reach) else return false
  opponent = tie.opponent_of(entrant)
  earlier = @paths[opponent][..@paths[opponent].partition_point(id => id < reach)]
  earlier.any(id => @phase.ties[id].winner() is none)
    or (@phase.assumed.doubts_newcomers
      and earlier.all(id => @is_beaten_before(@phase.ties[id].opponent_of(opponent), id)))
}

// The scores don't show a shoot-out or a drawing of lots, but later ties show who went through.
fn Tracker.who_went_on(self, id: TieId) -> Entrant? {
  sides = @phase.ties[id].sides
  (first, second) = (@reach(sides[0], id), @reach(sides[1], id))
  if first == second { return none }
  (further, other) = if first > second { (sides[0], sides[1]) } else { (sides[1], sides[0]) }
  is_outdone = @is_doubtful(further, max(first, second))
    and @ahead.get((id, other)) is some(rival)
    and (@ahead.get((id, further)).map(own => rival > own) else true)
  if is_outdone { other } else { further }
}

fn Tracker.plays_after(self, entrant: Entrant, id: TieId) -> Bool {
  @phase.qualified.has(entrant) or not @later_ties(entrant, id).is_empty()
}

fn Tracker.is_outsider(self, entrant: Entrant) -> Bool {
  @paths[entrant] is [only]
    and not @phase.ties[only].is_vouched_for()
    and not @phase.origins.has(entrant)
    and not @phase.qualified.has(entrant)
}

// Whether the sides won a leg each, and then the one that's ahead only met beaten sides, while the
// other met someone who had come through a tie. Its play-off must have been lost.
fn Tracker.lacks_play_off(self, id: TieId) -> Bool {
  tie = @phase.ties[id]
  if tie.games.size != 2 or not tie.could_be_unfinished() or tie.noted_winner is not none {
    return false
  }

  leader = tie.leader() else return false
  trailer = tie.opponent_of(leader)
  next = @later_ties(trailer, id).first() else return false
  opponent = @phase.ties[next].opponent_of(trailer)
  @plays_after(leader, id)
    and @reach(leader, id) == id
    and @paths[opponent][0] < next
    and not @is_beaten_before(opponent, next)
}

// Whether an entrant who seemed to be out is still in, because it plays the tie `id` in place of
// whoever beat it. A runner-up's later friendly mustn't count, though the champion has no more
// ties.
fn Tracker.takes_winners_place(self, entrant: Entrant, id: TieId) -> Bool {
  lost = @out_at[entrant]
  winner = @phase.ties[lost].opponent_of(entrant)
  opponent = @phase.ties[id].opponent_of(entrant)
  not @plays_after(winner, lost) and (@last_won.has(opponent) or @is_outsider(winner))
}

// Whether it wins the tie `id` and then meets another contender, as nobody who's out would.
fn Tracker.comes_back(self, entrant: Entrant, id: TieId) -> Bool {
  if @phase.ties[id].winner() != entrant { return false }
  next = @later_ties(entrant, id).first() else return @phase.qualified.has(entrant)
  opponent = @phase.ties[next].opponent_of(entrant)
  not @is_beaten_before(opponent, next) and not @is_outsider(opponent)
}

// Brings an entrant back in. The tie that it seemed to lose may have had another game.
fn Tracker.reprieve(edit self, entrant: Entrant) {
  lost = @out_at.swap_remove(entrant) else return
  tie = @phase.ties[lost]
  winner = tie.opponent_of(entrant)
  is_unfinished = @has_two_legs and tie.could_be_unfinished() and not @plays_after(winner, lost)
  @roles[lost] = if is_unfinished { :contested(entrant) } else { :stray }
}

// Whether this tie overlaps a next one that has a better claim, as any has if this one is against
// an outsider.
fn Tracker.gives_way(self, id: TieId) -> Bool {
  tie = @phase.ties[id]
  if not tie.is_vouched_for() and tie.sides.any(side => {
    next = @phase.ties[@later_ties(side, id).first() else return false]
    next.is_vouched_for() and next.first_day() <= tie.last_day()
  }) {
    return true
  }

  [regular] = tie.sides.filter(side => not @is_outsider(side)) else return false
  next = @phase.ties[@later_ties(regular, id).first() else return false]
  next.first_day() <= tie.last_day()
    and (next.games.size > tie.games.size or not @is_outsider(next.opponent_of(regular)))
}

fn Tracker.follow(edit self, id: TieId) -> Role {
  tie = @phase.ties[id]

  // A link has to point forward in time, so nobody begins a tie until the day after their last.
  if tie.sides.any(side => @busy_until.get(side) is some(day) and day >= tie.first_day()) {
    return :stray
  }

  if tie.sides.any(side => @finished.has(side)) or @gives_way(id) { return :stray }
  for side in tie.sides { @busy_until[side] = tie.last_day() }
  if tie.is_noted_last() { @finished.extend(tie.sides) }
  if tie.noted_stage == :third_place { return :consolation }
  if tie.noted_stage == :final {
    for side in tie.sides { @reprieve(side) }
  }

  if tie.sides.filter(side => @out_at.has(side)) is [beaten]
      and (@takes_winners_place(beaten, id) or @comes_back(beaten, id)) {
    @reprieve(beaten)
  }

  if tie.sides.any(side => @out_at.has(side)) { return :consolation }

  winner = if @may_lack_game[id] {
    @who_went_on(id) else tie.winner()
  } else {
    tie.winner() else @who_went_on(id)
  }

  for side in tie.sides {
    if winner == side { @last_won[side] = id } else { @out_at[side] = id }
  }

  :contested(winner)
}

// Returns a role for each of the phase's ties.
pub fn roles_in(phase: Phase) -> List<Role> {
  var paths = Map<Entrant, List<TieId>>()
  for id, tie in phase.ties {
    for side in tie.sides { paths.get_or_insert(side, []).push(id) }
  }

  // A note settles a lone leg, as a second one would.
  var is_lone_leg = formats.lone_legs(phase.ties)
  for id, tie in phase.ties {
    if tie.noted_winner is not none or not phase.assumed.may_have_lone_legs {
      is_lone_leg[id] = false
    }
  }

  var tracker = Tracker {
    phase,
    paths,
    may_lack_game: is_lone_leg,
    has_two_legs: phase.ties.any(tie => formats.is_surely_two_legged(tie)),
  }

  // If two ties could each have lost a play-off, they're both read as level ones are.
  tracker.may_lack_game =
    List.filled_by(phase.ties.size, id => tracker.may_lack_game[id] or tracker.lacks_play_off(id))
  tracker.ahead = prospects.find(phase, tracker.may_lack_game, side => tracker.is_outsider(side))
  for id in 0..phase.ties.size {
    role = tracker.follow(id)
    tracker.roles.push(role)
  }

  for entrant in phase.qualified { tracker.reprieve(entrant) }
  tracker.roles
}
