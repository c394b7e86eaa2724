// Follows each entrant through a phase, to tell the ties that count toward the title from those
// that were played by someone who was already out.
import ./formats
import ./lost_games
import ./paths { Paths }
import ./phases { Phase, TieId }
import ./prospects { Prospect }
import ./schedule { Entrant }

pub type Role =
  | contested(winner: Entrant?)  // Both sides were still in.
  | consolation                  // One side or both were out.
  | stray

type Tracker {
  phase: read Phase,
  paths: read Paths,
  has_two_legs: Bool,         // Whether any of the ties surely has two
  may_lack_game: List<Bool>,  // For each tie, whether later play outweighs its scores
  ahead: Map<(TieId, Entrant), Prospect>,
  roles: List<Role> = [],
  last_won: Map<Entrant, TieId> = Map(),
  out_at: Map<Entrant, TieId> = Map(),
  busy_until: Map<Entrant, Int> = Map(),
  finished: Set<Entrant> = Set(),  // Those who have played a tie that's noted as their last
}

fn Tracker.is_beaten_before(self, entrant: Entrant, id: TieId) -> Bool {
  @out_at.has(entrant) or @paths.has_lost_before(entrant, id, @may_lack_game)
}

fn Tracker.reach(self, entrant: Entrant, id: TieId) -> Int {
  @paths.reach(entrant, id, (opponent, later) => @is_beaten_before(opponent, later))
}

// Whether the entrant's opponent in this tie may only look unbeaten, having lost a shoot-out or a
// missing tie.
fn Tracker.is_doubtful(self, entrant: Entrant, reach: Int) -> Bool {
  tie = @phase.ties.get(reach) else return false
  opponent = tie.opponent_of(entrant)
  earlier = @paths.before(opponent, reach)
  earlier.any(id => @phase.ties[id].winner() is none)
    or (@phase.assumed.doubts_newcomers
      and earlier.all(id => @is_beaten_before(@phase.ties[id].opponent_of(opponent), id)))
}

// The scores don't show a shoot-out or a drawing of lots, but later ties show who went through.
fn Tracker.who_went_on(self, id: TieId) -> Entrant? {
  sides = @phase.ties[id].sides
  (first, second) = (@reach(sides[0], id), @reach(sides[1], id))
  if first == second { return none }
  (further, other) = if first > second { (sides[0], sides[1]) } else { (sides[1], sides[0]) }
  is_outdone = @is_doubtful(further, max(first, second))
    and @ahead.get((id, other)) is some(rival)
    and (@ahead.get((id, further)).map(own => rival > own) else true)
  if is_outdone { other } else { further }
}

// Whether an entrant who seemed to be out is still in, because it plays the tie `id` in place of
// whoever beat it. A runner-up's later friendly mustn't count, though the champion has no more
// ties.
fn Tracker.takes_winners_place(self, entrant: Entrant, id: TieId) -> Bool {
  lost = @out_at[entrant]
  winner = @phase.ties[lost].opponent_of(entrant)
  opponent = @phase.ties[id].opponent_of(entrant)
  not @paths.plays_after(winner, lost)
    and (@last_won.has(opponent) or @paths.has_only_one_tie(winner))
}

// Whether it wins the tie `id` and then meets another contender, as nobody who's out would.
fn Tracker.comes_back(self, entrant: Entrant, id: TieId) -> Bool {
  if @phase.ties[id].winner() != entrant { return false }
  next = @paths.after(entrant, id).first() else return @phase.qualified.has(entrant)
  opponent = @phase.ties[next].opponent_of(entrant)
  not @is_beaten_before(opponent, next) and not @paths.has_only_one_tie(opponent)
}

// Brings an entrant back in. The tie that it seemed to lose may have had another game.
fn Tracker.reprieve(edit self, entrant: Entrant) {
  lost = @out_at.swap_remove(entrant) else return
  tie = @phase.ties[lost]
  winner = tie.opponent_of(entrant)
  is_unfinished =
    @has_two_legs and tie.could_be_unfinished() and not @paths.plays_after(winner, lost)
  @roles[lost] = if is_unfinished { :contested(entrant) } else { :stray }
}

// Whether this tie overlaps a next one that has a better claim, as any has if this one is a side's
// only tie, and so may be a friendly.
fn Tracker.gives_way(self, id: TieId) -> Bool {
  tie = @phase.ties[id]
  if not tie.is_vouched_for() and tie.sides.any(side => {
    next = @phase.ties[@paths.after(side, id).first() else return false]
    next.is_vouched_for() and next.first_day() <= tie.last_day()
  }) {
    return true
  }

  [regular] = tie.sides.filter(side => not @paths.has_only_one_tie(side)) else return false
  next = @phase.ties[@paths.after(regular, id).first() else return false]
  next.first_day() <= tie.last_day()
    and (next.games.size > tie.games.size or not @paths.has_only_one_tie(next.opponent_of(regular)))
}

fn Tracker.follow(edit self, id: TieId) -> Role {
  tie = @phase.ties[id]

  // A link has to point forward in time, so nobody begins a tie until the day after their last.
  if tie.sides.any(side => @busy_until.get(side) is some(day) and day >= tie.first_day()) {
    return :stray
  }

  if tie.sides.any(side => @finished.has(side)) or @gives_way(id) { return :stray }
  for side in tie.sides { @busy_until[side] = tie.last_day() }
  if tie.is_noted_last() { @finished.extend(tie.sides) }
  if tie.noted_stage == :third_place { return :consolation }
  if tie.noted_stage == :final {
    for side in tie.sides { @reprieve(side) }
  }

  if tie.sides.filter(side => @out_at.has(side)) is [beaten]
      and (@takes_winners_place(beaten, id) or @comes_back(beaten, id)) {
    @reprieve(beaten)
  }

  if tie.sides.any(side => @out_at.has(side)) { return :consolation }

  winner = if @may_lack_game[id] {
    @who_went_on(id) else tie.winner()
  } else {
    tie.winner() else @who_went_on(id)
  }

  for side in tie.sides {
    if winner == side { @last_won[side] = id } else { @out_at[side] = id }
  }

  :contested(winner)
}

// Returns a role for each of the phase's ties.
pub fn roles_in(phase: Phase) -> List<Role> {
  paths = Paths(phase)
  may_lack_game = lost_games.suspects(phase, paths)
  var tracker = Tracker {
    phase,
    paths,
    has_two_legs: phase.ties.any(tie => formats.is_surely_two_legged(tie)),
    ahead: prospects.find(phase, may_lack_game, side => paths.has_only_one_tie(side)),
    may_lack_game,
  }

  for id in 0..phase.ties.size {
    role = tracker.follow(id)
    tracker.roles.push(role)
  }

  for entrant in phase.qualified { tracker.reprieve(entrant) }
  tracker.roles
}
