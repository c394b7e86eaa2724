// Follows each entrant through a phase, to tell the ties that count toward the title from those
// that were played by someone who was already out.
import ./phases { Phase, TieId }
import ./schedule { Entrant }

pub type Role =
  | contested(winner: Entrant?)  // Both sides were still in.
  | consolation                  // One side or both were out.
  | stray

type Tracker {
  phase: read Phase,
  paths: Map<Entrant, List<TieId>>,  // Each entrant's ties, in order
  roles: List<Role> = [],
  out_at: Map<Entrant, TieId> = Map(),
  busy_until: Map<Entrant, Int> = Map(),
}

fn Tracker.later_ties(self, entrant: Entrant, id: TieId) -> [TieId] {
  @paths[entrant][@paths[entrant].partition_point(other => other <= id)..]
}

fn Tracker.is_beaten_before(self, entrant: Entrant, id: TieId) -> Bool {
  @out_at.has(entrant) or @paths[entrant].any(earlier => {
    tie = @phase.ties[earlier]
    earlier < id and tie.winner() == tie.opponent_of(entrant)
  })
}

// How far an entrant got after this tie: to the next groups, or else to its last tie against an
// unbeaten opponent. A final comes after the match for third place, so the later one is the better.
fn Tracker.reach(self, entrant: Entrant, id: TieId) -> Int {
  if @phase.qualified.has(entrant) { return @phase.ties.size }
  @later_ties(entrant, id)
      .last_where(later => not @is_beaten_before(@phase.ties[later].opponent_of(entrant), later))
    else id
}

// The scores don't show a shoot-out or a drawing of lots, but later ties show who went through.
fn Tracker.who_went_on(self, id: TieId) -> Entrant? {
  sides = @phase.ties[id].sides
  (first, second) = (@reach(sides[0], id), @reach(sides[1], id))
  if first == second { return none }
  if first > second { sides[0] } else { sides[1] }
}

fn Tracker.follow(edit self, id: TieId) -> Role {
  tie = @phase.ties[id]

  // A link has to point forward in time, so nobody begins a tie until the day after their last.
  if tie.sides.any(side => @busy_until.get(side) is some(day) and day >= tie.first_day()) {
    return :stray
  }

  for side in tie.sides { @busy_until[side] = tie.last_day() }
  if tie.sides.any(side => @out_at.has(side)) { return :consolation }

  winner = tie.winner() else @who_went_on(id)
  for side in tie.sides {
    if winner != side { @out_at[side] = id }
  }

  :contested(winner)
}

// Returns a role for each of the phase's ties.
pub fn roles_in(phase: Phase) -> List<Role> {
  var paths = Map<Entrant, List<TieId>>()
  for id, tie in phase.ties {
    for side in tie.sides { paths.get_or_insert(side, []).push(id) }
  }

  var tracker = Tracker { phase, paths }
  for id in 0..phase.ties.size {
    role = tracker.follow(id)
    tracker.roles.push(role)
  }

  tracker.roles
}
