// Each entrant's ties in a phase, and what they show before any is given a winner.
import ./phases { Phase, TieId }
import ./schedule { Entrant }

pub type Paths {
  phase: read Phase,
  ties_of: Map<Entrant, List<TieId>>,  // These are in order.
}

pub fn Paths.new(phase: Phase) -> Paths {
  var ties_of = Map<Entrant, List<TieId>>()
  for id, tie in phase.ties {
    for side in tie.sides { ties_of.get_or_insert(side, []).push(id) }
  }

  Paths { phase, ties_of }
}

pub fn Paths.before(self, entrant: Entrant, id: TieId) -> [TieId] {
  @ties_of[entrant][..@ties_of[entrant].partition_point(other => other < id)]
}

pub fn Paths.after(self, entrant: Entrant, id: TieId) -> [TieId] {
  @ties_of[entrant][@ties_of[entrant].partition_point(other => other <= id)..]
}

pub fn Paths.plays_after(self, entrant: Entrant, id: TieId) -> Bool {
  @phase.qualified.has(entrant) or not @after(entrant, id).is_empty()
}

// Whether it has one tie, which no note vouches for, and no group just before it or later.
pub fn Paths.has_only_one_tie(self, entrant: Entrant) -> Bool {
  @ties_of[entrant] is [only]
    and not @phase.ties[only].is_vouched_for()
    and not @phase.origins.has(entrant)
    and not @phase.qualified.has(entrant)
}

// Whether it lost an earlier tie than `id`, apart from those that `is_doubted` marks.
pub fn Paths.has_lost_before(self, entrant: Entrant, id: TieId, is_doubted: [Bool]) -> Bool {
  @ties_of[entrant].any(earlier => {
    tie = @phase.ties[earlier]
    earlier < id and not is_doubted[earlier] and tie.winner() == tie.opponent_of(entrant)
  })
}

// How far an entrant got after this tie: to the next groups or the noted final, or else to its last
// tie against an unbeaten opponent. A final comes after the match for third place, so the later one
// is the better.
pub fn Paths.reach(
  self,
  entrant: Entrant,
  id: TieId,
  is_beaten_before: fn(Entrant, TieId) -> Bool,
) -> Int {
  if @phase.qualified.has(entrant) { return @phase.ties.size }
  if @after(entrant, id).any(later => @phase.ties[later].noted_stage == :final) {
    return @phase.ties.size
  }

  @after(entrant, id).last_where(
    later => @phase.ties[later].noted_stage != :third_place
      and not is_beaten_before(@phase.ties[later].opponent_of(entrant), later)
  ) else id
}
