// Divides a tournament at its group stages. The ties before, between and after them are separate
// knockouts, which are called phases here.
import ./groups { Group }
import ./matches { KnownStage }
import ./schedule { Entrant, Game, GameId, Schedule }
import ./standings { WinPoints }
import ./ties { Tie }

pub type TieId = Size  // A position in Phase.ties

// How an entrant finished in its group.
pub data Origin {
  group: Size,
  position: Int,
  points: Int,
  won: Int,
  drawn: Int,
  may_have_won: Bool,  // It's top, or a tie-break or a missing game could have put it there.
}

// How to read what the results leave open. knockout_search.stet tries the other ways.
pub data Assumptions {
  // Whether a single game near another tie's two legs may have lost one
  may_have_lone_legs: Bool = true,

  // Whether someone who has only met beaten sides so far may have lost a missing tie
  doubts_newcomers: Bool = false,
}

pub data Phase {
  ties: List<Tie> = [],  // These are in the order that they began.
  games: List<GameId> = [],  // Every game that its date allows here, in a tie or not
  origins: Map<Entrant, Origin> = Map(),  // The entrants of the group stage before it
  qualified: Set<Entrant> = Set(),  // The entrants of the group stages after it
  grouped: Set<Entrant>,  // The entrants of every group stage
  gaps: List<List<[Entrant; 2]>> = [],  // The missing games of each group before it
  placement_groups: List<List<Entrant>> = [],  // The members of any that are played beside it
  win_points: WinPoints,
  groups_end: Int = 0,  // The last day of the group stage before it
  assumed: Assumptions = Assumptions {},
}

// Whether it ends the tournament, and so has a final.
pub fn Phase.is_closing(self) -> Bool { @qualified.is_empty() }

// The tie that's noted as the final, or as the one for third place.
pub fn Phase.noted(self, stage: KnownStage) -> TieId? {
  if @is_closing() { @ties.find_where(tie => tie.noted_stage == stage) } else { none }
}

// Whether at most one group comes before it.
pub fn Phase.has_single_group(self) -> Bool { @origins.all((_, origin) => origin.group == 0) }

// Its time begins with the group stage, so it also has outsiders' games from during the groups.
pub fn Phase.is_after_groups(self, game: Game) -> Bool {
  game.day > @groups_end or (@origins.has(game.home) and @origins.has(game.away))
}

data Span { first_day: Int, last_day: Int }

// For each entrant, the days of its games in each group stage that it's in.
fn group_spans(schedule: Schedule, stages: [List<Group>]) -> List<Map<Size, Span>> {
  var spans = List.filled(schedule.names.size, Map<Size, Span>())
  for at, stage in stages {
    for id in stage.flat_map(group => group.games) {
      game = schedule.games[id]
      for entrant in [game.home, game.away] {
        edit span =
          spans[entrant].get_or_insert(at, Span { first_day: game.day, last_day: game.day })
        span.last_day = game.day
      }
    }
  }

  spans
}

// Someone may still qualify for a group stage that has begun, until its own first game there.
fn phase_of(game: Game, starts: [Int], spans: [Map<Size, Span>]) -> Size? {
  own = spans[game.home].entry_list() + spans[game.away].entry_list()
  ahead = own.filter(it => game.day < it.value.first_day).map(it => it.key).min() else starts.size
  at = min(ahead, starts.partition_point(day => day <= game.day))
  fits = own.all(it => if it.key < at {
    it.value.last_day < game.day
  } else {
    game.day < it.value.first_day
  })

  if fits { at } else { none }
}

// The last day of each entrant's ties in earlier phases. A tie can run on past the start of a group
// stage, into the time of the next phase.
pub type BusyDays { until: Map<Entrant, Int> = Map() }

pub fn BusyDays.new() -> BusyDays { BusyDays {} }

pub fn BusyDays.add(edit self, played: [Tie]) {
  for tie in played {
    for side in tie.sides {
      @until[side] = max(tie.last_day(), @until.get(side) else tie.last_day())
    }
  }
}

pub fn BusyDays.allow(self, game: Game) -> Bool {
  not [game.home, game.away].any(side => @until.get(side) is some(day) and day >= game.day)
}

fn origins_in(schedule: Schedule, stage: [Group], win_points: WinPoints) -> Map<Entrant, Origin> {
  var origins = Map<Entrant, Origin>()
  for at, group in stage {
    (members, played) = (schedule.names_of(group.members), schedule.matches_at(group.games))
    rows = standings.table_of(members, played, win_points, Map())
    for row in rows {
      unplayed = group.legs * (rows.size - 1) - row.played
      origins[schedule.numbers[row.entrant]] = Origin {
        group: at,
        position: row.position,
        points: row.points,
        won: row.won,
        drawn: row.drawn,
        may_have_won: row.points + unplayed * win_points >= rows[0].points,
      }
    }
  }

  origins
}

fn gaps_in(schedule: Schedule, group: Group) -> List<[Entrant; 2]> {
  if group.missing_count() == 0 { return [] }
  standings.gaps_of(schedule.names_of(group.members), schedule.matches_at(group.games), group.legs)
    .map(gap => [schedule.numbers[gap.between[0]], schedule.numbers[gap.between[1]]])
}

// Returns one more phase than there are group stages. A tie that's played while one of its entrants
// is busy in a group isn't in any of them.
pub fn divide(
  schedule: Schedule,
  stages: [List<Group>],
  for_places: [Group],
  win_points: WinPoints,
) -> List<Phase> {
  grouped = Set.of(stages.flat_map(stage => stage.flat_map(group => group.members)))
  var phases = List.filled(stages.size + 1, Phase { grouped, win_points })
  phases[stages.size].placement_groups = for_places.map(group => group.members)
  for at, stage in stages {
    phases[at + 1].origins = origins_in(schedule, stage, win_points)
    phases[at + 1].gaps = stage.map(group => gaps_in(schedule, group))
    last = stage.flat_map(group => group.games).max() else panic("a group has games")
    phases[at + 1].groups_end = schedule.games[last].day
  }

  for at in reverse 0..stages.size {
    phases[at].qualified = phases[at + 1].qualified.union(Set.of(phases[at + 1].origins.keys()))
  }

  spans = group_spans(schedule, stages)
  starts = stages.map(stage => schedule.games[stage[0].games[0]].day)
  outside = groups.games_outside(schedule, stages)
  for id in outside {
    if phase_of(schedule.games[id], starts, spans) is some(at) { phases[at].games.push(id) }
  }

  for tie in ties.combine(schedule, outside) {
    is_busy = tie.sides.any(
      side => spans[side].any(
        (stage, span) => starts[stage] <= tie.last_day() and tie.first_day() <= span.last_day
      )
    )
    if not is_busy {
      phases[starts.partition_point(day => day <= tie.first_day())].ties.push(tie)
    }
  }

  var busy = BusyDays()
  for edit phase in phases {
    phase.ties.retain(tie => busy.allow(tie.games[0]))
    busy.add(phase.ties)
  }

  phases
}
