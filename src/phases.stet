// Divides a tournament at its group stages. The ties before, between and after them are separate
// knockouts, which are called phases here.
import ./groups { Group }
import ./schedule { Entrant, GameId, Schedule }
import ./standings { WinPoints }
import ./ties { Tie }

pub type TieId = Size  // A position in Phase.ties

// How an entrant finished in its group.
pub data Origin {
  group: Size,
  position: Int,
  won: Int,
  drawn: Int,
  may_have_won: Bool,  // It's top, or a tie-break or a missing game could have put it there.
}

pub data Phase {
  ties: List<Tie> = [],                   // These are in the order that they began.
  origins: Map<Entrant, Origin> = Map(),  // The entrants of the group stage before it
  qualified: Set<Entrant> = Set(),        // The entrants of the group stages after it
}

// Whether it ends the tournament, and so has a final.
pub fn Phase.is_closing(self) -> Bool { @qualified.is_empty() }

// For each entrant, the day of its last game in each group stage that it's in.
fn last_group_days(schedule: Schedule, stages: [List<Group>]) -> List<Map<Int, Int>> {
  var last_days = List.filled(schedule.names.size, Map<Int, Int>())
  for at, stage in stages {
    for id in stage.flat_map(group => group.games) {
      game = schedule.games[id]
      for entrant in [game.home, game.away] { last_days[entrant][at] = game.day }
    }
  }

  last_days
}

fn origins_in(schedule: Schedule, stage: [Group], win_points: WinPoints) -> Map<Entrant, Origin> {
  var origins = Map<Entrant, Origin>()
  for at, group in stage {
    rows = standings.table_of(schedule, group, win_points, Set())
    for row in rows {
      unplayed = group.legs * (rows.size - 1) - row.played
      origins[schedule.numbers[row.entrant]] = Origin {
        group: at,
        position: row.position,
        won: row.won,
        drawn: row.drawn,
        may_have_won: row.points + unplayed * win_points >= rows[0].points,
      }
    }
  }

  origins
}

// Returns one more phase than there are group stages. A tie that's played while one of its entrants
// is busy in a group isn't in any of them.
pub fn divide(schedule: Schedule, stages: [List<Group>], win_points: WinPoints) -> List<Phase> {
  var phases = List.filled(stages.size + 1, Phase {})
  for at, stage in stages {
    phases[at + 1].origins = origins_in(schedule, stage, win_points)
  }

  for at in reverse 0..stages.size {
    phases[at].qualified = phases[at + 1].qualified.union(Set.of(phases[at + 1].origins.keys()))
  }

  last_days = last_group_days(schedule, stages)
  starts = stages.map(stage => schedule.games[stage[0].games[0]].day)
  for tie in ties.combine(schedule, groups.games_outside(schedule, stages)) {
    is_busy = tie.sides.any(
      side => last_days[side].any(
        (stage, last_day) => starts[stage] <= tie.last_day() and tie.first_day() <= last_day
      )
    )
    if not is_busy {
      phases[starts.partition_point(day => day <= tie.first_day())].ties.push(tie)
    }
  }

  // A tie can also run on past the start of a group stage, into the time of the next phase.
  var busy_until = Map<Entrant, Int>()
  for edit phase in phases {
    phase.ties.retain(
      tie => not tie.sides.any(side => busy_until.get(side) is some(day) and day >= tie.first_day())
    )
    for tie in phase.ties {
      for side in tie.sides {
        busy_until[side] = max(tie.last_day(), busy_until.get(side) else tie.last_day())
      }
    }
  }

  phases
}
