// A group's table and its gaps.
import ./groups { Group }
import ./matches { Match }
import ./promises
import ./report { Gap, Row }
import ./schedule { Entrant, Schedule }

pub type WinPoints = u8 where it >= 1

fn add_result(edit row: Row, scored: Int, conceded: Int, win_points: WinPoints) {
  row.played += 1
  row.scored += scored
  row.conceded += conceded
  if scored > conceded {
    row.won += 1
    row.points += win_points
  } else if scored == conceded {
    row.drawn += 1
    row.points += 1
  } else {
    row.lost += 1
  }
}

// The best place that each entrant went on to play for, where 1 is the title.
pub type Stakes = Map<Text, Int>

fn tally(members: Set<Text>, played: [Match], win_points: WinPoints) -> Map<Text, Row> {
  claim every name: Text { result.has(name) == members.has(name) }
  claim every name, row in result {
    row.entrant == name and promises.counts_only(row, played, win_points)
  }

  claim every m in played {
    m.home != m.away and members.has(m.home) and members.has(m.away)
  }

  var by_member = Map.of(members.keys(), name => (copy name, Row { entrant: name }))
  for at, m in played {
    invariant every name, row in by_member {
      row.entrant == name and promises.counts_only(row, played[..at], win_points)
    }

    if m.home == m.away or not members.has(m.home) or not members.has(m.away) {
      panic("a group's matches are between its members")
    }

    add_result(edit by_member[m.home], m.home_score, m.away_score, win_points)
    add_result(edit by_member[m.away], m.away_score, m.home_score, win_points)
  }

  by_member
}

// The organizers' tie-breaks aren't known, so entrants who are level on points are ordered by what
// they went on to play for. Entrants whom nothing separates share a position.
pub fn table_of(
  members: Set<Text>,
  played: [Match],
  win_points: WinPoints,
  stakes: Stakes,
) -> List<Row> {
  claim promises.is_true_table(result, played, win_points)
  claim every name: Text { promises.has_row(result, name) == members.has(name) }

  var rows = tally(members, played, win_points).values()
  rows.sort_by(row => (order_of(row, stakes), row.entrant[..]))
  for at in 0..rows.size {
    invariant every next in 1..rows.size { rows[next - 1].points >= rows[next].points }
    invariant every done in 0..at { promises.has_fair_position(rows, done) }

    is_level = at > 0 and order_of(rows[at], stakes) == order_of(rows[at - 1], stakes)
    rows[at].position = if is_level { rows[at - 1].position } else { at + 1 }
  }

  rows
}

fn order_of(row: Row, stakes: Stakes) -> (Int, Int, Int, Int) {
  stake = stakes.get(row.entrant) else Int.max_value()
  (-row.points, stake, row.conceded - row.scored, -row.scored)
}

// Returns a gap for each time that two members should have met, and didn't.
pub fn gaps_of(schedule: Schedule, group: Group) -> List<Gap> {
  var meetings = Map<(Entrant, Entrant), Int>(), gaps = List<Gap>()
  for id in group.games { meetings.increment(schedule.games[id].pair()) }
  for at, a in group.members {
    for b in group.members[at + 1..] {
      for _ in (meetings.get((min(a, b), max(a, b))) else 0)..group.legs {
        gaps.push(Gap { between: [schedule.names[a], schedule.names[b]] })
      }
    }
  }

  gaps
}
