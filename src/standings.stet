// A group's table and its gaps.
import ./groups { Group }
import ./report { Gap, Row }
import ./schedule { Entrant, Schedule }

pub type WinPoints = u8 where it >= 1

fn add_result(edit row: Row, scored: Int, conceded: Int, win_points: WinPoints) {
  row.played += 1
  row.scored += scored
  row.conceded += conceded
  if scored > conceded {
    row.won += 1
    row.points += win_points
  } else if scored == conceded {
    row.drawn += 1
    row.points += 1
  } else {
    row.lost += 1
  }
}

// The best place that each entrant went on to play for, where 1 is the title.
pub type Stakes = Map<Text, Int>

// The organizers' tie-breaks aren't known, so entrants who are level on points are ordered by what
// they went on to play for. Entrants whom nothing separates share a position.
pub fn table_of(
  schedule: Schedule,
  group: Group,
  win_points: WinPoints,
  stakes: Stakes,
) -> List<Row> {
  // Nobody is above an entrant with more points, whatever they went on to play for.
  claim every at in 1..result.size { result[at - 1].points >= result[at].points }

  var by_member = Map.of(group.members, member => (member, Row { entrant: schedule.names[member] }))
  for id in group.games {
    game = schedule.games[id]
    add_result(edit by_member[game.home], game.home_score, game.away_score, win_points)
    add_result(edit by_member[game.away], game.away_score, game.home_score, win_points)
  }

  var rows = by_member.values()
  rows.sort_by(row => (order_of(row, stakes), row.entrant[..]))
  for at in 0..rows.size {
    is_level = at > 0 and order_of(rows[at], stakes) == order_of(rows[at - 1], stakes)
    rows[at].position = if is_level { rows[at - 1].position } else { at + 1 }
  }

  rows
}

fn order_of(row: Row, stakes: Stakes) -> (Int, Int, Int, Int) {
  stake = stakes.get(row.entrant) else Int.max_value()
  (-row.points, stake, row.conceded - row.scored, -row.scored)
}

// Returns a gap for each time that two members should have met, and didn't.
pub fn gaps_of(schedule: Schedule, group: Group) -> List<Gap> {
  var meetings = Map<(Entrant, Entrant), Int>(), gaps = List<Gap>()
  for id in group.games { meetings.increment(schedule.games[id].pair()) }
  for at, a in group.members {
    for b in group.members[at + 1..] {
      for _ in (meetings.get((min(a, b), max(a, b))) else 0)..group.legs {
        gaps.push(Gap { between: [schedule.names[a], schedule.names[b]] })
      }
    }
  }

  gaps
}
