// A group of three has too few games to be known by them alone, so this goes by the ties after it.
import ./groups { Group }
import ./schedule { Schedule }
import ./standings { WinPoints }

// A semi-final and a final among a group's three members look like one more leg with a gap. This
// takes them out of a tournament's only group, if they're all that follows the rest of it.
pub fn release_knockout(schedule: Schedule, edit group: Group, win_points: WinPoints) {
  if group.members.size != 3 or group.legs == 1 or group.missing_count() != 1 { return }
  own = group.games[..group.games.size - 2]
  end = schedule.games[own[own.size - 1]].day
  later = groups.games_outside(schedule, []).filter(id => schedule.games[id].day > end)
  if later != group.games.last_items(2) { return }

  (semi_final, final) = (schedule.games[later[0]], schedule.games[later[1]])
  winner = semi_final.winner() else return
  [first] = group.members.filter(it => it != semi_final.home and it != semi_final.away)
    else panic("a game has two of the three")
  if final.day == semi_final.day or final.pair() != (min(first, winner), max(first, winner)) {
    return
  }

  (members, played) = (schedule.names_of(group.members), schedule.matches_at(own))
  rows = standings.table_of(members, played, win_points, Map())
  is_complete = rows.all(row => row.played == 2 * (group.legs - 1))
  is_top = rows.any(row => row.entrant == schedule.names[first] and row.points == rows[0].points)
  if is_complete and is_top {
    group.games.truncate(group.games.size - 2)
    group.legs -= 1
  }
}
