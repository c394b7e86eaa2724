// Keeps a later meeting of two members from standing in for their own game in the group.
import ./groups { Group }
import ./schedule { GameId, Schedule }

// A group with gaps that looks like a knockout is passed over, and may then be found from its
// second game, with a later rematch in place of the first. This puts the first one back.
pub fn with_first_meeting(schedule: Schedule, is_taken: [Bool], take group: Group) -> Group {
  (home, away) = schedule.games[group.games[group.games.size - 1]].pair()
  first = schedule.game_before(home, group.games[0]) else return group
  if group.missing_count() > 0
      and not is_taken[first]
      and schedule.game_before(away, group.games[0]) == first {
    _ = group.games.pop()
    group.games.insert(0, first)
  }

  group
}

// Whether two members have met more often than the group has legs, by this game of theirs.
fn is_extra_meeting(schedule: Schedule, group: Group, id: GameId) -> Bool {
  (a, b) = schedule.games[id].pair()
  meetings = schedule.games_between(a, group.games[0], id + 1)
    .count(other => schedule.games[other].pair() == (a, b))
  meetings > group.legs
}

// Whether the group was plainly over before its last game. Two other members had an extra meeting
// on that day or before, and on a later day than all the rest.
fn was_over_before_last(schedule: Schedule, group: Group) -> Bool {
  [previous, last] = group.games.last_items(2).map(id => schedule.games[id]) else return false
  others = group.members.filter(member => member != last.home and member != last.away)
  (first, end) = (schedule.first_after(previous.day), schedule.first_after(last.day))
  others.any(
    member => schedule.games_between(member, first, end).any(
      id => others.has(schedule.games[id].opponent_of(member))
        and is_extra_meeting(schedule, group, id)
    )
  )
}

// Leaves out a game of the next round that only stood in for a missing one.
pub fn without_stand_ins(schedule: Schedule, take group: Group) -> Group {
  while was_over_before_last(schedule, group) { _ = group.games.pop() }
  group
}
