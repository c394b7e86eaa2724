// A group of three has too few games to be known by them alone, so this goes by the ties after it.
// It has three special cases:
// - `before_noted_tie` finds one with a gap by a note, where the search finds no group.
// - `release_knockout` takes a semi-final and a final out of one that the search found.
// - `try_beside_fours` finds one with a gap by the group of four beside it.
import ./groups { Group }
import ./plan { Plan }
import ./schedule { Entrant, GameId, Schedule }
import ./standings { WinPoints }

// Two games are too few to be a group, unless the two who didn't meet go straight on to a noted
// tie.
pub fn before_noted_tie(schedule: Schedule, is_taken: [Bool], seed: GameId) -> Group? {
  game = schedule.games[seed]
  for both in [game.home, game.away] {
    [_, second, ..] = schedule.games_from(both, seed) else continue
    (a, b) = (game.opponent_of(both), schedule.games[second].opponent_of(both))
    [_, next, ..] = schedule.games_from(a, seed) else continue
    if a != b
        and not is_taken[second]
        and schedule.noted_stages.has(next)
        and schedule.games_from(b, seed).first_items(2) == [second, next] {
      return Group { members: [both, a, b].sorted(), games: [seed, second], legs: 1 }
    }
  }

  none
}

// A semi-final and a final among a group's three members look like one more leg with a gap. This
// takes them out of a tournament's only group, if they're all that follows the rest of it.
pub fn release_knockout(schedule: Schedule, edit group: Group, win_points: WinPoints) {
  if group.members.size != 3 or group.legs == 1 or group.missing_count() != 1 { return }
  own = group.games[..group.games.size - 2]
  end = schedule.games[own[own.size - 1]].day
  later = schedule.counted_games().filter(id => schedule.games[id].day > end)
  if later != group.games.last_items(2) { return }

  (semi_final, final) = (schedule.games[later[0]], schedule.games[later[1]])
  winner = semi_final.winner() else return
  [first] = group.members.filter(it => it != semi_final.home and it != semi_final.away)
    else panic("a game has two of the three")
  if final.day == semi_final.day or final.pair() != (min(first, winner), max(first, winner)) {
    return
  }

  (members, played) = (schedule.names_of(group.members), schedule.matches_at(own))
  rows = standings.table_of(members, played, win_points, Map())
  is_complete = rows.all(row => row.played == 2 * (group.legs - 1))
  is_top = rows.any(row => row.entrant == schedule.names[first] and row.points == rows[0].points)
  if is_complete and is_top {
    group.games.truncate(group.games.size - 2)
    group.legs -= 1
  }
}

// Two games among three entrants who are in no other group, which began during a group of four.
data Trio {
  group: Group,
  stage: Size,
  crossings: List<GameId> = [],  // Their later games against members of such a group
}

// When a group of four was under way.
data Four { stage: Size, first_day: Int, last_day: Int }

// The groups of four that each entrant is in.
fn fours_in(schedule: Schedule, stages: [List<Group>]) -> Map<Entrant, List<Four>> {
  var found = Map<Entrant, List<Four>>()
  for stage, its_groups in stages {
    for group in its_groups {
      if group.members.size != 4 { continue }
      days = group.games.map(id => schedule.games[id].day)
      four = Four { stage, first_day: days[0], last_day: days[days.size - 1] }
      for member in group.members { found.get_or_insert(member, []).push(four) }
    }
  }

  found
}

// The group that an entrant's first games make, from the start of a group of four on. `apart` has
// only the games between those who are in no group.
fn trio_during(apart: Schedule, four: Four, entrant: Entrant) -> Group? {
  start = apart.first_from(four.first_day)
  opener = apart.games[try apart.games_from(entrant, start).first()]
  for both in [opener.home, opener.away] {
    [first, second, ..] = apart.games_from(both, start) else continue
    (a, b) = (apart.games[first].opponent_of(both), apart.games[second].opponent_of(both))
    are_all_they_played = apart.games_between(a, start, second + 1) == [first]
      and apart.games_between(b, start, second + 1) == [second]
    if are_all_they_played
        and [both, a, b].has(entrant)
        and apart.games[first].day <= four.last_day
        and not [first, second].any(id => apart.noted_stages.has(id)) {
      return Group { members: [both, a, b].sorted(), games: [first, second], legs: 1 }
    }
  }

  none
}

// Whether either side of this game has played another since the group of four ended, which makes it
// a rematch in the knockout.
fn has_moved_on(schedule: Schedule, four: Four, id: GameId) -> Bool {
  (home, away) = schedule.games[id].pair()
  [home, away].any(
    side => schedule.game_before(side, id) is some(other)
      and schedule.games[other].day > four.last_day
  )
}

// Each trio that goes on to meet a member of the group of four. No entrant is in two of them.
fn beside_fours(schedule: Schedule, stages: [List<Group>], for_places: [Group]) -> List<Trio> {
  fours = fours_in(schedule, stages)
  all_groups = stages.flat_map(stage => stage) + for_places
  grouped = Set.of(all_groups.flat_map(group => group.members))
  if fours.is_empty() or grouped.size == schedule.names.size { return [] }

  apart = schedule.without(Set.of(grouped.keys().flat_map(member => schedule.games_of[member])))
  var found = List<Trio>(), trio_of = Map<Entrant, Size>()
  for id in groups.games_outside(schedule, stages) {
    game = schedule.games[id]
    [entrant] = [game.home, game.away].filter(side => not grouped.has(side)) else continue
    for four in fours.get(game.opponent_of(entrant)) else continue {
      group = trio_during(apart, four, entrant) else continue
      second = group.games[1]
      if game.day <= schedule.games[second].day or has_moved_on(schedule, four, second) { continue }
      if not group.members.any(member => trio_of.has(member)) {
        for member in group.members { trio_of[member] = found.size }
        found.push(Trio { group, stage: four.stage })
      }

      if trio_of.get(entrant) is some(at) { found[at].crossings.push(id) }
    }
  }

  found
}

fn added_to(known: [List<Group>], found: [Trio]) -> List<List<Group>> {
  var stages = copy known
  for trio in found {
    edit stage = stages[trio.stage]
    stage.insert(stage.partition_point(group => group.games[0] < trio.group.games[0]), trio.group)
  }

  stages
}

// Returns the plan that `plan_around` makes of the stages, with any such trios among them. Two
// games are only a group if one of the three goes on to a tie, which it takes a plan to see. So
// each trio that doesn't is dropped, and the plan is made again.
pub fn try_beside_fours(
  schedule: Schedule,
  stages: [List<Group>],
  for_places: [Group],
  plan_around: fn([List<Group>]) -> Plan,
) -> Plan {
  var on_trial = beside_fours(schedule, stages, for_places)
  loop {
    trial = plan_around(added_to(stages, on_trial))
    count = on_trial.size
    on_trial.retain(trio => trio.crossings.any(id => trial.homes[id] is :place(_)))
    if on_trial.size == count { return trial }
  }
}
