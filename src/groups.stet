// Finds groups in which everyone met.
//
// Each game that no group has taken yet is tried as the first game of one. The next opponents of
// its two entrants suggest who the members are, and each suggestion is then scored by how many of
// its games were found, how many are missing, and how many other games interrupt it.
import ./group_candidates
import ./schedule { Entrant, Game, GameId, Schedule }

pub data Group {
  members: List<Entrant>,
  games: List<GameId>,  // These are in order, and there's at least one.
  legs: Size,           // How many times each pair should meet
}

// Entrants who meet more often than this are shown as playing one group after another.
pub const max_legs = 4

pub fn Group.pair_count(self) -> Int { @members.size * (@members.size - 1) / 2 }

pub fn Group.missing_count(self) -> Int { @legs * @pair_count() - @games.size }

// Two games are too few to be a group, unless the two who didn't meet go straight on to a noted
// tie.
fn trio_starting_at(schedule: Schedule, is_taken: [Bool], seed: GameId) -> Group? {
  game = schedule.games[seed]
  for both in [game.home, game.away] {
    [_, second, ..] = schedule.games_from(both, seed) else continue
    (a, b) = (game.opponent_of(both), schedule.games[second].opponent_of(both))
    [_, next, ..] = schedule.games_from(a, seed) else continue
    if a != b
        and not is_taken[second]
        and schedule.noted_stages.has(next)
        and schedule.games_from(b, seed).first_items(2) == [second, next] {
      return Group { members: [both, a, b].sorted(), games: [seed, second], legs: 1 }
    }
  }

  none
}

// A group with gaps that looks like a knockout is passed over, and may then be found from its
// second game, with a later rematch in place of the first. This puts the first one back.
fn with_first_meeting(schedule: Schedule, is_taken: [Bool], take group: Group) -> Group {
  (home, away) = schedule.games[group.games[group.games.size - 1]].pair()
  first = schedule.game_before(home, group.games[0]) else return group
  if group.missing_count() > 0
      and not is_taken[first]
      and schedule.game_before(away, group.games[0]) == first {
    _ = group.games.pop()
    group.games.insert(0, first)
  }

  group
}

// Whether two members have met more often than the group has legs, by this game of theirs.
fn is_extra_meeting(schedule: Schedule, group: Group, id: GameId) -> Bool {
  (a, b) = schedule.games[id].pair()
  meetings = schedule.games_between(a, group.games[0], id + 1)
    .count(other => schedule.games[other].pair() == (a, b))
  meetings > group.legs
}

// Whether the group was plainly over before its last game. Two other members had an extra meeting
// on that day or before, and on a later day than all the rest.
fn was_over_before_last(schedule: Schedule, group: Group) -> Bool {
  [previous, last] = group.games.last_items(2).map(id => schedule.games[id]) else return false
  others = group.members.filter(member => member != last.home and member != last.away)
  (first, end) = (schedule.first_after(previous.day), schedule.first_after(last.day))
  others.any(
    member => schedule.games_between(member, first, end).any(
      id => others.has(schedule.games[id].opponent_of(member))
        and is_extra_meeting(schedule, group, id)
    )
  )
}

// Leaves out a game of the next round that only stood in for a missing one.
pub fn without_stand_ins(schedule: Schedule, take group: Group) -> Group {
  while was_over_before_last(schedule, group) { _ = group.games.pop() }
  group
}

// Returns the groups in the order that they began. No game is in two of them.
pub fn find(schedule: Schedule) -> List<Group> {
  var is_taken = List.filled_by(
    schedule.games.size,
    id => schedule.rejected.has(id) or schedule.noted_stages.has(id),
  )
  var found = List<Group>(), veterans = Set<Entrant>()
  for seed in 0..schedule.games.size {
    if is_taken[seed] { continue }
    best = (group_candidates.best_starting_at(schedule, is_taken, veterans, seed)
        else trio_starting_at(schedule, is_taken, seed))
      else continue
    group = without_stand_ins(schedule, with_first_meeting(schedule, is_taken, best))
    for id in group.games { is_taken[id] = true }
    veterans.extend(group.members)
    found.push(group)
  }

  found.sort_by(group => group.games[0])
  found
}

// Returns the groups of each stage. A new stage begins when someone starts on another group.
pub fn find_stages(schedule: Schedule) -> List<List<Group>> {
  var stages = List<List<Group>>(), entrants = Set<Entrant>()
  for group in find(schedule) {
    if stages.is_empty() or group.members.any(member => entrants.has(member)) {
      stages.push([])
      entrants = Set()
    }

    entrants.extend(group.members)
    stages[stages.size - 1].push(group)
  }

  stages
}

// The games that count and aren't in one of these stages, in order.
pub fn games_outside(schedule: Schedule, stages: [List<Group>]) -> List<GameId> {
  inside = Set.of(stages.flat_map(stage => stage.flat_map(group => group.games)))
  var games = schedule.counted_games()
  games.retain(id => not inside.has(id))
  games
}
