// Suggests who could be in a group that begins with a given game, the seed. It goes by the next
// opponents of that game's two entrants, and leaves it to group_candidates.stet to judge them.
import ./groups { max_legs }
import ./schedule { Entrant, GameId, Schedule }

// The first `count` different opponents that an entrant meets, from the game `first` on.
fn next_opponents(
  schedule: Schedule,
  entrant: Entrant,
  first: GameId,
  count: Size,
) -> List<Entrant> {
  var meetings = Map<Entrant, Int>()
  for id in schedule.games_from(entrant, first) {
    opponent = schedule.games[id].opponent_of(entrant)
    if meetings.size == count or (meetings.get(opponent) else 0) > max_legs { break }
    meetings.increment(opponent)
  }

  meetings.keys()
}

// Returns the seed's entrants, and whoever is among the next `depth` opponents of half the pool.
fn vote(schedule: Schedule, seed: GameId, pool: Set<Entrant>, depth: Size) -> List<Entrant> {
  var votes = Map<Entrant, Int>()
  for voter in pool {
    for opponent in next_opponents(schedule, voter, seed, depth) { votes.increment(opponent) }
  }

  var members = Set.of([schedule.games[seed].home, schedule.games[seed].away])
  for entrant, count in votes {
    if count >= 2 and 2 * count >= depth { members.add(entrant) }
  }

  members.keys().sorted()
}

// Whether an entrant's own games from `first` on look like a group of these members. It may have
// half as many flaws again as the group could have for each member, and two more.
fn meets_evenly(
  schedule: Schedule,
  entrant: Entrant,
  first: GameId,
  members: Set<Entrant>,
) -> Bool {
  opponents = members.size - 1
  allowed = List.filled_by(max_legs, at => 3 * min(at + 1, 2) * opponents / 8 + 2)
  var flaws = List.filled_by(max_legs, at => (at + 1) * opponents)  // With one leg, two and so on
  var meetings = Map<Entrant, Int>(), strays = 0
  for id in schedule.games_from(entrant, first) {
    opponent = schedule.games[id].opponent_of(entrant)
    edit leg = meetings.get_or_insert(opponent, if members.has(opponent) { 0 } else { max_legs })
    leg += 1
    for at in 0..max_legs {
      flaws[at] += if leg <= at + 1 { -1 } else { 1 }
      if flaws[at] <= allowed[at] { return true }
    }

    if leg > max_legs { strays += 1 }
    if strays > allowed[max_legs - 1] { break }
  }

  false
}

// A group of up to this many is quick to score, so it's always tried.
pub const small_group = 10

// Given years enough, everyone meets in friendlies too, and scoring such a crowd from each of its
// games would take minutes. But there, some meet again and again before others have met once.
fn is_worth_trying(schedule: Schedule, seed: GameId, members: Set<Entrant>) -> Bool {
  (home, away) = schedule.games[seed].pair()
  members.size <= small_group
    or [home, away].any(entrant => meets_evenly(schedule, entrant, seed, members))
}

// Suggests sets of members, at each depth where the seed's entrants have met much the same others.
pub fn suggest(schedule: Schedule, seed: GameId) -> Set<List<Entrant>> {
  (home, away) = schedule.games[seed].pair()

  // Each member plays at least half of its games, so the less busy of the two limits the size.
  most = 2 * min(schedule.games_from(home, seed).size, schedule.games_from(away, seed).size) + 2
  circles = [home, away].map(entrant => next_opponents(schedule, entrant, seed, most))
  var pool = Set.of([home, away]), suggestions = Set<List<Entrant>>()
  for at in 1..max(circles[0].size, circles[1].size) {
    for circle in circles {
      if circle.get(at) is some(opponent) { pool.add(opponent) }
    }

    // In a perfect group, the pool has depth + 1 entrants.
    depth = at + 1
    if pool.size > depth + 3 + depth / 8 or not is_worth_trying(schedule, seed, pool) { continue }

    // A vote copes with gaps. The opponents that the two share cope better with a stray game.
    in_common =
      Set.of(circles[0].first_items(depth)).intersection(Set.of(circles[1].first_items(depth)))
    for members in [vote(schedule, seed, pool, depth), (in_common.keys() + [home, away]).sorted()] {
      if members.size >= 3 and is_worth_trying(schedule, seed, Set.of(members)) {
        suggestions.add(members)
      }
    }
  }

  suggestions
}
