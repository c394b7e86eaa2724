// Finds the groups that can be recognized alone, and divides them into stages. Each game that no
// group has taken yet is tried as the first game of one. group_repairs.stet corrects them later.
import ./group_candidates
import ./groups { Group }
import ./rematches
import ./schedule { Entrant, GameId, Schedule }
import ./trios

fn group_starting_at(
  schedule: Schedule,
  is_taken: [Bool],
  veterans: Set<Entrant>,
  seed: GameId,
) -> Group? {
  scored = group_candidates.best_starting_at(schedule, is_taken, veterans, seed)
  best = try (scored else trios.before_noted_tie(schedule, is_taken, seed))
  rematches.without_stand_ins(schedule, rematches.with_first_meeting(schedule, is_taken, best))
}

// Returns the groups in the order that they began. No game is in two of them.
fn find(schedule: Schedule) -> List<Group> {
  var is_taken = List.filled_by(
    schedule.games.size,
    id => schedule.rejected.has(id) or schedule.noted_stages.has(id),
  )
  var found = List<Group>(), veterans = Set<Entrant>()
  for seed in 0..schedule.games.size {
    if is_taken[seed] { continue }
    group = group_starting_at(schedule, is_taken, veterans, seed) else continue
    for id in group.games { is_taken[id] = true }
    veterans.extend(group.members)
    found.push(group)
  }

  found.sort_by(group => group.games[0])
  found
}

// Returns the groups of each stage. A new stage begins when someone starts on another group.
pub fn find_stages(schedule: Schedule) -> List<List<Group>> {
  var stages = List<List<Group>>(), entrants = Set<Entrant>()
  for group in find(schedule) {
    if stages.is_empty() or group.members.any(member => entrants.has(member)) {
      stages.push([])
      entrants = Set()
    }

    entrants.extend(group.members)
    stages[stages.size - 1].push(group)
  }

  stages
}
