// Finds groups for the lower places, such as a relegation round, which are played beside the
// title's bracket. Taken for the next group stage, they would leave that bracket nowhere to lead.
import ./groups { Group }
import ./knockout_search
import ./phases { Origin }
import ./schedule { Entrant, GameId, Schedule }
import ./sparse_groups
import ./standings { WinPoints }

// Each member's games, from the day on which it begins in its group.
fn games_from_start(schedule: Schedule, stage: [Group]) -> Set<GameId> {
  var found = Set<GameId>(), begun = Set<Entrant>()
  for id in stage.flat_map(group => group.games) {
    game = schedule.games[id]
    first = schedule.first_from(game.day)
    for member in [game.home, game.away] {
      if begun.add(member) { found.extend(schedule.games_from(member, first)) }
    }
  }

  found
}

// What's left for the rest of the tournament, since whoever begins in such a group is out.
pub fn schedule_beside(schedule: Schedule, stage: [Group]) -> Schedule {
  from schedule

  schedule.without(games_from_start(schedule, stage))
}

// Whether it played in the groups, and wasn't alone at the top of its own.
fn could_be_out(origins: Map<Entrant, Origin>, entrant: Entrant) -> Bool {
  own = origins.get(entrant) else return false
  origins.any(
    (other, theirs) => other != entrant
      and theirs.group == own.group
      and theirs.points >= own.points
  )
}

// Whether the last of these stages is for those who went out, while others play for the title.
pub fn come_last(schedule: Schedule, stages: [List<Group>], win_points: WinPoints) -> Bool {
  last = stages.last() else return false
  members = Set.of(last.flat_map(group => group.members))
  rest = schedule_beside(schedule, last)

  // Only the stage just before matters here, and there can be thousands.
  earlier = sparse_groups.complete(rest, copy stages[..stages.size - 1].last_items(1))
  var all_phases = phases.divide(rest, earlier, last, win_points)
  edit phase = all_phases[earlier.size]
  knockout = knockout_search.find(rest, edit phase)
  (title, beaten) = (knockout.title_entrants(), knockout.beaten_before_final())
  are_out = members.all(member => if title.has(member) {
    beaten.has(member)
  } else {
    could_be_out(phase.origins, member)
  })

  // A group that sends someone on into the bracket is a second chance.
  leads_on = games_from_start(schedule, last).any(id => {
    game = schedule.games[id]
    [game.home, game.away].any(side => title.has(side) and not members.has(side))
  })

  if title.is_empty() or not are_out or leads_on { return false }

  // The bracket's games may instead be what's left of another group like these.
  has_peer = sparse_groups.complete(schedule, copy stages)[stages.size - 1].size > last.size
  not has_peer or (title.size >= 4 and knockout.leftovers().is_empty())
}
