// A group in which everyone meets. group_search.stet finds them.
import ./schedule { Entrant, GameId, Schedule }

pub data Group {
  members: List<Entrant>,
  games: List<GameId>,  // These are in order, and there's at least one.
  legs: Size,           // How many times each pair should meet
}

// Entrants who meet more often than this are shown as playing one group after another.
pub const max_legs = 4

pub fn Group.pair_count(self) -> Int { @members.size * (@members.size - 1) / 2 }

pub fn Group.missing_count(self) -> Int { @legs * @pair_count() - @games.size }

// The games that count and aren't in one of these stages, in order.
pub fn games_outside(schedule: Schedule, stages: [List<Group>]) -> List<GameId> {
  inside = Set.of(stages.flat_map(stage => stage.flat_map(group => group.games)))
  var games = schedule.counted_games()
  games.retain(id => not inside.has(id))
  games
}
