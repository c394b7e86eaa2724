// Combines legs and replays into ties.
import ./matches { KnownStage }
import ./schedule { Entrant, Game, GameId, Schedule }

// One or more games in a row between the same two entrants.
pub data Tie {
  sides: [Entrant; 2],  // The first game's host comes first.
  game_ids: List<GameId>,
  games: List<Game>,
  noted_winner: Entrant? = none,
  noted_stage: KnownStage? = none,
} where not games.is_empty()

pub fn Tie.first_day(self) -> Int { @games[0].day }

pub fn Tie.last_day(self) -> Int { @games[@games.size - 1].day }

pub fn Tie.opponent_of(self, entrant: Entrant) -> Entrant { @games[0].opponent_of(entrant) }

pub fn Tie.total_of(self, entrant: Entrant) -> Int { @games.sum(game => game.score_of(entrant)) }

pub fn Tie.wins_of(self, entrant: Entrant) -> Int { @games.count(game => game.winner() == entrant) }

// The winner by the scores alone. One or two games are added up, and more are decided by wins,
// which covers replays, a play-off after two legs, and a best-of series.
pub fn Tie.leader(self) -> Entrant? {
  (a, b) = (@sides[0], @sides[1])
  lead = if @games.size <= 2 { @total_of(a) - @total_of(b) } else { @wins_of(a) - @wins_of(b) }
  if lead == 0 { return none }
  if lead > 0 { a } else { b }
}

// A note is only given to a tie that's level or has a gap, and then counts as scores would.
pub fn Tie.winner(self) -> Entrant? { @noted_winner else @leader() }

// Whether the organizers say that it's a tie, and so no friendly.
pub fn Tie.is_vouched_for(self) -> Bool { @noted_stage is not none }

// Whether it's noted as the final or for third place, after which its sides have no other tie.
pub fn Tie.is_noted_last(self) -> Bool { @noted_stage is some(:final | :third_place) }

// Whether one more game could have changed the winner: a second leg, or a play-off after one win
// each.
pub fn Tie.could_be_unfinished(self) -> Bool {
  @games.size == 1 or (@games.size == 2 and @sides.all(side => @wins_of(side) == 1))
}

// Whether `id` is the tie's next game, and not a new meeting after the two had moved on.
fn continues(schedule: Schedule, tie: Tie, id: GameId) -> Bool {
  previous = tie.game_ids[tie.game_ids.size - 1]
  games_between = tie.sides.sum(
    side => schedule.games_from(side, previous + 1).size - schedule.games_from(side, id).size
  )
  if games_between != 1 { return games_between == 0 }

  // One friendly may come before a return leg or a replay.
  tie.games is [first] and (first.winner() is none or first.home != schedule.games[id].home)
}

// Combines these games, which have to be in order. Returns the ties in the order that they began.
pub fn combine(schedule: Schedule, game_ids: [GameId]) -> List<Tie> {
  var found = List<Tie>(), latest = Map<(Entrant, Entrant), Size>()
  for id in game_ids {
    game = schedule.games[id]
    if latest.get(game.pair()) is some(at) and continues(schedule, found[at], id) {
      found[at].game_ids.push(id)
      found[at].games.push(game)
    } else {
      latest[game.pair()] = found.size
      found.push(Tie { sides: [game.home, game.away], game_ids: [id], games: [game] })
    }

    edit tie = found[latest[game.pair()]]
    tie.noted_winner = schedule.noted_winners.get(id) else tie.noted_winner
    if schedule.noted_stages.get(id) is some(stage) and tie.noted_stage is none | some(:knockout) {
      tie.noted_stage = stage
    }
  }

  found
}
