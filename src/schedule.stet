// One tournament's matches, with numbers in place of names and dates, for the searches to work on.
import ./matches { KnownStage, Match }
import ./report { Reason }

pub type Entrant = Size  // A position in Schedule.names
pub type GameId = Size   // A position in Schedule.games, so a later game has a higher one

// The groups or ties of one stage take turns, so one may be this many days outside the others.
pub const stagger_days = 3

pub data Game { day: Int, home: Entrant, away: Entrant, home_score: u32, away_score: u32 }

pub fn Game.opponent_of(self, entrant: Entrant) -> Entrant {
  if entrant == @home { @away } else { @home }
}

pub fn Game.score_of(self, entrant: Entrant) -> Int {
  if entrant == @home { @home_score } else { @away_score }
}

pub fn Game.winner(self) -> Entrant? {
  if @home_score == @away_score { return none }
  if @home_score > @away_score { @home } else { @away }
}

// The two entrants, in an order that doesn't depend on who was at home.
pub fn Game.pair(self) -> (Entrant, Entrant) { (min(@home, @away), max(@home, @away)) }

pub data Schedule {
  played: [Match],
  names: List<Text> = [],
  numbers: Map<Text, Entrant> = Map(),
  games: List<Game> = [],                 // There's one for each match, at the same position.
  rejected: Map<GameId, Reason> = Map(),  // These games can't be part of any structure.
  games_of: List<List<GameId>> = [],      // Each entrant's other games, in order
  repeats: Map<GameId, GameId> = Map(),   // The game that each duplicate repeats

  // The notes that the searches are to follow
  noted_stages: Map<GameId, KnownStage> = Map(),
  noted_winners: Map<GameId, Entrant> = Map(),
}

fn Schedule.enter(edit self, m: Match) {
  for name in [m.home, m.away] {
    if @numbers.has(name) { continue }
    @numbers[name] = @names.size
    @names.push(name)
    @games_of.push([])
  }
}

// The matches have to be in order of their dates.
pub fn Schedule.new(played: [Match], friendlies: Set<GameId> = Set()) -> Schedule {
  from played

  var found = Schedule { played }

  // The entrants' numbers break ties in the searches, so a friendly mustn't affect their order.
  for id, m in played {
    if not friendlies.has(id) { found.enter(m) }
  }

  for id in friendlies { found.enter(played[id]) }

  var seen = Map<(Int, Entrant, Entrant, Int, Int), GameId>()
  for id, m in played {
    game = Game {
      day: m.date.day_number(),
      home: found.numbers[m.home],
      away: found.numbers[m.away],
      home_score: m.home_score,
      away_score: m.away_score,
    }

    found.games.push(game)

    (a, b) = game.pair()
    first = seen.get_or_insert((game.day, a, b, game.score_of(a), game.score_of(b)), id)
    if a == b {
      found.rejected[id] = if friendlies.has(id) { :friendly } else { :same_entrant }
    } else if first != id {
      found.repeats[id] = first
      found.rejected[id] = :duplicate
    } else if friendlies.has(id) {
      found.rejected[id] = :friendly
    } else {
      found.games_of[a].push(id)
      found.games_of[b].push(id)
    }
  }

  found
}

pub fn Schedule.names_of(self, entrants: [Entrant]) -> Set<Text> {
  Set.of(entrants.map(entrant => copy @names[entrant]))
}

pub fn Schedule.matches_at(self, ids: [GameId]) -> List<Match> { ids.map(id => copy @played[id]) }

// The games that could be part of a structure, in order.
pub fn Schedule.counted_games(self) -> List<GameId> {
  List.filled_by(@games.size, id => GameId(id)).filter(id => not @rejected.has(id))
}

// Why this game is left over, if it is.
pub fn Schedule.reason_for(self, id: GameId) -> Reason { @rejected.get(id) else :no_structure }

// The entrant's games, beginning with `first` or the next one after it.
pub fn Schedule.games_from(self, entrant: Entrant, first: GameId) -> [GameId] {
  @games_of[entrant][@games_of[entrant].partition_point(id => id < first)..]
}

// The entrant's games from `first` on, and before `end`.
pub fn Schedule.games_between(self, entrant: Entrant, first: GameId, end: GameId) -> [GameId] {
  later = @games_from(entrant, first)
  later[..later.partition_point(id => id < end)]
}

// Where the games of later days than this one begin.
pub fn Schedule.first_after(self, day: Int) -> GameId {
  @games.partition_point(game => game.day <= day)
}

// Where the games of this day and later ones begin.
pub fn Schedule.first_from(self, day: Int) -> GameId { @first_after(day - 1) }

// The same schedule, with these games kept out of every search.
pub fn Schedule.without(take self, ids: Set<GameId>) -> Schedule {
  from self

  for id in ids { @rejected[id] = :no_structure }
  for edit own in @games_of { own.retain(id => not ids.has(id)) }
  self
}

// The next game of both of this one's entrants, if they meet again straight away.
pub fn Schedule.rematch_of(self, id: GameId) -> GameId? {
  next = try @games_from(@games[id].home, id + 1).first()
  if @games_from(@games[id].away, id + 1).first() == next { next } else { none }
}

// The entrant's last game before `next`, if it has one.
pub fn Schedule.game_before(self, entrant: Entrant, next: GameId) -> GameId? {
  @games_of[entrant].get(@games_of[entrant].partition_point(id => id < next) - 1)
}
