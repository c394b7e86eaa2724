// Gathers the organizers' notes from a tournament's rows. Duplicate rows share theirs.
import ./matches { KnownStage, Match }
import ./schedule { Entrant, GameId, Schedule }
import ./ties

pub type Says = winner(Entrant) | stage(KnownStage)

fn Says.rank(self) -> Int {
  match self {
    :stage(stage) => -1 - Int(stage)
    :winner(entrant) => entrant
  }
}

// A duplicate's note is given to the game that it repeats.
pub data Note { game: GameId, says: Says }

// Every copy of a match that's noted as a friendly, unless another copy is noted as a tie.
fn friendlies_in(played: [Match]) -> Set<GameId> {
  var agreed = Set.of(played.filter(m => m.known_stage == :friendly).map(m => m.key()))
  if agreed.is_empty() { return Set() }
  for m in played {
    if m.known_stage is some(stage) and stage != :friendly { _ = agreed.swap_remove(m.key()) }
  }

  var found = Set<GameId>()
  for id, m in played {
    if agreed.has(m.key()) { _ = found.add(id) }
  }

  found
}

// The schedule of these matches, with the noted friendlies kept out of every search.
pub fn schedule_of(played: [Match]) -> Schedule { Schedule(played, friendlies_in(played)) }

// Numbers each run of games between the same two, which is the most that one tie could have.
fn runs_in(schedule: Schedule) -> Map<GameId, Size> {
  var found = Map<GameId, Size>()
  for at, tie in ties.combine(schedule, schedule.counted_games()) {
    for id in tie.game_ids { found[id] = at }
  }

  found
}

fn games_noted(found: [Note], stage: KnownStage) -> List<GameId> {
  found.filter(note => note.says == :stage(stage)).map(note => note.game)
}

// Leaves out the stages that contradict each other, whatever the results are.
fn without_rival_stages(schedule: Schedule, found: [Note]) -> List<Note> {
  // A friendly that's still in the schedule has a copy with another stage.
  disputed = Set.of(games_noted(found, :friendly))
  (finals, thirds) = (games_noted(found, :final), games_noted(found, :third_place))
  runs = if finals.size + thirds.size > 1 { runs_in(schedule) } else { Map() }
  (final_runs, third_runs) =
    (Set.of(finals.filter_map(id => runs.get(id))), Set.of(thirds.filter_map(id => runs.get(id))))
  are_one_tie = final_runs.has_any(third_runs)
  found.filter(note => {
    :stage(stage) = note.says else return true
    if stage == :final and (final_runs.size > 1 or are_one_tie) { return false }
    if stage == :third_place and (third_runs.size > 1 or are_one_tie) { return false }
    not disputed.has(note.game)
  })
}

// The notes on games that could be in a tie, once each, in an order that the rows' doesn't affect.
pub fn gather(schedule: Schedule) -> List<Note> {
  var found = List<Note>()
  for id, m in schedule.played {
    game = schedule.repeats.get(id) else id
    if schedule.rejected.has(game) { continue }
    if m.known_winner is some(venue) {
      winner = if venue == :home { schedule.games[id].home } else { schedule.games[id].away }
      found.push(Note { game, says: :winner(winner) })
    }

    if m.known_stage is some(stage) { found.push(Note { game, says: :stage(stage) }) }
  }

  found.sort_by(note => (note.game, note.says.rank()))
  found.dedup()
  without_rival_stages(schedule, found)
}
