// Reads a tournament with some of its notes, and tells what came of them.
import ./assembly
import ./formats
import ./group_search
import ./groups { Group }
import ./matches { KnownStage }
import ./notes { Note }
import ./plan { Ending, Plan }
import ./report { PlaceId }
import ./schedule { Entrant, GameId, Schedule }
import ./standings { WinPoints }
import ./ties

pub data Reading {
  plan: Plan,
  left_over: List<GameId>,  // The games that fit no structure
  disputed: Set<PlaceId>,   // The places for which two winners are noted
}

fn place_of(found: Plan, game: GameId) -> PlaceId? {
  if found.homes[game] is :place(id) { id } else { none }
}

pub fn Reading.new(take found: Plan, all_notes: [Note]) -> Reading {
  var winners = Map<PlaceId, Entrant>(), disputed = Set<PlaceId>()
  for note in all_notes {
    place = place_of(found, note.game) else continue
    :winner(winner) = note.says else continue
    if winners.get_or_insert(place, winner) != winner { _ = disputed.add(place) }
  }

  left_over = List
    .filled_by(found.homes.size, id => GameId(id))
    .filter(id => found.homes[id] == :leftover(:no_structure))
  Reading { plan: found, left_over, disputed }
}

// How the game's tie ended, if it's in one.
fn Reading.ending_of(self, game: GameId) -> Ending? {
  @plan.places[try place_of(@plan, game)].ending
}

fn Reading.is_disputed(self, game: GameId) -> Bool {
  @disputed.has(place_of(@plan, game) else return false)
}

pub fn Reading.follows(self, note: Note) -> Bool {
  place = @plan.places[place_of(@plan, note.game) else return false]
  ending = place.ending else return false
  match note.says {
    :winner(winner) => ending.verdict.winner == winner and not @is_disputed(note.game)
    :stage(:friendly) => false
    :stage(:knockout) => true
    :stage(:final) => place.name == "Final"
    :stage(:third_place) => place.name == "Third place"
  }
}

// Whether any tie only has a gap because the side that was behind went on.
pub fn Reading.goes_against_scores(self) -> Bool {
  @plan.places.any(place => place.ending?.is_against_scores == true)
}

// Whether the game's tie went to another side than the one that's noted, or is in another stage.
pub fn Reading.denies(self, note: Note) -> Bool {
  not @follows(note)
    and (note.says is :stage(_) or @ending_of(note.game)?.verdict.basis != :unknown)
}

// Whether a gap lets the side that was behind win a tie here, and `other` has no such gap.
pub fn Reading.overturns(self, other: Reading) -> Bool {
  @plan.places.any(place => {
    ending = place.ending else return false
    ending.is_against_scores and other.ending_of(ending.first_game)?.verdict.is_unfinished != true
  })
}

// The games outside the groups whose ties may not be decided: level ones, and lone legs, unless
// both sides are noted as winning.
fn Reading.undecided(self, schedule: Schedule, offered: [Note]) -> Map<GameId, Entrant?> {
  var winners = Map<GameId, List<Entrant>>()
  for note in offered {
    if note.says is :winner(winner) { winners.get_or_insert(note.game, []).push(winner) }
  }

  games = List
    .filled_by(@plan.homes.size, id => GameId(id))
    .filter(id => @plan.homes[id] == :leftover(:no_structure) or @ending_of(id) is not none)
  found = ties.combine(schedule, games)
  var leaders = Map<GameId, Entrant?>()
  for at, is_lone_leg in formats.lone_legs(found) {
    leader = found[at].leader()
    if leader is not none and not is_lone_leg { continue }
    if Set.of(found[at].game_ids.flat_map(id => winners.get(id) else [])).size > 1 { continue }
    for id in found[at].game_ids { leaders[id] = leader }
  }

  leaders
}

// The notes that are worth trying. A winner is only for a tie that's level or has a gap, though a
// lone leg may only be seen to have one once it's in its true round.
pub fn Reading.open_to(self, schedule: Schedule, offered: [Note]) -> List<Note> {
  leaders = @undecided(schedule, offered)
  offered.filter(note => {
    :winner(winner) = note.says else return true
    if @is_disputed(note.game) { return false }
    if @ending_of(note.game) is some(ending) and ending.verdict.basis != :scores { return true }
    leaders.get(note.game) is some(leader) and leader != winner
  })
}

pub type Reader {
  pub readonly schedule: Schedule,
  pub readonly all_notes: List<Note>,
  stages: List<List<Group>>,  // The groups, unless a note takes a game out of one
  win_points: WinPoints,
}

pub fn Reader.new(
  take schedule: Schedule,
  take all_notes: List<Note>,
  take stages: List<List<Group>>,
  win_points: WinPoints,
) -> Reader {
  Reader { schedule, all_notes, stages, win_points }
}

// The winners that are noted for level ties, unless the other side alone plays again. This takes no
// reading to find.
pub fn Reader.likely_winners(self) -> List<Note> {
  var likely = Set<Note>()
  for tie in ties.combine(@schedule, groups.games_outside(@schedule, @stages)) {
    if tie.leader() is not none { continue }
    after = tie.game_ids[tie.game_ids.size - 1] + 1
    playing_on = tie.sides.filter(side => not @schedule.games_from(side, after).is_empty())
    for winner in if playing_on.size == 1 { playing_on } else { copy tie.sides[..] } {
      likely.extend(tie.game_ids.map(game => Note { game, says: :winner(winner) }))
    }
  }

  @all_notes.filter(note => likely.has(note))
}

// The stages are only used if one isn't true of the reading with just the winners, so stages that
// are true already change nothing.
pub fn Reader.read_with(self, chosen: [Note]) -> Reading {
  var schedule = copy @schedule, stages = Map<GameId, KnownStage>()
  for note in chosen {
    match note.says {
      :winner(winner) => schedule.noted_winners[note.game] = winner
      :stage(stage) => if stage != :knockout or not stages.has(note.game) {
        stages[note.game] = stage
      }
    }
  }

  first = Reading(assembly.make_plan(schedule, @stages, @win_points), @all_notes)
  if chosen.all(note => note.says is :winner(_) or first.follows(note)) { return first }

  // A note on one row is enough, so its tie's later games can't fill a group's gap either.
  for id in stages.keys() {
    var last = id
    while schedule.rematch_of(last) is some(next) and not stages.has(next) {
      stages[next] = :knockout
      last = next
    }
  }

  is_in_group = @stages.any(stage => stage.any(group => group.games.any(id => stages.has(id))))
  schedule.noted_stages = stages
  found = if is_in_group { group_search.find_stages(schedule) } else { copy @stages }
  Reading(assembly.make_plan(schedule, found, @win_points), @all_notes)
}
