// One tournament's stages and places as they're inferred, and where each match belongs.
//
// A plan isn't trusted to keep the matches whole. src/recovery.stet files them, and then works
// out each place's results from the matches that it was given.
import ./formats { Verdict }
import ./report { PlaceId, Reason, Stage, StageId, StageKind }
import ./schedule { Entrant, GameId, Schedule }
import ./shapes { Side, Sketch, TieSketch }
import ./ties { Tie }

pub type Home = place(PlaceId) | leftover(Reason)

// How a played tie ended, for judging the notes by.
pub data Ending {
  first_game: GameId,
  verdict: Verdict,
  is_against_scores: Bool,  // Whether it only has a gap because the side that was behind went on
}

pub data PlannedPlace {
  stage: StageId,
  name: Text,
  sketch: Sketch,
  next: PlaceId? = none,
  ending: Ending? = none,
}

pub type Plan {
  pub readonly stages: List<Stage> = [],
  pub readonly places: List<PlannedPlace> = [],
  pub readonly homes: List<Home>,  // There's one for each match.
}
  // No match is sent to a missing tie.
  claim every home in @homes {
    if home is :place(id) { id < @places.size and @places[id].sketch is not :missing(_) }
  }

  // Each place is listed once, by its own stage alone.
  claim every id, place in @places {
    place.stage < @stages.size and @stages[place.stage].places.count(it => it == id) == 1
  }

  claim every at, stage in @stages {
    every id in stage.places { id < @places.size and @places[id].stage == at }
  }

// A plan that leaves every match over.
pub fn Plan.new(schedule: Schedule) -> Plan {
  Plan { homes: List.filled_by(schedule.games.size, id => Home.leftover(schedule.reason_for(id))) }
}

pub fn Plan.add_stage(edit self, name: Str, kind: StageKind, take byes: List<Text> = []) {
  @stages.push(Stage { name, kind, byes })
}

// Adds a place to the latest stage.
pub fn Plan.add_place(edit self, name: Str, take sketch: Sketch, games: [GameId]) -> PlaceId {
  proved require sketch is not :missing(_) or games.is_empty()

  (id, stage) = (@places.size, @stages.size - 1)
  for game in games { @homes[game] = :place(id) }
  @stages[stage].places.push(id)
  @places.push(PlannedPlace { stage, name, sketch })
  id
}

fn side_in(tie: Tie, entrant: Entrant?) -> Side? {
  entrant.map(it => Side(tie.sides.find(it) else panic("a tie's winner played in it")))
}

pub fn Plan.add_tie(
  edit self,
  name: Str,
  tie: Tie,
  went_on: Entrant?,
  is_round_two_legged: Bool,
) -> PlaceId {
  sketch = TieSketch {
    went_on: side_in(tie, went_on),
    is_round_two_legged,
    noted_winner: side_in(tie, tie.noted_winner),
  }

  id = @add_place(name, :tie(sketch), tie.game_ids)
  verdict = formats.judge(tie, went_on, is_round_two_legged)
  @places[id].ending = Ending {
    first_game: tie.game_ids[0],
    verdict,
    is_against_scores: verdict.is_unfinished and not (is_round_two_legged and tie.games.size == 1),
  }

  id
}

// Adds a match after the last, which is in no place.
pub fn Plan.leave_over(edit self, reason: Reason) { @homes.push(:leftover(reason)) }

// Draws a bracket's line from one place to the next.
pub fn Plan.join(edit self, feeder: PlaceId, next: PlaceId) { @places[feeder].next = next }
