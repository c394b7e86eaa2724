// What the command finds. The JSON output is these types, written as they are.
import json { Json }
import time
import ./matches { Match }

pub data Report { tournaments: List<Tournament> }

pub Report is Json

pub data Tournament {
  name: Text,
  first_date: time.Date,
  last_date: time.Date,
  stages: List<Stage>,
  places: List<Place>,
  links: List<Link>,
  leftovers: List<Leftover>,
  unfollowed: List<Unfollowed>,
}

pub type StageId = Size  // A position in Tournament.stages
pub type PlaceId = Size  // A position in Tournament.places

pub type StageKind = groups | play_off | knockout | placement

pub data Stage { name: Text, kind: StageKind, places: List<PlaceId> = [], byes: List<Text> }

// One group, or one position in a bracket.
pub data Place {
  id: PlaceId,
  stage: StageId,
  name: Text,
  shape: Shape,
  matches: List<Match> = [],
  next: PlaceId? = none,  // Where a bracket draws the winner's line to
}

pub Place is Json { writes_null = true }

pub type Shape = group(GroupTable) | tie(TieResult) | missing(MissingTie)

pub Shape is Json { tag = :member("type") }

pub data GroupTable { legs: Size, rows: List<Row>, gaps: List<Gap> }

pub data Row {
  position: Int = 0,
  entrant: Text,
  played: Int = 0,
  won: Int = 0,
  drawn: Int = 0,
  lost: Int = 0,
  scored: Int = 0,
  conceded: Int = 0,
  points: Int = 0,
}

pub data TieResult {
  entrants: [Text; 2],
  format: Format,
  totals: [Int; 2],  // What each entrant scored in the matches that are known
  winner: Text?,
  decided_by: Basis,
  gaps: List<Gap> = [],
}

pub TieResult is Json { writes_null = true }

// A position in a bracket that has no match in the results. An entrant is none if it's unknown.
pub data MissingTie { entrants: [Text?; 2], is_pairing_guessed: Bool }

pub type Basis = scores | away_goals | note | later_play | unknown

pub table Format        | label: Str {
  single                | "one match"
  replayed              | "replayed"
  two_legs              | "two legs"
  two_legs_and_play_off | "two legs and a play-off"
  series                | "a series"
}

// A match that should be in the results, and isn't. It has nowhere to hold a score or a date.
pub data Gap { between: [Text; 2] }

pub data Link {
  entrant: Text,
  from: PlaceId,
  to: PlaceId,
  finish: Finish,  // How the entrant did in the place that it came from
  position: Int?,  // Its position there, if that's a group
}

pub Link is Json { writes_null = true }

pub type Finish = winner | loser | undecided | group_position

pub data Leftover { reason: Reason, played: Match }

pub Leftover is Json { played as "match" }

pub table Reason | explanation: Str {
  duplicate      | "repeats another row"
  same_entrant   | "has one entrant on both sides"
  friendly       | "is noted as a friendly"
  no_structure   | "fits no group or round"
}

// One of the organizers' notes that isn't true of the report.
pub data Unfollowed { line: Size, column: NoteColumn, value: Text }

pub type NoteColumn = known_winner | known_stage

// How many times a match appears in these places and leftovers.
pub spec fn times_filed(places: [Place], leftovers: [Leftover], wanted: Match) -> Int {
  places.sum(place => place.matches.count(it => it == wanted))
    + leftovers.count(it => it.played == wanted)
}
