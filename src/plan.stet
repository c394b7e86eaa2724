// Works out one tournament's stages and places, and says where each match belongs.
//
// Nothing here is trusted to keep the matches whole. src/recovery.stet files them, and then
// works out each place's results from the matches that it was given.
import ./formats { Verdict }
import ./groups { Group }
import ./phases
import ./placement_groups
import ./rankings
import ./report { PlaceId, Reason, Stage, StageId, StageKind }
import ./schedule { Entrant, GameId, Schedule }
import ./shapes { GroupSketch, Side, Sketch, TieSketch }
import ./sparse_groups
import ./standings { Stakes, WinPoints }
import ./ties { Tie }
import ./trios

pub type Home = place(PlaceId) | leftover(Reason)

// How a played tie ended, for judging the notes by.
pub data Ending {
  first_game: GameId,
  verdict: Verdict,
  is_against_scores: Bool,  // Whether it only has a gap because the side that was behind went on
}

pub data PlannedPlace {
  stage: StageId,
  name: Text,
  sketch: Sketch,
  next: PlaceId? = none,
  ending: Ending? = none,
}

pub type Plan {
  pub readonly stages: List<Stage> = [],
  pub readonly places: List<PlannedPlace> = [],
  pub readonly homes: List<Home>,  // There's one for each match.
}
  // No match is sent to a missing tie.
  claim every home in @homes {
    if home is :place(id) { id < @places.size and @places[id].sketch is not :missing(_) }
  }

  // Each place is listed once, by its own stage alone.
  claim every id, place in @places {
    place.stage < @stages.size and @stages[place.stage].places.count(it => it == id) == 1
  }

  claim every at, stage in @stages {
    every id in stage.places { id < @places.size and @places[id].stage == at }
  }

pub fn Plan.add_stage(edit self, name: Str, kind: StageKind, take byes: List<Text> = []) {
  @stages.push(Stage { name, kind, byes })
}

// Adds a place to the latest stage.
pub fn Plan.add_place(edit self, name: Str, take sketch: Sketch, games: [GameId]) -> PlaceId {
  proved require sketch is not :missing(_) or games.is_empty()

  (id, stage) = (@places.size, @stages.size - 1)
  for game in games { @homes[game] = :place(id) }
  @stages[stage].places.push(id)
  @places.push(PlannedPlace { stage, name, sketch })
  id
}

fn side_in(tie: Tie, entrant: Entrant?) -> Side? {
  entrant.map(it => Side(tie.sides.find(it) else panic("a tie's winner played in it")))
}

pub fn Plan.add_tie(
  edit self,
  name: Str,
  tie: Tie,
  went_on: Entrant?,
  is_round_two_legged: Bool,
) -> PlaceId {
  sketch = TieSketch {
    went_on: side_in(tie, went_on),
    is_round_two_legged,
    noted_winner: side_in(tie, tie.noted_winner),
  }

  id = @add_place(name, :tie(sketch), tie.game_ids)
  verdict = formats.judge(tie, went_on, is_round_two_legged)
  @places[id].ending = Ending {
    first_game: tie.game_ids[0],
    verdict,
    is_against_scores: verdict.is_unfinished and not (is_round_two_legged and tie.games.size == 1),
  }

  id
}

// Adds a match after the last, which is in no place.
pub fn Plan.leave_over(edit self, reason: Reason) { @homes.push(:leftover(reason)) }

// Draws a bracket's line from one place to the next.
pub fn Plan.join(edit self, feeder: PlaceId, next: PlaceId) { @places[feeder].next = next }

// Adds groups to the latest stage. They're numbered through the whole tournament.
fn Plan.add_groups(edit self, schedule: Schedule, stage: [Group], stakes: Stakes, before: Int) {
  for at, group in stage {
    members = schedule.names_of(group.members)
    sketch = Sketch.group(GroupSketch {
      legs: group.legs,
      stakes: Map.of_pairs(members.filter_map(name => (copy name, try stakes.get(name)))),
      members,
    })

    _ = @add_place("Group {before + at + 1}", sketch, group.games)
  }
}

// Reads the knockouts before, between and after these groups, and adds every stage in order.
fn around_groups(
  schedule: Schedule,
  stages: [List<Group>],
  for_places: [Group],
  win_points: WinPoints,
) -> Plan {
  var plan = Plan {
    homes: List.filled_by(
      schedule.games.size,
      id => Home.leftover(schedule.rejected.get(id) else :no_structure),
    ),
  }

  var all_phases = phases.divide(schedule, stages, for_places, win_points)
  var knockout = rankings.read_knockout(schedule, all_phases[0])
  var busy = phases.BusyDays()
  var group_count = 0
  knockout.add_to(edit plan)
  for at, stage in stages {
    // Only a tie that got a place keeps its entrants from filling a missing one later.
    busy.add(knockout.placed_ties())
    edit phase = all_phases[at + 1]
    phase.games.retain(id => busy.allow(schedule.games[id]))

    knockout = rankings.read_knockout(schedule, phase)
    plan.add_stage(if stages.size == 1 { "Group stage" } else { "Group stage {at + 1}" }, :groups)
    plan.add_groups(schedule, stage, knockout.stakes(), group_count)
    group_count += stage.size
    knockout.add_to(edit plan)
  }

  if not for_places.is_empty() {
    plan.add_stage("Placement groups", :placement)
    plan.add_groups(schedule, for_places, Map(), group_count)
  }

  plan
}

// `found` is the groups of each stage, which don't have to be searched for again for each note.
pub fn make(whole: Schedule, take found: List<List<Group>>, win_points: WinPoints) -> Plan {
  var for_places = List<Group>()
  if placement_groups.come_last(whole, found, win_points) {
    for_places = found.remove(found.size - 1)
  }

  schedule = placement_groups.schedule_beside(whole, for_places)
  var stages = sparse_groups.complete(schedule, found)
  if for_places.is_empty() and stages is [[_]] {
    trios.release_knockout(schedule, edit stages[0][0], win_points)
  }

  // Two games are only a group if one of the three goes on to a tie, which it takes a plan to see.
  var sparse = trios.beside_fours(schedule, stages, for_places)
  loop {
    plan = around_groups(schedule, trios.added_to(stages, sparse), for_places, win_points)
    count = sparse.size
    sparse.retain(trio => trio.crossings.any(id => plan.homes[id] is :place(_)))
    if sparse.size == count { return plan }
  }
}
