// Works out one tournament's stages and places, and says where each match belongs.
//
// Nothing here is trusted to keep the matches whole. src/recovery.stet files them.
import ./groups { Group }
import ./report { GroupTable, Place, PlaceId, Reason, Shape, Stage, StageKind }
import ./schedule { Entrant, GameId, Schedule }
import ./standings { WinPoints }

pub type Home = place(PlaceId) | leftover(Reason)

pub data Plan {
  stages: List<Stage> = [],
  places: List<Place> = [],  // These have no matches yet.
  homes: List<Home>,         // There's one for each match.
}

fn Plan.add_stage(edit self, name: Str, kind: StageKind) { @stages.push(Stage { name, kind }) }

// Adds a place to the latest stage.
fn Plan.add_place(edit self, name: Str, take shape: Shape, games: [GameId]) {
  (id, stage) = (@places.size, @stages.size - 1)
  for game in games { @homes[game] = :place(id) }
  @stages[stage].places.push(id)
  @places.push(Place { id, stage, name, shape })
}

pub fn make(schedule: Schedule, win_points: WinPoints) -> Plan {
  var plan = Plan {
    homes: List.filled_by(
      schedule.games.size,
      id => Home.leftover(schedule.rejected.get(id) else :no_structure),
    ),
  }

  stages = groups.find_stages(schedule)
  for at, stage in stages {
    plan.add_stage(if stages.size == 1 { "Group stage" } else { "Group stage {at + 1}" }, :groups)
    for group in stage {
      shape = Shape.group(GroupTable {
        legs: group.legs,
        rows: standings.table_of(schedule, group, win_points, Set()),
        gaps: standings.gaps_of(schedule, group),
      })

      plan.add_place("Group {plan.places.size + 1}", shape, group.games)
    }
  }

  plan
}
