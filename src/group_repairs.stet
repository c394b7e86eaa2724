// Corrects the groups that the search found one at a time, now that each can be seen beside the
// others and beside the ties.
import ./groups { Group }
import ./placement_groups
import ./schedule { Schedule }
import ./sparse_groups
import ./standings { WinPoints }
import ./trios

pub data Repaired {
  schedule: Schedule,  // This leaves out the games of those who have begun in a placement group.
  stages: List<List<Group>>,
  for_places: List<Group>,  // The placement groups
}

pub fn apply(whole: Schedule, take found: List<List<Group>>, win_points: WinPoints) -> Repaired {
  // Placement groups are set aside first, so that the other repairs don't see their games.
  var for_places = List<Group>()
  if placement_groups.come_last(whole, found, win_points) {
    for_places = found.remove(found.size - 1)
  }

  schedule = placement_groups.schedule_beside(whole, for_places)
  var stages = sparse_groups.complete(schedule, found)

  // A group is only known to be the only one once the sparse ones have been looked for.
  if for_places.is_empty() and stages is [[_]] {
    trios.release_knockout(schedule, edit stages[0][0], win_points)
  }

  Repaired { schedule, stages, for_places }
}
