// Makes a tournament's plan from its groups, and from the knockouts before, between and after them.
import ./group_repairs { Repaired }
import ./groups { Group }
import ./knockout_search
import ./phases
import ./plan { Plan }
import ./schedule { Schedule }
import ./shapes { GroupSketch, Sketch }
import ./standings { Stakes, WinPoints }
import ./trios

// Adds groups to the latest stage. They're numbered through the whole tournament.
fn add_groups(edit plan: Plan, schedule: Schedule, stage: [Group], stakes: Stakes, before: Int) {
  for at, group in stage {
    members = schedule.names_of(group.members)
    sketch = Sketch.group(GroupSketch {
      legs: group.legs,
      stakes: Map.of_pairs(members.filter_map(name => (copy name, try stakes.get(name)))),
      members,
    })

    _ = plan.add_place("Group {before + at + 1}", sketch, group.games)
  }
}

// Reads the knockouts around these groups, and adds every stage in order.
fn around_groups(
  schedule: Schedule,
  stages: [List<Group>],
  for_places: [Group],
  win_points: WinPoints,
) -> Plan {
  var plan = Plan(schedule)
  var all_phases = phases.divide(schedule, stages, for_places, win_points)
  var knockout = knockout_search.find(schedule, edit all_phases[0])
  var busy = phases.BusyDays()
  var group_count = 0
  knockout.add_to(edit plan)
  for at, stage in stages {
    // Only a tie that got a place keeps its entrants from filling a missing one later.
    busy.add(knockout.placed_ties())
    edit phase = all_phases[at + 1]
    phase.games.retain(id => busy.allow(schedule.games[id]))

    knockout = knockout_search.find(schedule, edit phase)
    plan.add_stage(if stages.size == 1 { "Group stage" } else { "Group stage {at + 1}" }, :groups)
    add_groups(edit plan, schedule, stage, knockout.stakes(), group_count)
    group_count += stage.size
    knockout.add_to(edit plan)
  }

  if not for_places.is_empty() {
    plan.add_stage("Placement groups", :placement)
    add_groups(edit plan, schedule, for_places, Map(), group_count)
  }

  plan
}

// `found` is the groups of each stage, which don't have to be searched for again for each note.
pub fn make_plan(whole: Schedule, take found: List<List<Group>>, win_points: WinPoints) -> Plan {
  Repaired { schedule, stages, for_places } = group_repairs.apply(whole, found, win_points)
  trios.try_beside_fours(
    schedule,
    stages,
    for_places,
    with_trios => around_groups(schedule, with_trios, for_places, win_points),
  )
}
