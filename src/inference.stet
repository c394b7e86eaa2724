// Where the inference starts. It has four layers, and each may run the next several times:
//
// 1. late_friendlies.stet sets aside a beaten side's late friendlies, and has the rest read alone.
// 2. following.stet chooses which notes to follow, by trying plans with and without them.
// 3. assembly.stet makes one plan, around the groups that group_search.stet finds and
//    group_repairs.stet corrects.
// 4. knockout_search.stet chooses how to read the ties before, between and after those groups.
//    Each reading is made by `Knockout.new`, in knockouts.stet.
import ./assembly
import ./following
import ./group_search
import ./late_friendlies
import ./matches { Match }
import ./notes
import ./plan { Plan }
import ./readings { Reader }
import ./schedule { Schedule }
import ./standings { WinPoints }

fn plan_with_notes(schedule: Schedule, win_points: WinPoints) -> Plan {
  offered = notes.gather(schedule)
  stages = group_search.find_stages(schedule)
  if offered.is_empty() { return assembly.make_plan(schedule, stages, win_points) }
  following.best_plan(Reader(schedule, offered, stages, win_points))
}

// The plan for one tournament, whose matches have to be in order of their dates.
pub fn plan_for(played: [Match], win_points: WinPoints) -> Plan {
  late_friendlies.leave_over(played, schedule => plan_with_notes(schedule, win_points))
}
