// Finds the ties that may have lost a leg or a play-off, where later play outweighs the scores.
import ./formats
import ./paths { Paths }
import ./phases { Phase, TieId }

fn unsettled_lone_legs(phase: Phase) -> List<Bool> {
  // A note settles a lone leg, as a second one would.
  var is_lone_leg = formats.lone_legs(phase.ties)
  for id, tie in phase.ties {
    if tie.noted_winner is not none or not phase.assumed.may_have_lone_legs {
      is_lone_leg[id] = false
    }
  }

  is_lone_leg
}

// Whether the sides won a leg each, and then the one that's ahead only met beaten sides, while the
// other met someone who had come through a tie. Its play-off must have been lost.
fn lacks_play_off(phase: Phase, paths: Paths, is_lone_leg: [Bool], id: TieId) -> Bool {
  tie = phase.ties[id]
  if tie.games.size != 2 or not tie.could_be_unfinished() or tie.noted_winner is not none {
    return false
  }

  leader = tie.leader() else return false
  trailer = tie.opponent_of(leader)
  next = paths.after(trailer, id).first() else return false
  opponent = phase.ties[next].opponent_of(trailer)
  paths.plays_after(leader, id)
    and paths.reach(leader, id, (it, later) => paths.has_lost_before(it, later, is_lone_leg)) == id
    and not paths.before(opponent, next).is_empty()
    and not paths.has_lost_before(opponent, next, is_lone_leg)
}

// Marks each tie that may lack a game. A play-off is judged as if no other were lost, so if two
// ties could each have lost one, both are marked, and are then read as level ones are.
pub fn suspects(phase: Phase, paths: Paths) -> List<Bool> {
  is_lone_leg = unsettled_lone_legs(phase)
  List.filled_by(
    phase.ties.size,
    id => is_lone_leg[id] or lacks_play_off(phase, paths, is_lone_leg, id),
  )
}
