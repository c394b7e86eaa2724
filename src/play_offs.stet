// Finds play-offs between entrants who finished level in a group. They aren't a knockout round, and
// those who don't play one haven't had a bye.
import ./phases { Origin, Phase, TieId }
import ./schedule { Entrant }
import ./ties { Tie }

pub data PlayOff { tie: Tie, went_on: Entrant }

// Old tables gave two points for a win, and new ones give three.
fn are_level(a: Origin, b: Origin) -> Bool {
  a.group == b.group and [2, 3].any(win => win * a.won + a.drawn == win * b.won + b.drawn)
}

// Returns the side that went on, if the tie is between level entrants and puts the other out.
fn survivor_of(phase: Phase, id: TieId) -> Entrant? {
  tie = phase.ties[id]
  if tie.is_noted_last() { return none }
  if not are_level(try phase.origins.get(tie.sides[0]), try phase.origins.get(tie.sides[1])) {
    return none
  }

  if phase.ties[..id].any(earlier => earlier.sides.any(side => tie.sides.has(side))) { return none }
  [survivor] = tie.sides.filter(
    side => phase.qualified.has(side) or phase.ties[id + 1..].any(later => later.sides.has(side))
  ) else return none
  if tie.winner() == tie.opponent_of(survivor) { none } else { survivor }
}

// Takes the play-offs out of the phase. They come before any other tie that follows the groups.
pub fn take_from(edit phase: Phase) -> List<PlayOff> {
  // After a single group, such a tie is a semi-final.
  if phase.has_single_group() { return [] }

  var found = Map<TieId, PlayOff>()
  for id, tie in phase.ties {
    if not tie.sides.any(side => phase.origins.has(side)) { continue }
    went_on = survivor_of(phase, id) else {
      found.retain((_, play_off) => play_off.tie.last_day() < tie.first_day())
      break
    }

    found[id] = PlayOff { tie, went_on }
  }

  for id in found.keys().reversed() {
    _ = phase.ties.remove(id)
    (winner, loser) = (found[id].went_on, found[id].tie.opponent_of(found[id].went_on))
    positions = [phase.origins[winner].position, phase.origins[loser].position].sorted()
    phase.origins[winner].position = positions[0]
    phase.origins[loser].position = max(positions[1], positions[0] + 1)
  }

  found.values()
}
