// Chooses how to read a phase's knockout. Unless the usual reading settles everything, it tries
// other orders of the groups, and then doubting the newcomers. It may then do all of that again,
// with no lone legs.
import ./formats
import ./friendlies
import ./knockouts { Knockout }
import ./phases { Phase }
import ./rankings
import ./schedule { Schedule }

// A missing tie's loser looks unbeaten, so a level tie's loser who met it may seem to have won. If
// the usual reading leaves matches over, this tries doubting such newcomers.
fn doubting_newcomers(schedule: Schedule, phase: Phase, usual: Knockout) -> Knockout? {
  from schedule

  if usual.unexplained().is_empty() or phase.ties.all(tie => tie.winner() is not none) {
    return none
  }

  var changed = copy phase
  changed.assumed.doubts_newcomers = true
  wary = Knockout(schedule, changed)
  if wary.has_missing_tie() and wary.unexplained().is_empty() { wary } else { none }
}

// The usual reading ranks the groups by score difference.
fn best_reading(schedule: Schedule, phase: Phase) -> Knockout {
  from schedule

  usual = Knockout(schedule, phase)
  if usual.is_complete() and usual.stakes().all((_, it) => it == 1) { return usual }
  if rankings.read_in_best_order(schedule, phase) is some(ranked) { return ranked }
  doubting_newcomers(schedule, phase, usual) else usual
}

// The dates alone can't tell a lone leg from a single game that's just before or after a round of
// two legs. So if the reading has flaws, this tries taking every single game for a whole tie. If
// that has just as many, the final is likelier to have two legs than third place is.
fn without_lone_legs(schedule: Schedule, phase: Phase, usual: Knockout) -> Knockout? {
  from schedule

  if usual.flaws() == 0 or not formats.lone_legs(phase.ties).has(true) { return none }
  var changed = copy phase
  changed.assumed.may_have_lone_legs = false
  by_scores = best_reading(schedule, changed)
  is_better = (by_scores.flaws(), -by_scores.games_in_last_round())
    < (usual.flaws(), -usual.games_in_last_round())
  if is_better { by_scores } else { none }
}

// The phase loses its stragglers first, so that no reading sees them.
pub fn find(schedule: Schedule, edit phase: Phase) -> Knockout {
  from schedule

  friendlies.drop_stragglers(edit phase)
  usual = best_reading(schedule, phase)
  without_lone_legs(schedule, phase, usual) else usual
}
