// Rule 13. Leaves over a beaten side's match against a newcomer, days after the rest of the
// tournament. The rest is read without it, since it would make that side seem to have played on.
// friendlies.stet says how this differs from the other rules about friendlies, which come later.
import ./following
import ./matches { KnownStage, Match }
import ./notes { Note }
import ./plan { Plan }
import ./readings { Reading }
import ./schedule { Entrant, GameId, Schedule }

// Rule 13's wait. A match has to be more than this many days after all the others to be late.
const late_days = 3

// A game that's more than `late_days` after all those before it, and is just one side's first.
data LateGame {
  id: GameId,
  regular: Entrant,  // The other side
  start: Size,       // Where the matches of its day begin
  end: Size,         // Where those of the next late game's day do, or else the tournament ends
}

// The late games that the tournament ends with, from the last one back.
fn late_games(schedule: Schedule) -> List<LateGame> {
  var games = schedule.counted_games(), found = List<LateGame>()
  while games.pop() is some(id) and games.last() is some(previous) {
    game = schedule.games[id]
    if game.day <= schedule.games[previous].day + late_days { break }
    [regular] = [game.home, game.away].filter(side => schedule.games_of[side][0] < id) else break
    end = found.last()?.start else schedule.games.size
    found.push(LateGame { id, regular, start: schedule.first_from(game.day), end })
  }

  found
}

// Whether an earlier opponent could be shown beating its regular side: by a score, by playing on or
// by a note. This saves a ladder from being read once for each challenger.
fn LateGame.may_follow_defeat(self, schedule: Schedule, offered: Set<Note>) -> Bool {
  schedule.games_between(@regular, 0, @id).any(game => {
    opponent = schedule.games[game].opponent_of(@regular)
    schedule.games[game].winner() == opponent
      or not schedule.games_between(opponent, game + 1, @id).is_empty()
      or offered.has(Note { game, says: :winner(opponent) })
  })
}

fn LateGame.follows_defeat(self, schedule: Schedule, before: Plan) -> Bool {
  schedule.games_between(@regular, 0, @id).any(game => {
    :place(id) = before.homes[game] else return false
    before.places[id].ending?.verdict.winner is some(winner) and winner != @regular
  })
}

// A note on a late game is judged like any other, against the plan that it would have without.
fn follow_if_acceptable(own: [Note], take noted: Plan, take plain: Plan) -> Plan {
  (trial, before) = (Reading(noted, []), Reading(plain, []))
  is_followed = own.any(note => following.is_acceptable(trial, [note], before))
  if is_followed { trial.plan } else { before.plan }
}

// Returns the plan that `plan_all` makes of the other matches, with the late friendlies left over.
// The reading without a late game may itself leave one over, so they're added from the earliest on.
pub fn leave_over(played: [Match], plan_all: fn(Schedule) -> Plan) -> Plan {
  schedule = notes.schedule_of(played)
  var doubtful = late_games(schedule)
  offered = Set.of(if doubtful.is_empty() { [] } else { notes.gather(schedule) })
  if doubtful.find_where(late => not late.may_follow_defeat(schedule, offered)) is some(at) {
    doubtful.truncate(at)
  }

  earliest = doubtful.last() else return plan_all(schedule)
  var found = plan_all(notes.schedule_of(played[..earliest.start]))
  for late in reverse doubtful {
    if not late.follows_defeat(schedule, found) {
      found = plan_all(notes.schedule_of(played[..late.end]))
      continue
    }

    for id in late.start..late.end { found.leave_over(schedule.reason_for(id)) }

    says_tie = KnownStage.all
      .map(stage => Note { game: late.id, says: :stage(stage) })
      .filter(note => offered.has(note))
    if not says_tie.is_empty() {
      found = follow_if_acceptable(says_tie, plan_all(notes.schedule_of(played[..late.end])), found)
    }
  }

  found
}
