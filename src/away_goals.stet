// Settles home-and-away ties by away goals. It works on finished places, so that it can't change
// how the rounds are read.
import ./matches { Match }
import ./promises
import ./report { Place, TieResult }

// Who wins with away goals counted double, if the tie is level after a leg at each side's home.
// Doubling could also favor a side that's behind, but nobody wins against a tie's full scores.
fn winner_of(tie: TieResult, played: [Match]) -> Text? {
  [first, second] = played else return none
  if tie.format != :two_legs or first.home == second.home { return none }
  if tie.totals[0] != tie.totals[1] or first.away_score == second.away_score { return none }
  if first.away_score > second.away_score { first.away } else { second.away }
}

pub fn settle(edit place: Place) {
  claim promises.only_gains_a_winner(old place, place)
  claim if old place.shape is :tie(was)
      and promises.is_true_tie(was, place.matches)
      and was.decided_by != :away_goals {
    place.shape is :tie(now)
      and promises.is_true_tie(now, place.matches)
      and promises.goes_by_away_goals(place)
  }

  if edit place.shape is :tie(tie) {
    winner = winner_of(tie, place.matches) else return

    // Not every year used the rule, so it gives way to a note, and to the other side's going on.
    if tie.winner is none or (tie.decided_by == :later_play and tie.winner == winner) {
      tie.winner = winner
      tie.decided_by = :away_goals
    }
  }
}
