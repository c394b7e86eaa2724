// Tells legs from replays. A draw and then a win could be either, so the other ties decide.
import ./report { Format }
import ./ties { Tie }

// Nobody replays a game that had a winner.
fn is_surely_two_legged(tie: Tie) -> Bool {
  tie.games.size >= 2 and tie.games[0].winner() is not none
}

fn changes_host(tie: Tie) -> Bool {
  tie.games.size >= 2 and tie.games[0].home != tie.games[1].home
}

// Whether these ties suggest, on the whole, that a second leg is the custom.
pub fn favor_two_legs(ties: [Tie]) -> Bool {
  ties.count(tie => is_surely_two_legged(tie)) >= ties.count(tie => tie.games.size == 1)
}

pub fn is_two_legged(round: [Tie], are_two_legs_customary: Bool) -> Bool {
  if 2 * round.count(tie => tie.games.size >= 2) < round.size { return false }
  round.any(tie => is_surely_two_legged(tie))
    or (are_two_legs_customary and round.any(tie => changes_host(tie)))
}

pub fn format_of(tie: Tie, is_round_two_legged: Bool) -> Format {
  games = tie.games
  if games.size == 1 { return :single }
  if not is_round_two_legged and games[..games.size - 1].all(game => game.winner() is none) {
    return :replayed
  }

  if games.size == 2 { return :two_legs }

  // A play-off follows legs in which each side won equally often.
  wins = tie.sides.map(side => games[..2].count(game => game.winner() == side))
  was_replayed = games[2..games.size - 1].all(game => game.winner() is none)
  if changes_host(tie) and wins[0] == wins[1] and was_replayed {
    :two_legs_and_play_off
  } else {
    :series
  }
}
