// Tells legs from replays. A draw and then a win could be either, so the other ties decide.
import ./report { Basis, Format }
import ./schedule { Entrant, stagger_days }
import ./ties { Tie }

// Nobody replays a game that had a winner.
pub fn is_surely_two_legged(tie: Tie) -> Bool {
  tie.games.size >= 2 and tie.games[0].winner() is not none
}

fn changes_host(tie: Tie) -> Bool {
  tie.games.size >= 2 and tie.games[0].home != tie.games[1].home
}

// Whether these ties suggest, on the whole, that a second leg is the custom.
pub fn favor_two_legs(ties: [Tie]) -> Bool {
  ties.count(tie => is_surely_two_legged(tie)) >= ties.count(tie => tie.games.size == 1)
}

pub fn is_two_legged(round: [Tie], are_two_legs_customary: Bool) -> Bool {
  if 2 * round.count(tie => tie.games.size >= 2) < round.size { return false }
  round.any(tie => is_surely_two_legged(tie))
    or (are_two_legs_customary and round.any(tie => changes_host(tie)))
}

// Marks each single game that's played while another tie is between its home and away legs.
pub fn lone_legs(ties: [Tie]) -> List<Bool> {
  paired = if ties.any(tie => is_surely_two_legged(tie)) {
    ties.filter(tie => changes_host(tie))
  } else {
    []
  }

  var latest_end = paired.map(tie => tie.last_day())
  for at in 1..paired.size { latest_end[at] = max(latest_end[at], latest_end[at - 1]) }
  ties.map(tie => {
    begun = paired.partition_point(other => other.first_day() <= tie.first_day() + stagger_days)
    tie.games.size == 1 and begun > 0 and latest_end[begun - 1] + stagger_days >= tie.first_day()
  })
}

pub fn format_of(tie: Tie, is_round_two_legged: Bool, is_unfinished: Bool = false) -> Format {
  games = tie.games
  if is_unfinished {
    return if games.size == 1 { :two_legs } else { :two_legs_and_play_off }
  }

  if games.size == 1 { return :single }
  if not is_round_two_legged and games[..games.size - 1].all(game => game.winner() is none) {
    return :replayed
  }

  if games.size == 2 { return :two_legs }

  // A play-off follows legs in which each side won equally often.
  wins = tie.sides.map(side => games[..2].count(game => game.winner() == side))
  was_replayed = games[2..games.size - 1].all(game => game.winner() is none)
  if changes_host(tie) and wins[0] == wins[1] and was_replayed {
    :two_legs_and_play_off
  } else {
    :series
  }
}

// How a tie ended. If it's unfinished, one of its games is missing.
pub data Verdict { winner: Entrant?, basis: Basis, is_unfinished: Bool }

// `went_on` is the side that's seen to play on from the tie, if either is.
pub fn judge(tie: Tie, went_on: Entrant?, is_round_two_legged: Bool) -> Verdict {
  // Nobody wins against the scores, unless a game is shown as missing.
  claim if not result.is_unfinished and tie.leader() is not none { result.winner == tie.leader() }

  // Level or partial scores are never made into a win. It goes only to someone who played on, or
  // failing that to the winner that's noted.
  claim if result.is_unfinished or tie.leader() is none {
    result.winner == (went_on else tie.noted_winner)
  }

  // A game is only missing from a lone leg, or where the side that was behind played on.
  claim if result.is_unfinished and tie.games.size != 1 {
    tie.leader() is not none and went_on is not none and went_on != tie.leader()
  }

  by_scores = tie.leader()
  is_unfinished = (is_round_two_legged and tie.games.size == 1)
    or (by_scores is not none and went_on is not none and went_on != by_scores)
  if by_scores is not none and not is_unfinished {
    return Verdict { winner: by_scores, basis: :scores, is_unfinished }
  }

  winner = went_on else tie.noted_winner
  Verdict {
    winner,
    basis: if winner is none {
      :unknown
    } else if winner == tie.noted_winner {
      :note
    } else {
      :later_play
    },
    is_unfinished,
  }
}
