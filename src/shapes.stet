// Works out what a place says from the matches that it holds, so that the two can't disagree. The
// inference only supplies what those matches don't show.
import ./formats
import ./matches { Match }
import ./promises
import ./report { Gap, GroupTable, MissingTie, Shape, TieResult }
import ./schedule { Game }
import ./standings { Stakes, WinPoints }
import ./ties { Tie }

pub type Sketch = group(GroupSketch) | tie(TieSketch) | missing(MissingTie)

pub data GroupSketch { members: Set<Text>, legs: Size, stakes: Stakes }

pub type Side = Size where it <= 1  // The host of a tie's first match is 0, and the visitor is 1.

pub data TieSketch { went_on: Side?, is_round_two_legged: Bool, noted_winner: Side? = none }

fn game_between_sides(m: Match, host: Text) -> Game {
  Game {
    day: m.date.day_number(),
    home: if m.home == host { 0 } else { 1 },
    away: if m.home == host { 1 } else { 0 },
    home_score: m.home_score,
    away_score: m.away_score,
  }
}

// The matches as a tie between the sides 0 and 1.
fn as_tie(played: [Match], a: Text, b: Text) -> Tie {
  require a != b, not played.is_empty()
  require played.all(m => (m.home == a and m.away == b) or (m.home == b and m.away == a))
  claim result.sides == [0, 1] and result.games.size == played.size
  claim result.games.sum(game => game.score_of(0)) == promises.total_scored(played, a)
  claim result.games.sum(game => game.score_of(1)) == promises.total_scored(played, b)
  claim result.wins_of(0) == promises.wins(played, a)
  claim result.wins_of(1) == promises.wins(played, b)

  Tie {
    sides: [0, 1],
    game_ids: List.filled_by(played.size, at => at),
    games: played.map(m => game_between_sides(m, a)),
  }
}

fn tie_result(sketch: TieSketch, played: [Match]) -> TieResult {
  claim promises.is_true_tie(result, played) and result.decided_by != :away_goals

  first = played.first() else panic("a tie has a match")
  (a, b) = (first.home, first.away)
  tie = Tie { ..as_tie(played, a, b), noted_winner: sketch.noted_winner }
  verdict = formats.judge(tie, sketch.went_on, sketch.is_round_two_legged)
  entrants: [Text; 2] = [a, b]
  TieResult {
    entrants,
    format: formats.format_of(tie, sketch.is_round_two_legged, verdict.is_unfinished),
    totals: [tie.total_of(0), tie.total_of(1)],
    winner: verdict.winner.map(side => copy entrants[side]),
    decided_by: verdict.basis,
    gaps: if verdict.is_unfinished { [Gap { between: entrants }] } else { [] },
  }
}

fn group_table(sketch: GroupSketch, played: [Match], win_points: WinPoints) -> GroupTable {
  claim promises.is_true_group(result, played, win_points)

  rows = standings.table_of(sketch.members, played, win_points, sketch.stakes)

  // The gaps are worked out for the members, and the rows are for no others.
  prove every row in rows { sketch.members.has(row.entrant) }

  GroupTable {
    legs: sketch.legs,
    rows,
    gaps: standings.gaps_of(sketch.members, played, sketch.legs),
  }
}

pub fn shape_of(sketch: Sketch, played: [Match], win_points: WinPoints) -> Shape {
  claim (result is :missing(_)) == (sketch is :missing(_))
  claim if result is :group(group) { promises.is_true_group(group, played, win_points) }
  claim if result is :tie(tie) {
    promises.is_true_tie(tie, played) and tie.decided_by != :away_goals
  }

  match sketch {
    :group(group) => :group(group_table(group, played, win_points))
    :tie(tie) => :tie(tie_result(tie, played))
    :missing(tie) => :missing(tie)
  }
}
