// What the report promises about its places, worded from the rules in NOTES.md. `recovery.recover`
// is proved to keep these. They only read the report, and share no code with what makes it.
import ./matches { KnownStage, Match }
import ./report {
  Gap, GroupTable, Leftover, Place, Row, Stage, TieResult, Tournament, Unfollowed, times_filed,
}

pub spec fn is_between(m: Match, a: Text, b: Text) -> Bool {
  (m.home == a and m.away == b) or (m.home == b and m.away == a)
}

pub spec fn scored_in(m: Match, name: Text) -> Int {
  if m.home == name { m.home_score } else if m.away == name { m.away_score } else { 0 }
}

pub spec fn conceded_in(m: Match, name: Text) -> Int {
  if m.home == name { m.away_score } else if m.away == name { m.home_score } else { 0 }
}

pub spec fn total_scored(played: [Match], name: Text) -> Int { played.sum(m => scored_in(m, name)) }

pub spec fn wins(played: [Match], name: Text) -> Int {
  played.count(m => scored_in(m, name) > conceded_in(m, name))
}

pub spec fn plays_in(m: Match, name: Text) -> Bool { m.home == name or m.away == name }

// Rules 3 and 8. A row counts its entrant's results in these matches, and nothing else.
pub spec fn counts_only(row: Row, played: [Match], win_points: Int) -> Bool {
  name = row.entrant
  row.played == played.count(m => plays_in(m, name))
    and row.won == wins(played, name)
    and row.drawn == played.count(m => plays_in(m, name) and m.home_score == m.away_score)
    and row.lost == row.played - row.won - row.drawn
    and row.scored == total_scored(played, name)
    and row.conceded == played.sum(m => conceded_in(m, name))
    and row.points == win_points * row.won + row.drawn
}

// A position counts from 1, unless it's shared with the row above, which then has the same points.
pub spec fn has_fair_position(rows: [Row], at: Int) -> Bool {
  rows[at].position == at + 1
    or (at > 0
      and rows[at].position == rows[at - 1].position
      and rows[at].points == rows[at - 1].points)
}

// Rule 8. Nobody is above an entrant with more points.
pub spec fn is_ranked(rows: [Row]) -> Bool {
  (every at in 1..rows.size { rows[at - 1].points >= rows[at].points })
    and every at in 0..rows.size { has_fair_position(rows, at) }
}

pub spec fn has_row(rows: [Row], name: Text) -> Bool {
  any row in rows { row.entrant == name }
}

pub spec fn is_true_table(rows: [Row], played: [Match], win_points: Int) -> Bool {
  (every a in 0..rows.size {
    every b in 0..a { rows[a].entrant != rows[b].entrant }
  })
    and (every m in played {
      m.home != m.away and has_row(rows, m.home) and has_row(rows, m.away)
    })
    and (every row in rows { counts_only(row, played, win_points) })
    and is_ranked(rows)
}

pub spec fn joins(gap: Gap, a: Text, b: Text) -> Bool {
  (gap.between[0] == a and gap.between[1] == b) or (gap.between[0] == b and gap.between[1] == a)
}

pub spec fn meetings(played: [Match], gaps: [Gap], a: Text, b: Text) -> Int {
  played.count(m => is_between(m, a, b)) + gaps.count(gap => joins(gap, a, b))
}

// Rule 4. Every two in a group meet once for each leg, counting the gaps, which are all theirs.
pub spec fn meets_equally(group: GroupTable, played: [Match]) -> Bool {
  (every gap in group.gaps {
    gap.between[0] != gap.between[1]
      and has_row(group.rows, gap.between[0])
      and has_row(group.rows, gap.between[1])
  })
    and every a in group.rows {
      every b in group.rows {
        a.entrant == b.entrant or meetings(played, group.gaps, a.entrant, b.entrant) == group.legs
      }
    }
}

pub spec fn is_true_group(group: GroupTable, played: [Match], win_points: Int) -> Bool {
  is_true_table(group.rows, played, win_points) and meets_equally(group, played)
}

// One or two matches are added up, and more are decided by wins.
pub spec fn is_ahead(played: [Match], name: Text, other: Text) -> Bool {
  if played.size <= 2 {
    total_scored(played, name) > total_scored(played, other)
  } else {
    wins(played, name) > wins(played, other)
  }
}

// Rule 5. A tie's matches are between its two entrants, and its totals are theirs.
pub spec fn holds_own_matches(tie: TieResult, played: [Match]) -> Bool {
  (a, b) = (tie.entrants[0], tie.entrants[1])
  a != b
    and played.size > 0
    and (every m in played { is_between(m, a, b) })
    and tie.totals[0] == total_scored(played, a)
    and tie.totals[1] == total_scored(played, b)
}

// Rule 5. With no gap, whoever is ahead wins, and no other tie is said to be won by its scores.
pub spec fn goes_by_scores(tie: TieResult, played: [Match]) -> Bool {
  (a, b) = (tie.entrants[0], tie.entrants[1])
  if tie.gaps.is_empty() and (is_ahead(played, a, b) or is_ahead(played, b, a)) {
    tie.decided_by == :scores and tie.winner == if is_ahead(played, a, b) { a } else { b }
  } else if tie.winner is some(winner) {
    tie.decided_by is :away_goals | :note | :later_play and (winner == a or winner == b)
  } else {
    tie.decided_by == :unknown
  }
}

// A tie has at most one gap, for a lone leg or because the side that was behind went on.
pub spec fn has_reason_for_gap(tie: TieResult, played: [Match]) -> Bool {
  (a, b) = (tie.entrants[0], tie.entrants[1])
  tie.gaps.is_empty()
    or (tie.gaps.size == 1
      and tie.gaps[0].between == tie.entrants
      and (played.size == 1
        or (tie.winner == a and is_ahead(played, b, a))
        or (tie.winner == b and is_ahead(played, a, b))))
}

pub spec fn is_true_tie(tie: TieResult, played: [Match]) -> Bool {
  holds_own_matches(tie, played) and goes_by_scores(tie, played) and has_reason_for_gap(tie, played)
}

// What a place says is true of the matches that it holds.
pub spec fn is_true_to_its_matches(place: Place, win_points: Int) -> Bool {
  match place.shape {
    :tie(tie) => is_true_tie(tie, place.matches)
    :group(group) => is_true_group(group, place.matches, win_points)
    :missing(_) => place.matches.is_empty()  // Rule 3
  }
}

pub spec fn doubled_total(played: [Match], name: Text) -> Int {
  played.sum(m => if m.away == name { 2 * scored_in(m, name) } else { scored_in(m, name) })
}

// The tie is shown as two legs, both played and one at each side's home. It's level on aggregate,
// and this entrant has more with away goals counted double.
pub spec fn leads_on_away_goals(tie: TieResult, played: [Match], name: Text) -> Bool {
  (a, b) = (tie.entrants[0], tie.entrants[1])
  tie.format == :two_legs
    and tie.gaps.is_empty()
    and played.size == 2
    and played[0].home != played[1].home
    and total_scored(played, a) == total_scored(played, b)
    and ((name == a and doubled_total(played, a) > doubled_total(played, b))
      or (name == b and doubled_total(played, b) > doubled_total(played, a)))
}

pub spec fn is_won_on_away_goals(place: Place) -> Bool {
  place.shape is :tie(tie) and tie.decided_by == :away_goals
}

// Whoever leads on away goals wins by them, unless a winner is noted or the other side went on.
// Nobody else does.
pub spec fn goes_by_away_goals(place: Place) -> Bool {
  :tie(tie) = place.shape else return true
  if tie.winner is some(winner) and leads_on_away_goals(tie, place.matches, winner) {
    tie.decided_by is :away_goals | :note
  } else if any name in tie.entrants { leads_on_away_goals(tie, place.matches, name) } {
    tie.decided_by is :later_play | :note
  } else {
    tie.decided_by != :away_goals
  }
}

// Rule 11. The place is as it was, unless away goals now decide a tie that had no winner, or whose
// winner is the same and only went on.
pub spec fn only_gains_a_winner(before: Place, after: Place) -> Bool {
  after == before
    or (after == Place { ..before, shape: after.shape }
      and before.shape is :tie(was)
      and after.shape is :tie(now)
      and now == TieResult { ..was, winner: now.winner, decided_by: :away_goals }
      and (was.winner is none or (was.winner == now.winner and was.decided_by == :later_play)))
}

// Rule 11. The tournament has the same stages and leftovers, and its places only gain winners.
pub spec fn only_gains_winners(before: Tournament, after: Tournament) -> Bool {
  after.stages == before.stages
    and after.leftovers == before.leftovers
    and after.places.size == before.places.size
    and every id, place in before.places { only_gains_a_winner(place, after.places[id]) }
}

// Rule 1. Each place is listed once, by its own stage alone, so whoever draws the stages draws it.
pub spec fn lists_each_place_once(stages: [Stage], places: [Place]) -> Bool {
  (every id, place in places {
    place.id == id
      and place.stage < stages.size
      and stages[place.stage].places.count(it => it == id) == 1
  })
    and every at, stage in stages {
      every id in stage.places { id < places.size and places[id].stage == at }
    }
}

// The two rows are one match, whichever way round it's written.
pub spec fn is_copy(a: Match, b: Match) -> Bool {
  a.date == b.date
    and ((a.home == b.home
        and a.away == b.away
        and a.home_score == b.home_score
        and a.away_score == b.away_score)
      or (a.home == b.away
        and a.away == b.home
        and a.home_score == b.away_score
        and a.away_score == b.home_score))
}

pub spec fn is_tie_with(place: Place, m: Match) -> Bool {
  place.shape is :tie(_) and any own in place.matches { is_copy(own, m) }
}

pub spec fn is_won_by(place: Place, name: Text) -> Bool {
  place.shape is :tie(tie) and tie.winner == name
}

// The entrant won the match's tie, or if it's in none, the match itself.
pub spec fn is_true_winner(places: [Place], m: Match, name: Text) -> Bool {
  if any place in places { is_tie_with(place, m) } {
    any place in places { is_tie_with(place, m) and is_won_by(place, name) }
  } else {
    (m.home == name and m.home_score > m.away_score)
      or (m.away == name and m.away_score > m.home_score)
  }
}

pub spec fn is_true_stage(
  places: [Place],
  leftovers: [Leftover],
  m: Match,
  stage: KnownStage,
) -> Bool {
  match stage {
    :friendly => any left in leftovers { left.reason == :friendly and is_copy(left.played, m) }
    :knockout => any place in places { is_tie_with(place, m) }
    :final => any place in places { is_tie_with(place, m) and place.name == "Final" }
    :third_place => any place in places { is_tie_with(place, m) and place.name == "Third place" }
  }
}

// The entry gives one of this row's notes, which isn't true of the report.
pub spec fn is_untrue_note(
  places: [Place],
  leftovers: [Leftover],
  m: Match,
  entry: Unfollowed,
) -> Bool {
  entry.line == m.line and match entry.column {
    :known_winner => m.known_winner is some(venue)
      and entry.value == (if venue == :home { m.home } else { m.away })
      and not is_true_winner(places, m, entry.value)
    :known_stage => m.known_stage is some(stage)
      and entry.value == stage.label
      and not is_true_stage(places, leftovers, m, stage)
  }
}

// Rule 9. What's listed as not followed is just the untrue notes of the tournament's rows.
pub spec fn lists_untrue_notes(found: Tournament) -> Bool {
  every entry: Unfollowed {
    found.unfollowed.has(entry) == any m: Match {
      times_filed(found.places, found.leftovers, m) > 0
        and is_untrue_note(found.places, found.leftovers, m, entry)
    }
  }
}
