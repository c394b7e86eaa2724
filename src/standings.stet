// A group's table and its gaps.
import unicode
import ./matches { Match }
import ./promises
import ./report { Gap, Row }

pub type WinPoints = u8 where it >= 1

fn add_result(edit row: Row, scored: Int, conceded: Int, win_points: WinPoints) {
  row.played += 1
  row.scored += scored
  row.conceded += conceded
  if scored > conceded {
    row.won += 1
    row.points += win_points
  } else if scored == conceded {
    row.drawn += 1
    row.points += 1
  } else {
    row.lost += 1
  }
}

// The best place that each entrant went on to play for, where 1 is the title.
pub type Stakes = Map<Text, Int>

fn tally(members: Set<Text>, played: [Match], win_points: WinPoints) -> Map<Text, Row> {
  claim every name: Text { result.has(name) == members.has(name) }
  claim every name, row in result {
    row.entrant == name and promises.counts_only(row, played, win_points)
  }

  claim every m in played {
    m.home != m.away and members.has(m.home) and members.has(m.away)
  }

  var by_member = Map.of(members.keys(), name => (copy name, Row { entrant: name }))
  for at, m in played {
    invariant every name, row in by_member {
      row.entrant == name and promises.counts_only(row, played[..at], win_points)
    }

    if m.home == m.away or not members.has(m.home) or not members.has(m.away) {
      panic("a group's matches are between its members")
    }

    add_result(edit by_member[m.home], m.home_score, m.away_score, win_points)
    add_result(edit by_member[m.away], m.away_score, m.home_score, win_points)
  }

  by_member
}

// The organizers' tie-breaks aren't known, so entrants who are level on points are ordered by what
// they went on to play for. Entrants whom nothing separates share a position.
pub fn table_of(
  members: Set<Text>,
  played: [Match],
  win_points: WinPoints,
  stakes: Stakes,
) -> List<Row> {
  claim promises.is_true_table(result, played, win_points)
  claim every name: Text { promises.has_row(result, name) == members.has(name) }

  var rows = tally(members, played, win_points).values()
  rows.sort_by(row => (order_of(row, stakes), unicode.name_key(row.entrant)))
  for at in 0..rows.size {
    invariant every next in 1..rows.size { rows[next - 1].points >= rows[next].points }
    invariant every done in 0..at { promises.has_fair_position(rows, done) }

    is_level = at > 0 and order_of(rows[at], stakes) == order_of(rows[at - 1], stakes)
    rows[at].position = if is_level { rows[at - 1].position } else { at + 1 }
  }

  rows
}

fn order_of(row: Row, stakes: Stakes) -> (Int, Int, Int, Int) {
  stake = stakes.get(row.entrant) else Int.max_value()
  (-row.points, stake, row.conceded - row.scored, -row.scored)
}

// How often each two entrants met, by their names in order.
fn count_meetings(played: [Match]) -> Map<(Text, Text), Int> {
  claim every a: Text {
    every b: Text {
      if a < b {
        (result.get((a, b)) else 0) == played.count(m => promises.is_between(m, a, b))
      }
    }
  }

  var meetings = Map<(Text, Text), Int>()
  for m in played { meetings.increment(in_order(m.home, m.away)) }
  meetings
}

fn in_order(a: Text, b: Text) -> (Text, Text) {
  if a < b { (a, b) } else { (b, a) }
}

spec fn gaps_between(gaps: [Gap], a: Text, b: Text) -> Int {
  gaps.count(gap => promises.joins(gap, a, b))
}

spec fn are_among(gaps: [Gap], members: Set<Text>) -> Bool {
  every gap in gaps {
    gap.between[0] != gap.between[1] and members.has(gap.between[0]) and members.has(gap.between[1])
  }
}

fn add_gaps(edit gaps: List<Gap>, a: Text, b: Text, count: Size) {
  claim every gap in gaps {
    (old gaps).has(gap) or (gap.between[0] == a and gap.between[1] == b)
  }

  claim every x: Text {
    every y: Text {
      gaps_between(gaps, x, y)
        == gaps_between(old gaps, x, y)
          + if (x == a and y == b) or (x == b and y == a) { count } else { 0 }
    }
  }

  for _ in 0..count { gaps.push(Gap { between: [a, b] }) }
}

// The pairs of names before (`at`, `other`) have all of their gaps, and the rest have none yet.
spec fn is_done_to(
  names: [Text],
  played: [Match],
  legs: Int,
  gaps: [Gap],
  at: Int,
  other: Int,
) -> Bool {
  every i in 0..names.size {
    every j in i + 1..names.size {
      if i < at or (i == at and j < other) {
        promises.meetings(played, gaps, names[i], names[j]) == legs
      } else {
        gaps_between(gaps, names[i], names[j]) == 0
      }
    }
  }
}

// Returns a gap for each time that two members should have met, and didn't.
pub fn gaps_of(members: Set<Text>, played: [Match], legs: Size) -> List<Gap> {
  claim are_among(result, members)
  claim every a in members {
    every b in members { a == b or promises.meetings(played, result, a, b) == legs }
  }

  (names, meetings) = (members.keys(), count_meetings(played))
  var gaps = List<Gap>()
  for at, a in names {
    invariant are_among(gaps, members) and is_done_to(names, played, legs, gaps, at, 0)

    for other in at + 1..names.size {
      invariant are_among(gaps, members) and is_done_to(names, played, legs, gaps, at, other)

      b = names[other]
      met = meetings.get(in_order(a, b)) else 0
      prove a != b and members.has(a) and members.has(b)
      prove met == played.count(m => promises.is_between(m, a, b))
      if met > legs { panic("nobody in a group meets more than once a leg") }
      add_gaps(edit gaps, a, b, legs - met)
    }
  }

  gaps
}
