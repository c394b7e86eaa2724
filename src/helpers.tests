// Short ways to write results in tests.
import time
import ./matches { KnownStage, Match }
import ./recovery { Rules }
import ./report { Place, Tournament }
import ./schedule { Schedule }
import ./ties { Tie }

// Reads results such as "1 A 2-0 B, 4 B 1-1 C", where each begins with its day, counted from the
// start of 2000. Notes come last, as in "9 A 1-1 C C third_place".
pub fn results(text: Str) -> List<Match> {
  var played = List<Match>()
  for row in text.split_in(ascii_set(",\n")) {
    if row.is_blank() { continue }
    words = row.words().list()
    [day, home, score, away, ..] = words else panic("a result has four words")
    notes = words[4..]
    (home_score, some(away_score)) = score.cut('-') else panic("a score has a dash")
    played.push(Match {
      line: played.size + 2,
      date: on_day(number(day)),
      home,
      away,
      home_score: u32(number(home_score)),
      away_score: u32(number(away_score)),
      known_winner: if notes.has(home) { :home } else if notes.has(away) { :away } else { none },
      known_stage: notes.filter_map(word => KnownStage.from_name(word)).first(),
    })
  }

  played
}

pub fn on_day(day: Int) -> time.Date {
  time.Date.of(1999, 12, 31)?.plus_days(day) else panic("the day is in the calendar")
}

fn number(text: Str) -> Int { text.to_int() else panic("that's a number") }

// Combines all of the results into ties.
pub fn ties_in(text: Str) -> List<Tie> {
  schedule = Schedule(results(text))
  ties.combine(schedule, List.filled_by(schedule.games.size, id => id))
}

// What's recovered from matches that are all in one tournament.
pub fn recover_one(played: [Match], rules: Rules = Rules {}) -> Tournament {
  [found] = recovery.recover(played, rules).tournaments else panic("it's one tournament")
  found
}

pub fn tournament_in(text: Str) -> Tournament { recover_one(results(text)) }

// A group is its table's order. A tie is "A>B" if A won, "A^B" if it won on away goals, "A!B" if it
// won as noted, "A~B" if it went on, and otherwise "A=B". A gap is a "?", and an unknown entrant is
// a "_".
fn place_outline(place: Place) -> Text {
  match place.shape {
    :group(group) => group.rows.map(row => row.entrant).join("") + "?".repeat(group.gaps.size)
    :missing(tie) => tie.entrants.map(name => name else "_").join("?")
    :tie(tie) => {
      names = tie.entrants.sorted_by(name => tie.winner != name)
      sign = match tie.decided_by {
        :scores => ">"
        :away_goals => "^"
        :note => "!"
        :later_play => "~"
        :unknown => "="
      }

      names.join(sign) + "?".repeat(tie.gaps.size)
    }
  }
}

// Sums up a tournament in a line, as in "Semi-finals: A>B bye C; Final: A>C; left: XvY".
pub fn outline(found: Tournament) -> Text {
  var parts = found.stages.map(stage => {
    items =
      stage.places.map(id => place_outline(found.places[id])) + stage.byes.map(name => "bye {name}")
    "{stage.name}: {items.join(" ")}"
  })

  if not found.leftovers.is_empty() {
    parts.push("left: " + found.leftovers.map(it => "{it.played.home}v{it.played.away}").join(" "))
  }

  if not found.unfollowed.is_empty() {
    parts.push("unfollowed: " + found.unfollowed.map(it => "{it.line} {it.value}").join(", "))
  }

  parts.join("; ")
}

pub fn outline_of(text: Str) -> Text { outline(tournament_in(text)) }

pub fn gap_count(found: Tournament) -> Int {
  found.places.sum(place => match place.shape {
    :group(group) => group.gaps.size
    :tie(tie) => tie.gaps.size
    :missing(_) => 1
  })
}

// The best place that can be won from a stage of this name.
pub fn best_place_in(stage: Str) -> Int {
  if stage == "Third place" { return 3 }
  if not stage.starts_with("Places") and not stage.ends_with("place") { return 1 }
  stage.split_in(ascii_set_where(c => not c.is_digit())).filter_map(part => part.to_int())[0]
}

// A, B and C finish in that order, and so do X, Y and Z. The last game is on day 6.
pub const two_groups = "1 A 1-0 B, 2 X 1-0 Y, 3 A 1-0 C, 4 X 1-0 Z, 5 B 1-0 C, 6 Y 1-0 Z,"

// A, B, C and D finish in that order. The last games are on day 5.
pub const group_of_four = "1 A 1-0 B, 1 C 1-0 D, 3 A 1-0 C, 3 B 1-0 D, 5 A 1-0 D, 5 B 1-0 C,"

// A beats E in the final on day 20, ten days after the semi-finals.
pub const cup_of_eight =
  "1 A 1-0 B, 1 C 1-0 D, 2 E 1-0 F, 2 G 1-0 H, 10 A 1-0 C, 10 E 1-0 G, 20 A 1-0 E,"

pub const outline_of_eight = "Quarter-finals: A>B C>D E>F G>H; Semi-finals: A>C E>G; Final: A>E"
