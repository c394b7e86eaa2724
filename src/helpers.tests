// Short ways to write results in tests.
import time
import ./matches { Match }
import ./schedule { Schedule }
import ./ties { Tie }

// Reads results such as "1 A 2-0 B, 4 B 1-1 C", where each begins with its day, counted from the
// start of 2000.
pub fn results(text: Str) -> List<Match> {
  var played = List<Match>()
  for row in text.split_in(ascii_set(",\n")) {
    if row.is_blank() { continue }
    [day, home, score, away] = row.words().list() else panic("a result has four words")
    (home_score, some(away_score)) = score.cut('-') else panic("a score has a dash")
    played.push(Match {
      line: played.size + 2,
      date: on_day(number(day)),
      home,
      away,
      home_score: u32(number(home_score)),
      away_score: u32(number(away_score)),
    })
  }

  played
}

pub fn on_day(day: Int) -> time.Date {
  time.Date.of(1999, 12, 31)?.plus_days(day) else panic("the day is in the calendar")
}

fn number(text: Str) -> Int { text.to_int() else panic("that's a number") }

// Combines all of the results into ties.
pub fn ties_in(text: Str) -> List<Tie> {
  schedule = Schedule(results(text))
  ties.combine(schedule, List.filled_by(schedule.games.size, id => id))
}
