// Turns a flat list of matches into the report.
import ./editions { BreakDays }
import ./matches { Match }
import ./report { Leftover, Report, Tournament }
import ./schedule { Schedule }

// This is longer than a season's winter break, and shorter than the wait for a yearly event.
pub const default_break_days = 150

pub data Rules { break_days: BreakDays = default_break_days }

fn name_of(first: Match, last: Match) -> Text {
  (from, to) = (first.date.year, last.date.year)
  years = if from == to { "{from}" } else { "{from}-{to}" }
  "{first.tournament else "Tournament"} {years}"
}

fn recover_edition(played: [Match]) -> Tournament {
  (first, last) = (played[0], played[played.size - 1])
  rejected = Schedule(played).rejected
  Tournament {
    name: name_of(first, last),
    first_date: first.date,
    last_date: last.date,
    leftovers: List.filled_by(played.size, id => Leftover {
      reason: rejected.get(id) else :no_structure,
      played: played[id],
    }),
  }
}

pub fn recover(played: [Match], rules: Rules) -> Report {
  Report {
    tournaments: editions.split(copy played, rules.break_days)
      .map(edition => recover_edition(edition)),
  }
}
