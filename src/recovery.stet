// Turns a flat list of matches into the report.
import ./editions { BreakDays }
import ./links { are_sound }
import ./matches { Match }
import ./plan { Home }
import ./report { Leftover, Place, Report, Tournament, times_filed }
import ./schedule { Schedule }
import ./standings { WinPoints }

// This is longer than a season's winter break, and shorter than the wait for a yearly event.
pub const default_break_days = 150

pub const default_win_points = 3

pub data Rules {
  break_days: BreakDays = default_break_days,
  win_points: WinPoints = default_win_points,
}

fn name_of(first: Match, last: Match) -> Text {
  (from, to) = (first.date.year, last.date.year)
  years = if from == to { "{from}" } else { "{from}-{to}" }
  "{first.tournament else "Tournament"} {years}"
}

// Puts each match where the plan says. However wrong a plan is, it can't lose or repeat a match.
fn file_matches(played: [Match], homes: [Home], edit places: List<Place>) -> List<Leftover> {
  require places.all(place => place.matches.is_empty())
  claim every m: Match {
    times_filed(places, result, m) == played.count(it => it == m)
  }

  var leftovers = List<Leftover>()
  for at, next in played {
    invariant every m: Match {
      times_filed(places, leftovers, m) == played[..at].count(it => it == m)
    }

    match homes[at] {
      :place(id) => places[id].matches.push(next)
      :leftover(reason) => leftovers.push(Leftover { reason, played: next })
    }
  }

  leftovers
}

fn recover_edition(played: [Match], rules: Rules) -> Tournament {
  claim every m: Match {
    times_filed(result.places, result.leftovers, m) == played.count(it => it == m)
  }

  claim are_sound(result.places, result.links)

  var proposed = plan.make(Schedule(played), rules.win_points)
  leftovers = file_matches(played, proposed.homes, edit proposed.places)
  (first, last) = (played[0], played[played.size - 1])
  Tournament {
    name: name_of(first, last),
    first_date: first.date,
    last_date: last.date,
    stages: proposed.stages,
    links: links.trace_all(proposed.places),
    places: proposed.places,
    leftovers,
  }
}

pub fn recover(played: [Match], rules: Rules) -> Report {
  // Each match appears as often as it was given, with every field unchanged, and no other does.
  claim every m: Match {
    result.tournaments.sum(it => times_filed(it.places, it.leftovers, m))
      == played.count(it => it == m)
  }

  // Every link points forward in time, and names someone who played in both places.
  claim every tournament in result.tournaments { are_sound(tournament.places, tournament.links) }

  parts = editions.split(copy played, rules.break_days)
  var tournaments = List<Tournament>()
  for edition in parts { tournaments.push(recover_edition(edition, rules)) }

  Report { tournaments }
}
