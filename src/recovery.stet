// Turns a flat list of matches into the report. inference.stet proposes each tournament's plan, and
// what's claimed here holds whatever it proposes.
import ./away_goals
import ./editions { BreakDays }
import ./inference
import ./links { are_complete, are_sound }
import ./matches { Match }
import ./plan { Plan, PlannedPlace }
import ./promises
import ./report { Leftover, Place, Report, Stage, Tournament, times_filed }
import ./shapes
import ./standings { WinPoints }
import ./unfollowed

// This is longer than a season's winter break, and shorter than the wait for a yearly event.
pub const default_break_days = 150

pub const default_win_points = 3

pub data Rules {
  break_days: BreakDays = default_break_days,
  win_points: WinPoints = default_win_points,
  away_goals: Bool = false,
}

fn name_of(first: Match, last: Match) -> Text {
  (from, to) = (first.date.year, last.date.year)
  years = if from == to { "{from}" } else { "{from}-{to}" }
  "{first.tournament else "Tournament"} {years}"
}

data Filing { by_place: List<List<Match>>, leftovers: List<Leftover> }

spec fn Filing.times_filed(self, wanted: Match) -> Int {
  @by_place.sum(pile => pile.count(it => it == wanted))
    + @leftovers.count(it => it.played == wanted)
}

// Puts each match where the plan says. However wrong a plan is, it can't lose or repeat a match.
fn file_matches(played: [Match], proposed: Plan) -> Filing {
  claim result.by_place.size == proposed.places.size
  claim every id, place in proposed.places {
    if place.sketch is :missing(_) { result.by_place[id].is_empty() }
  }

  claim every m: Match { result.times_filed(m) == played.count(it => it == m) }

  var filing = Filing { by_place: List.filled(proposed.places.size, List<Match>()), leftovers: [] }
  for at, next in played {
    invariant every m: Match { filing.times_filed(m) == played[..at].count(it => it == m) }

    match proposed.homes[at] {
      :place(id) => filing.by_place[id].push(next)
      :leftover(reason) => filing.leftovers.push(Leftover { reason, played: next })
    }
  }

  filing
}

fn fill_places(
  planned: [PlannedPlace],
  take by_place: List<List<Match>>,
  win_points: WinPoints,
) -> List<Place> {
  proved require by_place.size == planned.size
  proved require every id, place in planned {
    if place.sketch is :missing(_) { by_place[id].is_empty() }
  }

  claim every id, place in result { place.id == id and place.stage == planned[id].stage }
  claim result.map(place => place.matches) == old by_place
  claim every place in result { promises.is_true_to_its_matches(place, win_points) }
  claim every place in result { not promises.is_won_on_away_goals(place) }

  var places = List<Place>()
  for id, matches in take by_place {
    PlannedPlace { stage, name, sketch, next, .. } = planned[id]
    places.push(Place {
      id,
      stage,
      name,
      shape: shapes.shape_of(sketch, matches, win_points),
      matches,
      next,
    })
  }

  places
}

// Where each match belongs, which away goals have no say in.
data Layout { stages: List<Stage>, places: List<Place>, leftovers: List<Leftover> }

fn lay_out(played: [Match], win_points: WinPoints) -> Layout {
  proposed = inference.plan_for(played, win_points)
  Filing { by_place, leftovers } = file_matches(played, proposed)
  places = fill_places(proposed.places, by_place, win_points)
  Layout { stages: proposed.stages, places, leftovers }
}

spec fn keeps_layout(found: Tournament, layout: Layout, rules: Rules) -> Bool {
  found.stages == layout.stages
    and found.leftovers == layout.leftovers
    and found.places.size == layout.places.size
    and (rules.away_goals or found.places == layout.places)
    and every id, place in layout.places { promises.only_gains_a_winner(place, found.places[id]) }
}

fn recover_edition(played: [Match], rules: Rules) -> Tournament {
  claim every m: Match {
    times_filed(result.places, result.leftovers, m) == played.count(it => it == m)
  }

  claim promises.lists_untrue_notes(result)
  claim are_sound(result.places, result.links)
  claim are_complete(result.places, result.links)
  claim promises.lists_each_place_once(result.stages, result.places)
  claim every place in result.places { promises.is_true_to_its_matches(place, rules.win_points) }
  claim every place in result.places {
    if rules.away_goals {
      promises.goes_by_away_goals(place)
    } else {
      not promises.is_won_on_away_goals(place)
    }
  }

  claim keeps_layout(result, lay_out(played, rules.win_points), rules)

  Layout { stages, places: plain, leftovers } = lay_out(played, rules.win_points)
  var places = plain
  if rules.away_goals {
    for edit place in places { away_goals.settle(edit place) }
  }

  (first, last) = (played[0], played[played.size - 1])
  Tournament {
    name: name_of(first, last),
    first_date: first.date,
    last_date: last.date,
    stages,
    links: links.trace_all(places),
    unfollowed: unfollowed.find(played, places, leftovers),
    places,
    leftovers,
  }
}

// Rule 11, for the matches of any one tournament.
pub proof fn away_goals_move_nothing(played: [Match], rules: Rules) {
  require not rules.away_goals
  claim if recover_edition(played, rules) returns before {
    if recover_edition(played, Rules { ..rules, away_goals: true }) returns after {
      promises.only_gains_winners(before, after)
    }
  }
}

pub fn recover(played: [Match], rules: Rules) -> Report {
  // Each match appears as often as it was given, with every field unchanged, and no other does.
  claim every m: Match {
    result.tournaments.sum(it => times_filed(it.places, it.leftovers, m))
      == played.count(it => it == m)
  }

  // Each place, and so each of its matches, is in exactly one stage.
  claim every tournament in result.tournaments {
    promises.lists_each_place_once(tournament.stages, tournament.places)
  }

  // Every link points forward in time, names someone who played in both places and began in no
  // other between them, and says how it finished in the first.
  claim every tournament in result.tournaments { are_sound(tournament.places, tournament.links) }

  // Whoever went straight from one place to another has a link.
  claim every tournament in result.tournaments { are_complete(tournament.places, tournament.links) }

  // What each place says is true of the matches that it holds.
  claim every tournament in result.tournaments {
    every place in tournament.places { promises.is_true_to_its_matches(place, rules.win_points) }
  }

  // Away goals decide just the ties that they should, and none without the option.
  claim every tournament in result.tournaments {
    every place in tournament.places {
      if rules.away_goals {
        promises.goes_by_away_goals(place)
      } else {
        not promises.is_won_on_away_goals(place)
      }
    }
  }

  // Every note is either true of the report or listed as not followed, and never both.
  claim every tournament in result.tournaments { promises.lists_untrue_notes(tournament) }

  parts = editions.split(copy played, rules.break_days)
  var tournaments = List<Tournament>()
  for edition in parts { tournaments.push(recover_edition(edition, rules)) }

  Report { tournaments }
}
