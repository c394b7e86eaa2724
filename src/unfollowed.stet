// Lists the organizers' notes that aren't true of a tournament. It goes by the finished places and
// leftovers alone, whatever the inference made of the notes.
import ./matches { KnownStage, Match, MatchKey }
import ./promises { is_copy, is_tie_with, is_true_stage, is_untrue_note, is_won_by }
import ./report { Leftover, Place, Unfollowed }

// The keys of the matches in the ties that are wanted.
fn keys_in(places: [Place], is_wanted: fn(Place) -> Bool) -> Set<MatchKey> {
  claim every m: Match {
    result.has(m.key()) == any place in places { is_tie_with(place, m) and is_wanted(place) }
  }

  var keys = Set<MatchKey>()
  for id, place in places {
    invariant every m: Match {
      keys.has(m.key()) == any done in places[..id] { is_tie_with(done, m) and is_wanted(done) }
    }

    if place.shape is :tie(_) and is_wanted(place) { keys.extend(place.matches.map(m => m.key())) }
  }

  keys
}

// Each match that's in a tie, with the tie's winner.
fn winners_in(places: [Place]) -> Set<(MatchKey, Text)> {
  claim every m: Match {
    every name: Text {
      result.has((m.key(), name))
        == any place in places { is_tie_with(place, m) and is_won_by(place, name) }
    }
  }

  var winners = Set<(MatchKey, Text)>()
  for id, place in places {
    invariant every m: Match {
      every name: Text {
        winners.has((m.key(), name))
          == any done in places[..id] { is_tie_with(done, m) and is_won_by(done, name) }
      }
    }

    if place.shape is :tie(tie) and tie.winner is some(winner) {
      winners.extend(place.matches.map(m => (m.key(), copy winner)))
    }
  }

  winners
}

fn friendlies_in(leftovers: [Leftover]) -> Set<MatchKey> {
  claim every m: Match {
    result.has(m.key())
      == any left in leftovers { left.reason == :friendly and is_copy(left.played, m) }
  }

  Set.of(leftovers.filter(left => left.reason == :friendly).map(left => left.played.key()))
}

// What the report says of each match.
type Facts {
  winners: Set<(MatchKey, Text)>,
  friendlies: Set<MatchKey>,
  in_ties: Set<MatchKey>,
  in_final: Set<MatchKey>,
  for_third_place: Set<MatchKey>,
}

fn Facts.has_won(self, m: Match, name: Text) -> Bool {
  if @in_ties.has(m.key()) { return @winners.has((m.key(), name)) }
  (m.home == name and m.home_score > m.away_score)
    or (m.away == name and m.away_score > m.home_score)
}

fn Facts.is_at(self, m: Match, stage: KnownStage) -> Bool {
  match stage {
    :friendly => @friendlies.has(m.key())
    :knockout => @in_ties.has(m.key())
    :final => @in_final.has(m.key())
    :third_place => @for_third_place.has(m.key())
  }
}

spec fn Facts.describe(self, places: [Place], leftovers: [Leftover]) -> Bool {
  every m: Match {
    (every name: Text {
      @has_won(m, name) == promises.is_true_winner(places, m, name)
    })
      and every stage: KnownStage {
        @is_at(m, stage) == is_true_stage(places, leftovers, m, stage)
      }
  }
}

fn Facts.new(places: [Place], leftovers: [Leftover]) -> Facts {
  claim result.describe(places, leftovers)

  Facts {
    winners: winners_in(places),
    friendlies: friendlies_in(leftovers),
    in_ties: keys_in(places, _ => true),
    in_final: keys_in(places, place => place.name == "Final"),
    for_third_place: keys_in(places, place => place.name == "Third place"),
  }
}

fn Facts.untrue_notes(self, m: Match) -> List<Unfollowed> {
  var found = List<Unfollowed>()
  if m.known_winner is some(venue) and not @has_won(m, m.entrant_at(venue)) {
    found.push(Unfollowed { line: m.line, column: :known_winner, value: m.entrant_at(venue) })
  }

  if m.known_stage is some(stage) and not @is_at(m, stage) {
    found.push(Unfollowed { line: m.line, column: :known_stage, value: stage.label })
  }

  found
}

// Returns them by line, with a row's winner before its stage.
pub fn find(played: [Match], places: [Place], leftovers: [Leftover]) -> List<Unfollowed> {
  claim every entry: Unfollowed {
    result.has(entry) == any m in played { is_untrue_note(places, leftovers, m, entry) }
  }

  if not played.any(m => m.has_note()) { return [] }
  facts = Facts(places, leftovers)
  var found = List<Unfollowed>()
  for at, next in played {
    invariant every entry: Unfollowed {
      found.has(entry) == any m in played[..at] { is_untrue_note(places, leftovers, m, entry) }
    }

    found.append(facts.untrue_notes(next))
  }

  found.sort_by(it => it.line)
  found
}
