// Lists the organizers' notes that aren't true of a tournament. It goes by the finished places and
// leftovers alone, whatever the inference made of the notes.
import ./matches { KnownStage, Match, MatchKey }
import ./report { Leftover, Place, Unfollowed }

// What the report says of the matches that are in ties, or are friendlies.
type Facts { winners: Set<(MatchKey, Text)> = Set(), stages: Set<(MatchKey, KnownStage)> = Set() }

fn Facts.add(edit self, place: Place) {
  :tie(tie) = place.shape else return
  for m in place.matches {
    _ = @stages.add((m.key(), :knockout))
    if place.name == "Final" { _ = @stages.add((m.key(), :final)) }
    if place.name == "Third place" { _ = @stages.add((m.key(), :third_place)) }
    if tie.winner is some(winner) { _ = @winners.add((m.key(), winner)) }
  }
}

fn facts_in(places: [Place], leftovers: [Leftover]) -> Facts {
  var facts = Facts {}
  for place in places { facts.add(place) }
  for left in leftovers {
    if left.reason == :friendly { _ = facts.stages.add((left.played.key(), :friendly)) }
  }

  facts
}

fn Facts.has_won(self, m: Match, name: Text) -> Bool {
  if @stages.has((m.key(), :knockout)) { return @winners.has((m.key(), name)) }
  (m.home == name and m.home_score > m.away_score)
    or (m.away == name and m.away_score > m.home_score)
}

fn Facts.untrue_notes(self, m: Match) -> List<Unfollowed> {
  var found = List<Unfollowed>()
  if m.known_winner is some(venue) and not @has_won(m, m.entrant_at(venue)) {
    found.push(Unfollowed { line: m.line, column: :known_winner, value: m.entrant_at(venue) })
  }

  if m.known_stage is some(stage) and not @stages.has((m.key(), stage)) {
    found.push(Unfollowed { line: m.line, column: :known_stage, value: stage.label })
  }

  found
}

// Returns them by line, with a row's winner before its stage.
pub fn find(played: [Match], places: [Place], leftovers: [Leftover]) -> List<Unfollowed> {
  if not played.any(m => m.has_note()) { return [] }
  facts = facts_in(places, leftovers)
  var found = List<Unfollowed>()
  for m in played { found.append(facts.untrue_notes(m)) }
  found.sort_by(it => it.line)
  found
}
