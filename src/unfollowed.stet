// Lists the organizers' notes that aren't true of a tournament. It goes by the finished places and
// leftovers alone, whatever the inference made of the notes.
import time
import ./matches { KnownStage, Match }
import ./report { Place, Unfollowed }

// Duplicate rows have the same key, whichever way round they're written.
data Key { date: time.Date, low: Text, low_score: u32, high: Text, high_score: u32 }

fn key_of(m: Match) -> Key {
  if m.home < m.away or (m.home == m.away and m.home_score < m.away_score) {
    Key {
      date: m.date,
      low: m.home,
      low_score: m.home_score,
      high: m.away,
      high_score: m.away_score,
    }
  } else {
    Key {
      date: m.date,
      low: m.away,
      low_score: m.away_score,
      high: m.home,
      high_score: m.home_score,
    }
  }
}

// What the report says of the matches that are in ties.
type Facts { winners: Set<(Key, Text)> = Set(), stages: Set<(Key, KnownStage)> = Set() }

fn Facts.add(edit self, place: Place) {
  :tie(tie) = place.shape else return
  for m in place.matches {
    _ = @stages.add((key_of(m), :knockout))
    if place.name == "Final" { _ = @stages.add((key_of(m), :final)) }
    if place.name == "Third place" { _ = @stages.add((key_of(m), :third_place)) }
    if tie.winner is some(winner) { _ = @winners.add((key_of(m), winner)) }
  }
}

fn facts_in(places: [Place]) -> Facts {
  var facts = Facts {}
  for place in places { facts.add(place) }
  facts
}

fn Facts.has_won(self, m: Match, name: Text) -> Bool {
  if @stages.has((key_of(m), :knockout)) { return @winners.has((key_of(m), name)) }
  (m.home == name and m.home_score > m.away_score)
    or (m.away == name and m.away_score > m.home_score)
}

fn Facts.untrue_notes(self, m: Match) -> List<Unfollowed> {
  var found = List<Unfollowed>()
  if m.known_winner is some(venue) and not @has_won(m, m.entrant_at(venue)) {
    found.push(Unfollowed { line: m.line, column: :known_winner, value: m.entrant_at(venue) })
  }

  if m.known_stage is some(stage) and not @stages.has((key_of(m), stage)) {
    found.push(Unfollowed { line: m.line, column: :known_stage, value: stage.label })
  }

  found
}

// Returns them by line, with a row's winner before its stage.
pub fn find(played: [Match], places: [Place]) -> List<Unfollowed> {
  if not played.any(m => m.has_note()) { return [] }
  facts = facts_in(places)
  var found = List<Unfollowed>()
  for m in played { found.append(facts.untrue_notes(m)) }
  found.sort_by(it => it.line)
  found
}
