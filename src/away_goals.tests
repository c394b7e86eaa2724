import ./helpers { outline, outline_of, recover_one, results }
import ./recovery
import ./report { Tournament }

fn with_away_goals(text: Str) -> Tournament {
  recover_one(results(text), recovery.Rules { away_goals: true })
}

// Checks the outline, which has to be the same without the option.
fn check_unchanged(text: Str, expected: Str) {
  expect outline(with_away_goals(text)) == expected and outline_of(text) == expected
}

// A and B win two legs each, and the last is on day 8.
const semi_finals = "1 A 2-0 C, 1 B 2-0 D, 8 C 0-0 A, 8 D 0-0 B,"

test "a level final goes to whoever scored more away, in either leg" {
  expect outline(with_away_goals(semi_finals + "15 A 2-1 B, 22 B 1-0 A"))
    == "Semi-finals: A>C B>D; Final: B^A"
  expect outline(with_away_goals(semi_finals + "15 A 0-0 B, 22 B 1-1 A"))
    == "Semi-finals: A>C B>D; Final: A^B"
}

test "a tie that's level after away goals are doubled has no winner" {
  check_unchanged(semi_finals + "15 A 2-1 B, 22 B 2-1 A", "Semi-finals: A>C B>D; Final: A=B")
}

test "a lead on aggregate wins, whatever away goals would give" {
  // Doubled, these are 4-6, 4-4 and 5-4.
  legs = each("15 A 0-1 B, 22 B 4-2 A", "15 A 0-0 B, 22 B 4-2 A", "15 A 1-0 B, 22 B 4-2 A")
  check_unchanged(semi_finals + legs, "Semi-finals: A>C B>D; Final: B>A")
}

test "away goals replace going on, but only for the same side" {
  others = "1 B 2-0 D, 8 D 0-0 B, 15 A 1-0 B, 22 B 0-0 A,"
  expect outline(with_away_goals(others + "1 A 0-0 C, 8 C 1-1 A"))
    == "Semi-finals: A^C B>D; Final: A>B"
  check_unchanged(others + "1 A 1-1 C, 8 C 0-0 A", "Semi-finals: A~C B>D; Final: A>B")
}

test "a noted winner stays as noted, whichever side away goals favor" {
  check_unchanged(semi_finals + "15 A 2-1 B, 22 B 1-0 A A", "Semi-finals: A>C B>D; Final: A!B")
  check_unchanged(semi_finals + "15 A 2-1 B, 22 B 1-0 A B", "Semi-finals: A>C B>D; Final: B!A")
}

test "of two notes that cancel each other, the one that away goals make true isn't listed" {
  text = semi_finals + "15 A 2-1 B A, 22 B 1-0 A B"
  expect outline_of(text) == "Semi-finals: A>C B>D; Final: A=B; unfollowed: 6 A, 7 B"
  expect outline(with_away_goals(text)) == "Semi-finals: A>C B>D; Final: B^A; unfollowed: 6 A"
}

test "away goals don't settle two legs at one side's home" {
  check_unchanged(semi_finals + "15 A 2-1 B, 22 A 1-2 B", "Semi-finals: A>C B>D; Final: A=B")
}

test "away goals don't settle a single match, a replay or a third match" {
  last = each("8 A 1-1 B", "8 A 2-2 B, 11 B 0-0 A", "8 A 2-1 B, 15 B 1-0 A, 18 A 1-1 B")
  check_unchanged("1 A 1-0 C, 1 B 1-0 D," + last, "Semi-finals: A>C B>D; Final: A=B")
}

test "away goals don't settle a tie with a gap" {
  others = "1 B 2-0 D, 8 D 0-0 B, 15 A 1-0 B, 22 B 0-0 A,"
  check_unchanged(others + "1 C 1-1 A", "Semi-finals: A~C? B>D; Final: A>B")
  check_unchanged(others + "1 A 1-0 C, 8 C 4-2 A", "Semi-finals: A~C? B>D; Final: A>B")
}

test "a duplicate row isn't a third match that stops away goals" {
  expect outline(with_away_goals(semi_finals + "15 A 2-1 B, 22 B 1-0 A, 22 B 1-0 A"))
    == "Semi-finals: A>C B>D; Final: B^A; left: BvA"
}

test "away goals don't move the rounds, so a semi-final's winner may play for third place" {
  text = "1 A 2-0 C, 8 C 0-0 A, 1 B 0-0 D, 8 D 1-1 B, 15 B 2-0 C"
  expect outline_of(text) == "Semi-finals: B=D A>C; Final: _?A; Third place: B>C"
  expect outline(with_away_goals(text)) == "Semi-finals: B^D A>C; Final: _?A; Third place: B>C"
}
