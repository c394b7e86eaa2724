import ./helpers { ties_in }

// The format of the first tie, in a tournament of this one round.
fn first_format(text: Str) -> Format {
  round = ties_in(text)
  format_of(round[0], is_two_legged(round, favor_two_legs(round)))
}

test "a draw and a win are read as the rest of the round is" {
  expect first_format("1 A 1-1 B, 5 B 1-0 A, 5 C 1-0 D") == :replayed
  expect first_format("1 A 1-1 B, 1 C 1-0 D, 5 B 1-0 A, 5 D 1-0 C") == :two_legs
}

test "with nothing else to go by, a change of host means two legs" {
  expect first_format("1 A 1-1 B, 5 B 1-0 A") == :two_legs
  expect first_format("1 A 1-1 B, 5 A 1-0 B") == :replayed
}

test "a tie of one or three matches is single, replayed, two legs and a play-off, or a series" {
  expect first_format("1 A 1-1 B") == :single
  expect first_format("1 A 1-1 B, 2 A 0-0 B, 3 A 1-0 B") == :replayed
  expect first_format("1 A 2-0 B, 2 B 1-0 A, 3 A 1-0 B") == :two_legs_and_play_off
  expect first_format("1 A 2-0 B, 2 B 0-1 A, 3 A 1-0 B") == :series
}
