import ./helpers { ties_in }

// A is entrant 0, and B is entrant 1.
fn winner_of(text: Str) -> Entrant? {
  [tie] = ties_in(text) else panic("they're one tie")
  tie.winner()
}

test "two legs are added up" {
  expect winner_of("1 A 3-0 B, 8 B 2-0 A") == 0
  expect winner_of("1 A 1-0 B, 8 B 2-0 A") == 1
}

test "away goals aren't assumed to count" { expect winner_of("1 A 1-0 B, 8 B 2-1 A") is none }

test "a replay or a play-off decides" {
  expect winner_of("1 A 1-1 B") is none
  expect winner_of("1 A 1-1 B, 2 B 0-0 A, 3 A 0-1 B") == 1
  expect winner_of("1 A 5-0 B, 8 B 1-0 A, 9 A 0-1 B") == 1
}

test "a later meeting is another tie" {
  found = ties_in("1 A 1-0 B, 1 C 1-0 D, 2 D 0-0 C, 3 A 1-0 C, 3 B 1-0 D, 5 B 1-0 A")
  expect "{found.map(tie => tie.game_ids)}" == "[[0], [1, 2], [3], [4], [5]]"
}
