import ./helpers { results }

test "a repeated row is rejected, whichever way round it's written" {
  found = Schedule(results("1 A 2-1 B, 1 A 2-1 B, 1 B 1-2 A, 1 A 1-2 B, 2 A 2-1 B"))
  expect found.rejected.keys() == [1, 2] and found.rejected[1] == :duplicate
  expect found.games_of[0] == [0, 3, 4]
  expect found.games_from(0, 1) == [3, 4]
  expect found.counted_games() == [0, 3, 4]
}

test "a day's games are found by where they begin and end" {
  found = Schedule(results("1 A 1-0 B, 3 A 1-0 C, 3 B 1-0 D, 4 A 1-0 D"))
  day = found.games[1].day
  expect (found.first_from(day), found.first_after(day)) == (1, 3)
  expect (found.first_from(day - 1), found.first_after(day - 1)) == (1, 1)
}

test "nobody plays themselves" {
  found = Schedule(results("1 A 2-1 A"))
  expect found.rejected[0] == :same_entrant and found.games_of[0].is_empty()
}
