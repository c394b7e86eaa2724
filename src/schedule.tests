import ./helpers { results }

test "a repeated row is rejected, whichever way round it's written" {
  found = Schedule(results("1 A 2-1 B, 1 A 2-1 B, 1 B 1-2 A, 1 A 1-2 B, 2 A 2-1 B"))
  expect found.rejected.keys() == [1, 2] and found.rejected[1] == :duplicate
  expect found.games_of[0] == [0, 3, 4]
  expect found.games_from(0, 1) == [3, 4]
}

test "nobody plays themselves" {
  found = Schedule(results("1 A 2-1 A"))
  expect found.rejected[0] == :same_entrant and found.games_of[0].is_empty()
}
