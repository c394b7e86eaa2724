import ./helpers { results }

fn lines(take played: List<Match>, break_days: BreakDays) -> Text {
  "{split(played, break_days).map(edition => edition.map(m => m.line))}"
}

test "a break that's longer than the limit ends a tournament" {
  played = results("22 A 1-0 B, 1 A 1-0 B, 11 C 1-0 D")
  expect lines(played, 10) == "[[3, 4], [2]]"
  expect lines(played, 11) == "[[3, 4, 2]]"
  expect lines([], 10) == "[]"
}

test "labels keep apart tournaments that overlap" {
  var played = results("1 A 1-0 B, 2 A 1-0 B, 3 A 1-0 C, 900 A 1-0 C")
  for at in [0, 2, 3] { played[at].tournament = "Women" }
  expect lines(played, 10) == "[[2, 4], [3], [5]]"
}

test "the order of the rows doesn't matter on the same day" {
  expect lines(results("1 C 1-0 D, 1 A 1-0 B"), 10) == "[[3, 2]]"
}
