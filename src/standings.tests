import ./helpers { results }

fn table_in(text: Str, win_points: WinPoints, stakes: [(Text, Int)] = []) -> List<Row> {
  played = results(text)
  members = Set.of(played.flat_map(m => [copy m.home, copy m.away]))
  table_of(members, played, win_points, Map.of_pairs(stakes))
}

fn order_in(text: Str, win_points: WinPoints, stakes: [(Text, Int)] = []) -> Text {
  table_in(text, win_points, stakes)
    .map(row => "{row.position} {row.entrant} {row.points}")
    .join(", ")
}

test "a row adds up its entrant's results" {
  expect table_in("1 A 3-1 B, 2 C 2-2 A, 3 B 1-0 C", 3)[0] == Row {
    position: 1,
    entrant: "A",
    played: 2,
    won: 1,
    drawn: 1,
    scored: 5,
    conceded: 3,
    points: 4,
  }
}

test "the points for a win can change the order" {
  text = "1 A 0-0 B, 1 C 1-0 D, 2 A 0-0 D, 2 B 5-0 C, 3 A 0-0 E, 3 B 1-0 D, 4 E 1-0 C, 5 E 1-0 D"
    + ", 6 A 0-0 C, 6 B 1-0 E"
  expect order_in(text, 3) == "1 B 10, 2 E 7, 3 A 4, 4 C 4, 5 D 1"
  expect order_in(text, 4) == "1 B 13, 2 E 9, 3 C 5, 4 A 4, 5 D 1"
}

test "those who are level on points go by what they played for, and then by their scores" {
  expect order_in("1 A 1-0 B, 2 B 1-0 C, 3 C 1-0 A", 3) == "1 A 3, 1 B 3, 1 C 3"
  expect order_in("1 A 1-0 B, 2 B 2-1 C, 3 C 3-2 A", 3) == "1 C 3, 2 A 3, 3 B 3"
  expect order_in("1 A 1-0 B, 2 B 2-1 C, 3 C 3-2 A", 3, [("B", 1)]) == "1 B 3, 2 C 3, 3 A 3"
  expect order_in("1 A 1-0 B, 2 B 2-1 C, 3 C 3-2 A", 3, [("A", 5), ("B", 3)])
    == "1 B 3, 2 A 3, 3 C 3"
}

test "a missing game is a gap, and earns nothing" {
  text = "1 A 1-0 B, 1 C 1-0 D, 2 A 1-0 C, 3 A 1-0 D, 3 B 1-0 C"
  members: List<Text> = ["A", "B", "C", "D"]
  expect gaps_of(Set.of(members), results(text), 1) == [Gap { between: ["B", "D"] }]
  expect order_in(text, 3) == "1 A 9, 2 B 3, 3 C 3, 4 D 0"
}
