import ./helpers { outline_of }

// A, B and C finish in that order.
const group = "1 A 2-0 B, 3 B 2-1 C, 5 C 0-1 A,"
const knockout = "Group stage: ABC; Semi-finals: B>C bye A; Final: "

test "no qualifier, duplicate, note or late friendly hides the knockout after a group of three" {
  played = group + "10 B 1-0 C, 14 A 1-1 B"
  expect outline_of("-5 C 1-0 Q," + played) == "Qualifying round: C>Q; {knockout}A=B"
  expect outline_of(played + ", 14 B 1-1 A") == "{knockout}A=B; left: BvA"
  expect outline_of(played + " B") == "{knockout}B!A"
  expect outline_of(played + ", 30 C 1-0 Q") == "{knockout}A=B; left: CvQ"
}

test "two matches after a group of three stay in its table if they share a day, or if more follow" {
  expect outline_of(group + "10 B 1-0 C, 10 B 1-0 A") == "Group stage: BAC?"
  expect outline_of(group + "10 B 1-0 C, 14 A 0-1 B, 15 P 1-0 Q") == "Group stage: BAC?; left: PvQ"
}

test "two matches after a group of three stay in its table if it isn't complete" {
  expect outline_of("1 A 2-0 B, 3 A 2-1 C, 5 C 0-1 A, 10 B 1-0 C, 14 A 0-1 B")
    == "Group stage: ABC?"
}

// W, X, Y and Z finish in that order, on days 1 to 7.
const four = "1 W 1-0 X, 1 Y 1-0 Z, 4 W 1-0 Y, 4 X 1-0 Z, 7 W 1-0 Z, 7 X 1-0 Y,"

fn is_found_beside_four(text: Str) -> Bool { outline_of(four + text).contains(" ABC?") }

test "two matches are a group just if they begin while a group of four is under way" {
  day = each(0..=8)
  expect is_found_beside_four("{day} A 2-0 C, 12 B 1-0 C, 20 A 1-0 W") == (1 <= day <= 7)
}

test "two matches are no group unless one of their three goes on to a tie against a group of four" {
  after = each("", "12 A 1-0 Q, 20 A 1-0 R", "5 A 1-0 W", "12 A 1-0 W friendly")
  expect not is_found_beside_four("1 A 2-0 C, 4 B 1-0 C, 15 W 1-0 X," + after)
}

test "two matches are no group if the later one against a group of four would be left over" {
  expect outline_of(four + "1 A 2-0 C, 4 B 1-0 C, 12 W 1-0 Z, 12 X 1-0 Y, 15 W 1-0 X, 30 C 1-0 Z")
    == "Group stage: WXYZ; Semi-finals: W>Z X>Y; Final: W>X; left: AvC BvC CvZ"
}

test "a qualifier doesn't hide a group of three that has just two matches" {
  expect outline_of(four + "-5 A 1-0 Q, 1 A 2-0 C, 4 B 1-0 C, 12 A 1-0 W")
    == "Qualifying round: A>Q; Group stage: ABC? WXYZ; Final: A>W"
}

test "a rematch in the knockout isn't the second match of a group of three" {
  expect not is_found_beside_four(
    "0 A 2-0 B, 4 A 1-0 C, 10 A 1-0 X, 10 B 1-0 Y, 14 A 1-0 B, 18 A 1-0 W"
  )
}
