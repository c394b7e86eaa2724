import ./helpers { outline_of }

const cup = "1 A 1-1 B, 2 C 2-0 D, 6 A 2-0 C,"
const cup_outline = "Semi-finals: A~B C>D; Final: A>C"

test "a late friendly has to be more than three days after all the other matches" {
  semi_final = "1 A 1-0 B, 5 A 1-0 C,"
  expect outline_of(semi_final + "8 B 1-0 Q")
    == "Semi-finals: A>B C?Q; Final: A>C; Third place: B>Q"
  expect outline_of(semi_final + "9 B 1-0 Q") == "Semi-finals: A>B bye C; Final: A>C; left: BvQ"
}

test "rows that can't be in any structure don't keep a friendly from being late" {
  row = each("48 Q 1-0 R friendly", "52 Q 1-0 R friendly", "49 Q 1-0 Q", "50 Q 1-0 B")
  expect outline_of(cup + "50 B 0-1 Q," + row).starts_with("{cup_outline}; left: ")
}

test "a side that only lost by a note can play a late friendly" {
  expect outline_of("5 A 2-0 C, 6 B 2-2 A A, 10 B 2-2 Q")
    == "Semi-finals: A>C bye B; Final: A!B; left: BvQ"
}

test "a noted stage can make a late friendly a tie" {
  expect outline_of(cup + "50 B 0-1 Q third_place") == "{cup_outline}; Third place: Q>B"
  expect outline_of("1 A 1-0 B, 5 A 1-0 C, 9 B 1-0 Q knockout")
    == "Semi-finals: A>B C?Q; Final: A>C; Third place: B>Q"
}

test "a late friendly isn't made a tie by a noted winner, or by a stage that leaves more over" {
  two_legs = "1 A 1-1 B, 2 C 2-0 D, 4 B 0-0 A, 5 D 0-1 C, 10 A 2-0 C, 13 C 0-1 A,"
  expect outline_of(two_legs + "50 B 1-0 Q final")
    == "{cup_outline}; left: BvQ; unfollowed: 8 final"
  expect outline_of(cup + "50 B 1-1 Q Q") == "{cup_outline}; left: BvQ; unfollowed: 5 Q"
}
