import ./helpers { outline_of }

// A, B and C finish in that order.
const group = "1 A 2-0 B, 3 B 2-1 C, 5 C 0-1 A,"
const knockout = "Group stage: ABC; Semi-finals: B>C bye A; Final: "

test "a qualifier, a duplicate, a note or a late friendly doesn't hide the knockout" {
  played = group + "10 B 1-0 C, 14 A 1-1 B"
  expect outline_of("-5 C 1-0 Q," + played) == "Qualifying round: C>Q; {knockout}A=B"
  expect outline_of(played + ", 14 B 1-1 A") == "{knockout}A=B; left: BvA"
  expect outline_of(played + " B") == "{knockout}B!A"
  expect outline_of(played + ", 30 C 1-0 Q") == "{knockout}A=B; left: CvQ"
}

test "two matches stay in the table if they share a day, or if more follow" {
  expect outline_of(group + "10 B 1-0 C, 10 B 1-0 A") == "Group stage: BAC?"
  expect outline_of(group + "10 B 1-0 C, 14 A 0-1 B, 15 P 1-0 Q") == "Group stage: BAC?; left: PvQ"
}

test "so they do if the group before them isn't complete" {
  expect outline_of("1 A 2-0 B, 3 A 2-1 C, 5 C 0-1 A, 10 B 1-0 C, 14 A 0-1 B")
    == "Group stage: ABC?"
}
