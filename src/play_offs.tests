import ./helpers { outline_of }

// B and C finish level, behind A.
const groups = "1 A 1-0 B, 2 X 1-0 Y, 3 A 1-0 C, 4 X 1-0 Z, 5 B 0-0 C, 6 Y 1-0 Z,"
const knockout = "10 A 1-0 Y, 10 X 1-0 C, 14 A 1-0 X,"

test "a play-off settles a group, and gives nobody a bye" {
  expect outline_of(groups + "7 B 0-1 C," + knockout)
    == "Group stage: ACB XYZ; Group play-off: C>B; Semi-finals: A>Y X>C; Final: A>X"
  expect outline_of(groups + "7 B 0-0 C," + knockout).contains("Group play-off: C~B;")
}

test "a tie that's played alongside others is part of their round" {
  expect outline_of(groups + "9 B 0-1 C, 9 X 1-0 A, 12 X 1-0 C")
    == "Group stage: ABC XYZ; Semi-finals: X>A C>B; Final: X>C"
}

test "a place in a missing tie doesn't show who won a level play-off, but a later match does" {
  text = groups + "7 B 0-0 C, 8 C 1-0 Q, 9 A 1-0 P, 10 A 1-0 Y, 14 A 1-0 X,"
  expect outline_of(text)
    .ends_with("Group play-off: B=C; Semi-finals: A>Y X?C; Final: A>X; left: CvQ AvP")
  expect outline_of(text + "14 C 1-0 Y").contains("Group play-off: C~B; Semi-finals: A>Y X?C;")
}
