import ./helpers { cup_of_eight, outline_of, outline_of_eight, two_groups }

test "a friendly against an outsider is left over, whenever it's played and however it ends" {
  friendly = "{each(6, 15, 30)} {each("A", "E", "C", "B")} {each("1-0", "0-0", "0-1")} Q"
  found = outline_of(cup_of_eight + friendly)
  expect found.starts_with("{outline_of_eight}; left: ") and found.ends_with("vQ")
}

test "a friendly against an outsider is left over after the groups too" {
  friendly = "{each(8, 11, 20)} {each("A", "X", "C")} {each("1-0", "0-0", "0-1")} Q"
  found = outline_of(two_groups + "9 A 1-0 Y, 9 X 1-0 B, 13 A 1-0 X," + friendly)
  expect found.starts_with("Group stage: ABC XYZ; Semi-finals: A>Y X>B; Final: A>X; left: ")
  expect outline_of(two_groups + "9 A 1-0 Q") == "Group stage: ABC XYZ; left: AvQ"
}

test "someone who loses a friendly and plays on was never out" {
  expect outline_of(cup_of_eight + "-5 A 0-1 H") == "{outline_of_eight}; left: AvH"
}

test "a friendly between two legs doesn't part them" {
  expect outline_of("1 A 1-0 B, 1 C 1-0 D, 4 A 1-0 Q, 8 B 0-0 A, 8 D 0-0 C, 20 A 1-0 C")
    == "Semi-finals: A>B C>D; Final: A>C; left: AvQ"
}

test "a ladder of challengers isn't a string of friendlies" {
  expect outline_of("1 A 1-0 B, 2 A 1-0 C, 3 A 0-1 D")
    == "Quarter-finals: A>B bye C; Semi-finals: A>C bye D; Final: D>A"
}

test "a season of friendlies isn't a bracket" {
  text = "1 A 1-0 B, 2 A 1-0 C, 3 B 1-0 D, 4 C 1-0 E, 5 B 1-0 F, 6 C 1-0 G, 7 B 1-0 H"
  expect outline_of(text) == "left: AvB AvC BvD CvE BvF CvG BvH"
}

test "a friendly gives way to a tie on the same day" {
  expect outline_of(cup_of_eight + "10 A 1-0 Ab") == "{outline_of_eight}; left: AvAb"
}
