import ./helpers { group_of_four, outline_of, outline_of_eight, tournament_in, two_groups }

const cup = "1 A 1-0 B, 1 C 1-0 D, 1 E 1-0 F, 1 G 1-0 H, 5 A 1-0 C, 5 E 1-0 G, 9 A 1-0 E,"

test "the losers of the semi-finals play for third place" {
  text = cup + "{each(8..=10)} C 0-1 G"
  expect outline_of(text) == "{outline_of_eight}; Third place: G>C"
  expect tournament_in(text).links.filter(link => link.finish == :loser).map(link => link.entrant)
    == ["C", "G"]
}

test "the losers of earlier rounds play for lower places" {
  expect outline_of(cup + "4 B 1-0 D, 4 F 1-1 H, 7 D 1-0 F, 8 B 1-0 H")
    == "{outline_of_eight}; Places 5-8: B>D H~F; 5th place: B>H; 7th place: D>F"
}

test "equal finishers in the groups play for places" {
  expect outline_of(two_groups + "8 C 1-0 Z, 9 B 1-0 Y, 9 A 1-0 X")
    == "Group stage: ABC XYZ; Final: A>X; Third place: B>Y; 5th place: C>Z"
}

test "third plays fourth after a single group" {
  expect outline_of(group_of_four + "8 A 1-0 B, 9 C 0-1 D")
    == "Group stage: ABCD; Final: A>B; Third place: D>C"
  expect outline_of(group_of_four + "9 C 0-1 D") == "Group stage: ABCD; left: CvD"
}

test "a match between losers that's for no place is left over" {
  expect outline_of(cup + "8 B 1-0 G") == "{outline_of_eight}; left: BvG"
  expect outline_of(cup + "30 B 1-0 F") == "{outline_of_eight}; left: BvF"
  expect outline_of(cup + "30 E 1-0 C") == "{outline_of_eight}; left: EvC"
}

test "runners-up who missed the semi-finals aren't another half of the draw" {
  third_group = "1 P 1-0 Q, 3 P 1-0 R, 5 Q 1-0 R,"
  expect outline_of(two_groups + third_group + "9 A 1-0 Y, 9 X 1-0 P, 11 B 1-0 Q, 12 A 1-0 X")
    .ends_with("Semi-finals: A>Y X>P; Final: A>X; 5th place: B>Q")
}

test "two shoot-outs in a round for the lower places go to the sides that then meet each other" {
  first_round = "-5 A 1-0 I, -5 B 1-0 J, -5 C 1-0 K, -5 D 1-0 L, -5 E 1-0 M, -5 F 1-0 N,"
    + "-5 G 1-0 O, -5 H 1-0 P,"
  lower = "1 I 0-0 J, 1 K 0-0 L, 1 M 1-0 N, 1 O 1-0 P, 4 I 1-0 L, 4 J 1-0 K, 4 M 1-0 O, 4 N 1-0 P,"
    + "7 I 1-0 M, 7 J 1-0 N"
  expect outline_of(first_round + cup + lower).ends_with(
    "Places 9-16: I~J L~K M>N O>P; Places 9-12: I>L M>O; Places 13-16: J>K N>P; "
      + "9th place: I>M; 13th place: J>N"
  )
}

test "if a whole round is level, only a side that plays on alone is known to have won" {
  text = cup + "4 B 0-0 D, 4 F 1-1 H, 8 B 1-0 H,"
  expect outline_of(text) == "{outline_of_eight}; Places 5-8: B~D H~F; 5th place: B>H"
  expect outline_of(text + "7 D 1-0 F") == "{outline_of_eight}; Places 5-8: B=D F=H D>F B>H"
}

test "a replayed final doesn't make a placement match lack a second leg" {
  expect outline_of(two_groups + "8 B 1-1 Z, 8 Y 1-0 C, 10 Z 0-1 B, 12 A 1-1 X, 14 X 1-0 A")
    == "Group stage: ABC XYZ; Final: X>A; Places 3-6: B>Z Y>C"
}

test "a missing tie's unknown loser isn't counted again among those who went out in the groups" {
  expect outline_of(two_groups + "9 A 1-0 Y, 11 C 1-0 Z, 12 A 1-0 X")
    == "Group stage: ABC XYZ; Semi-finals: A>Y X?_; Final: A>X; 5th place: C>Z"
}
