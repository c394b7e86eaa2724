import ./helpers { outline_of, two_groups }

// A, P and X win their groups, and C, R and Z come last.
const three_groups = two_groups + "1 P 1-0 Q, 3 P 1-0 R, 5 Q 1-0 R,"
const knockout = "9 A 1-0 Y, 9 X 1-0 P, 12 A 1-0 X,"

test "a relegation group doesn't take the place of the title's bracket" {
  day = each(7..=13)
  relegation = "{day} C 1-0 Z, {day + 1} C 1-0 R, {day + 2} Z 1-0 R"
  expect outline_of(three_groups + knockout + relegation)
    == "Group stage: ABC PQR XYZ; Semi-finals: A>Y X>P; Final: A>X; Placement groups: CZR"
}

test "two semi-finals and two finals aren't another group beside a placement group" {
  fours = two_groups + "7 A 1-0 D, 7 X 1-0 W, 8 B 1-0 D, 8 Y 1-0 W, 9 C 1-0 D, 9 Z 1-0 W,"
  lower = "11 C 1-0 W, 11 Z 1-0 D, 13 C 1-0 Z, 13 D 1-0 W, 15 C 1-0 D, 15 Z 1-0 W,"
  expect outline_of(fours + lower + "11 A 1-0 Y, 11 X 1-0 B, 14 B 1-0 Y, 15 A 1-0 X")
    == "Group stage: ABCD XYZW; Semi-finals: A>Y X>B; Final: A>X; Third place: B>Y; "
      + "Placement groups: CZDW"
}

const runners_up = "7 B 1-0 Y, 8 B 1-0 Q, 9 Y 1-0 Q,"

test "a group whose winner joins the bracket is a group stage" {
  expect outline_of(three_groups + runners_up + "11 A 1-0 B, 11 X 1-0 P, 13 A 1-0 X")
    .starts_with("Group stage 1: ABC PQR XYZ; Group stage 2: BYQ;")
}

test "the runners-up's group is a group stage beside the winners' group, though that has a gap" {
  expect outline_of(three_groups + runners_up + "7 A 1-0 X, 8 A 1-0 P")
    == "Group stage 1: ABC PQR XYZ; Group stage 2: APX? BYQ"
}

test "whoever joins a round's losers in a group lost that round's missing tie" {
  cup = "1 A 1-0 B, 1 C 1-0 D, 1 E 1-0 F, 5 A 1-0 C, 5 E 1-0 G, 9 A 1-0 E,"
  lower = "4 B 1-0 D, 4 F 1-0 H, 6 B 1-0 F, 6 D 1-0 H, 8 B 1-0 H, 8 D 1-0 F"
  expect outline_of(cup + lower)
    == "Quarter-finals: A>B C>D E>F G?H; Semi-finals: A>C E>G; Final: A>E; Placement groups: BDFH"
}
