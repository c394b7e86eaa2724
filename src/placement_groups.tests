import ./helpers { outline_of, two_groups }

// A, P and X win their groups, and C, R and Z come last.
const three_groups = two_groups + "1 P 1-0 Q, 3 P 1-0 R, 5 Q 1-0 R,"
const knockout = "9 A 1-0 Y, 9 X 1-0 P, 12 A 1-0 X,"

test "a relegation group doesn't take the place of the title's bracket" {
  day = each(7..=13)
  relegation = "{day} C 1-0 Z, {day + 1} C 1-0 R, {day + 2} Z 1-0 R"
  expect outline_of(three_groups + knockout + relegation)
    == "Group stage: ABC PQR XYZ; Semi-finals: A>Y X>P; Final: A>X; Placement groups: CZR"
}
