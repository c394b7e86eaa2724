import ./helpers { outline_of, two_groups }

test "a match between two groups' runners-up shows that the final is missing" {
  expect outline_of(two_groups + "9 B 1-0 Y")
    == "Group stage: ABC XYZ; Final: A?X; Third place: B>Y"
}

// A, B, C and D finish in that order.
const group = "1 A 1-0 B, 1 C 1-0 D, 3 A 1-0 C, 3 B 2-0 D, 5 A 3-0 D, 5 B 2-1 C,"

test "a noted third place shows that the final is missing, after a single group too" {
  expect outline_of(group + "9 C 0-1 D third_place")
    == "Group stage: ABCD; Final: A?B; Third place: D>C"
  expect outline_of(two_groups + "9 B 1-0 Z third_place")
    == "Group stage: ABC XYZ; Final: A?X; Third place: B>Z"
  expect outline_of("9 C 0-1 D third_place") == "Final: _?_; Third place: D>C"
}

test "a noted knockout match between a single group's third and fourth shows a missing final" {
  expect outline_of(group + "9 C 0-1 D knockout")
    == "Group stage: ABCD; Final: A?B; Third place: D>C"
}

test "a missing final names whoever those who play for third place met in the semi-finals" {
  expect outline_of("1 A 1-1 B, 1 C 1-1 D, 5 B 1-0 D third_place")
    == "Semi-finals: A=B C=D; Final: A?C; Third place: B>D"
}

test "a noted third place may show that a semi-final is missing as well as the final" {
  expect outline_of("1 A 1-0 B, 5 B 1-0 D third_place")
    == "Semi-finals: A>B D?_; Final: A?_; Third place: B>D"
  expect outline_of("1 A 1-0 E, 1 B 1-0 F, 1 C 1-0 G, 1 D 1-0 H, 5 A 1-0 B, 9 B 1-0 D third_place")
    == "Quarter-finals: A>E B>F D>H C>G; Semi-finals: A>B D?C; Final: A?_; Third place: B>D"
}

test "a noted third place shows that the other tie is the final" {
  expect outline_of("1 A 1-1 B, 1 C 0-0 D, 5 A 2-0 C, 6 B 1-0 D third_place")
    == "Semi-finals: A~B C~D; Final: A>C; Third place: B>D"
  expect outline_of(two_groups + "9 A 1-0 Y, 9 B 1-0 X third_place")
    == "Group stage: ABC XYZ; Final: A>Y; Third place: B>X"
}

test "a noted third place settles the order of those who were level" {
  level = "1 A 1-1 B, 1 C 1-1 D, 3 A 1-1 C, 3 B 1-1 D, 5 A 1-1 D, 5 B 1-1 C,"
  expect outline_of(level + "8 C 1-0 D, 9 A 1-0 B third_place")
    == "Group stage: CDAB; Final: C>D; Third place: A>B"
}

test "the winners of the semi-finals don't play for third place, even with a note" {
  expect outline_of("1 A 1-0 B, 1 C 1-0 D, 5 A 1-0 C third_place")
    == "Semi-finals: A>B C>D; Final: A>C; unfollowed: 4 third place"
}

test "a noted third place isn't followed if the true one would be left over" {
  expect outline_of(two_groups + "8 C 1-0 Z third_place, 9 B 1-0 Y, 10 A 1-0 X")
    == "Group stage: ABC XYZ; Final: A>X; Third place: B>Y; 5th place: C>Z; unfollowed: 8 third place"
}

test "a played semi-final doesn't also lead to the missing one" {
  expect outline_of("1 C 1-2 D, 5 B 0-2 A, 9 B 1-2 D third_place")
    == "Quarter-finals: D>C bye B bye A; Semi-finals: A>B D?_; Final: A?_; Third place: D>B"
}

test "a match for a lower place doesn't push the semi-finals back a round" {
  groups = "0 C 1-2 B, 0 X 3-0 Y, 3 A 2-3 C, 3 Z 2-3 X, 6 A 2-1 B, 6 Z 0-3 Y,"
  expect outline_of(groups + "9 C 3-0 Z, 15 B 1-3 Y, 15 X 1-3 A, 27 B 2-3 X third_place")
    == "Group stage: ABC XYZ; Semi-finals: Y>B A>X; Final: Y?A; Third place: X>B; 5th place: C>Z"
}
