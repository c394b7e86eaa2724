import ./helpers { outline_of, tournament_in, two_groups }

const cup = "1 A 1-0 B, 1 C 1-1 D, 4 B 1-0 D, 5 A 1-0 C"
const cup_outline = "Semi-finals: A>B C~D; Final: A>C; Third place: B>D"

test "notes that are true aren't listed" {
  expect outline_of("1 A 1-0 B A knockout, 1 C 1-1 D, 4 B 1-0 D third_place, 5 A 1-0 C A final")
    == cup_outline
}

test "untrue notes are listed by line, with a row's winner first" {
  found = tournament_in("5 A 1-0 C C third_place, 1 A 1-0 B B, 1 C 1-1 D, 4 B 1-0 D")
  expect found.unfollowed == [
    Unfollowed { line: 2, column: :known_winner, value: "C" },
    Unfollowed { line: 2, column: :known_stage, value: "third place" },
    Unfollowed { line: 3, column: :known_winner, value: "B" },
  ]
}

test "outside a tie, a noted winner is only true if the row's score says the same" {
  expect outline_of("1 A 1-0 B A, 2 B 1-1 C B, 3 A 1-0 C C, 9 P 0-1 Q Q, 9 R 0-1 S R")
    == "Group stage: ABC; left: PvQ RvS; unfollowed: 3 B, 4 C, 6 R"
}

test "a noted winner is of the whole tie, and not of the row" {
  expect outline_of("1 A 1-0 B A, 8 B 3-1 A") == "Final: B>A; unfollowed: 2 A"
  expect outline_of("1 A 1-0 B B, 8 B 3-1 A") == "Final: B>A"
}

test "a duplicate's notes are judged by the row that it repeats" {
  expect outline_of(cup + ", 5 C 0-1 A A final") == "{cup_outline}; left: CvA"
  expect outline_of(two_groups + "1 B 0-1 A knockout")
    == "Group stage: ABC XYZ; left: BvA; unfollowed: 8 knockout"
}
