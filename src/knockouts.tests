import ./helpers { outline_of, tournament_in, two_groups }
import ./report { TieResult }

test "rounds are named back from the final" {
  text = "1 A 1-0 B, 1 C 1-0 D, 2 E 1-0 F, 2 G 1-1 H, 5 A 1-0 E, 5 C 0-1 H, 9 H 2-2 A"
  expect outline_of(text) == "Quarter-finals: C>D H~G A>B E>F; Semi-finals: H>C A>E; Final: H=A"
  expect "{tournament_in(text).places.map(place => place.next else 0)}" == "[4, 4, 5, 5, 6, 6, 0]"
}

test "late starters have byes" {
  expect outline_of("1 D 1-0 E, 5 B 1-0 C, 6 A 1-0 D, 9 A 1-0 B")
    == "Quarter-finals: D>E bye A bye B bye C; Semi-finals: A>D B>C; Final: A>B"
}

test "the dates show a bye in a later round" {
  expect outline_of("1 A 1-0 B, 1 C 1-0 D, 2 E 1-0 F, 6 A 1-0 C, 9 A 1-0 E")
    == "Quarter-finals: A>B C>D E>F; Semi-finals: A>C bye E; Final: A>E"
}

test "groups lead to a knockout, and qualifiers to groups" {
  expect outline_of(
    two_groups + "-9 P 1-0 Q, -5 C 1-0 P, -5 R 0-1 Z, 9 A 1-0 Y, 9 X 1-0 B, 12 A 0-1 X"
  )
    == "Qualifying round 1: P>Q bye C bye R bye Z; Qualifying round 2: C>P Z>R; Group stage: ABC XYZ; Semi-finals: A>Y X>B; Final: X>A"
}

test "two legs are added up" {
  :tie(tie) = tournament_in("1 A 1-0 B, 8 B 3-1 A").places[0].shape else panic("it's a tie")
  expect tie == TieResult {
    entrants: ["A", "B"],
    format: :two_legs,
    totals: [2, 3],
    winner: "B",
    decided_by: :scores,
  }
}

test "matches that lead nowhere are left over" {
  expect outline_of("1 A 1-0 B") == "left: AvB"
  expect outline_of("1 A 1-0 B, 1 C 1-0 D, 2 P 1-0 Q, 5 A 1-0 C")
    == "Semi-finals: A>B C>D; Final: A>C; left: PvQ"
  expect outline_of(two_groups + "-3 P 1-0 Q, 9 R 1-0 S") == "Group stage: ABC XYZ; left: PvQ RvS"
}

const second_semi_final = "1 C 1-0 D, 8 D 0-1 C,"

test "a lone match in a two-legged round has a gap, and doesn't decide the tie" {
  expect outline_of(second_semi_final + "1 A {each("1-0", "0-0", "0-3")} B, 20 A 1-0 C")
    == "Semi-finals: A~B? C>D; Final: A>C"
}

test "a side that goes on against the aggregate won a missing play-off" {
  expect outline_of(second_semi_final + "1 A 1-0 B, 8 B 5-0 A, 20 A 1-0 C")
    == "Semi-finals: A~B? C>D; Final: A>C"
}

test "a score that later play contradicts is left over" {
  expect outline_of(two_groups + "9 A 1-0 Y, 9 X 0-1 B, 12 A 1-0 X")
    == "Group stage: ABC XYZ; Semi-finals: A>Y X?_; Final: A>X; left: XvB"
  expect outline_of(two_groups + "-5 A 0-1 {each("Q", "X")}")
    .starts_with("Group stage: ABC XYZ; left: Av")
}

test "a runner-up's friendly doesn't undo the final" {
  expect outline_of(second_semi_final + "1 A 1-0 B, 8 B 0-1 A, 20 A 1-0 C, 40 C 1-0 Q")
    == "Semi-finals: A>B C>D; Final: A>C; left: CvQ"
}
