import ./helpers { outline_of, tournament_in, two_groups }
import ./report { MissingTie }

const quarter_finals = "1 A 1-0 B, 1 C 1-0 D, 2 E 1-0 F, 2 G 1-0 H,"
const first_round = "Quarter-finals: A>B C>D E>F G>H"

test "a winner who vanishes lost a missing tie" {
  expect outline_of(quarter_finals + "5 E 1-0 G, 8 C 1-0 G, 9 A 1-0 E")
    == "{first_round}; Semi-finals: A?C E>G; Final: A>E; Third place: C>G"
}

test "a link passes over a missing tie, and doesn't touch it" {
  found = tournament_in(quarter_finals + "5 E 1-0 G, 9 A 1-0 E")
  expect found.places[4].matches.is_empty() and found.places[0].next == 4
  expect found.links.all(link => link.from != 4 and link.to != 4)
  expect found.links.any(link => link.entrant == "A" and link.from == 0 and link.to == 6)
}

test "the final is missing if two semi-finals lead to no match" {
  expect outline_of(quarter_finals + "5 E 1-0 G, 4 A 1-0 C")
    == "Quarter-finals: E>F G>H A>B C>D; Semi-finals: E>G A>C; Final: E?A"
  expect outline_of(two_groups + "9 A 1-0 Y, 10 X 1-0 B")
    == "Group stage: ABC XYZ; Semi-finals: X>B A>Y; Final: X?A"
  expect outline_of("1 A 1-0 B, 2 C 1-0 D, 5 B 1-0 D")
    == "Semi-finals: C>D A>B; Final: C?A; Third place: B>D"
  expect outline_of("1 A 1-0 B, 2 C 1-0 D") == "left: AvB CvD"
}

test "nobody is said to have reached a missing tie without the results to show it" {
  expect outline_of(quarter_finals + "5 E 1-1 G, 4 A 1-0 C")
    == "Quarter-finals: E>F G>H A>B C>D; Semi-finals: E=G A>C; Final: _?A"
}

test "a final and a match for third place aren't semi-finals, though a tie-break is unknown" {
  text = "1 A 5-0 B, 3 B 1-0 C, 5 C 1-0 A, 1 X 1-0 Y, 3 X 1-0 Z, 5 Y 1-0 Z, 9 A 1-0 Y, 9 C 1-0 X"
  expect outline_of(text) == "Group stage: CAB XYZ; Final: C>X; Third place: A>Y"
}

test "when a round has several missing ties, their pairings are marked as guesses" {
  before = "-5 A 1-0 I, -5 B 1-0 J, -5 C 1-0 K, -5 D 1-0 L, -4 E 1-0 M, -4 F 1-0 N, -4 G 1-0 O, -4 H 1-0 P,"
  found = tournament_in(before + quarter_finals + "9 A 1-0 E")
  expect found.stages[2].places.map(id => found.places[id].shape) == [
    :missing(MissingTie { entrants: ["A", "C"], is_pairing_guessed: true }),
    :missing(MissingTie { entrants: ["E", "G"], is_pairing_guessed: true }),
  ]
}

test "a friendly doesn't fill a bye" {
  expect outline_of("1 D 1-0 E, 1 P 1-0 Q, 5 B 1-0 C, 5 A 1-0 D, 9 A 1-0 B").ends_with("left: PvQ")
  expect outline_of(quarter_finals + "-40 P 1-0 Q, 5 E 1-0 G, 9 A 1-0 E").ends_with("left: PvQ")
}

test "a final is missing though byes make one half of the draw shorter" {
  expect outline_of("-5 A 1-0 I," + quarter_finals + "5 E 1-0 G, 5 A 1-0 C")
    .ends_with("Semi-finals: A>C E>G; Final: A?E")
}

test "a match for third place shows who won a level tie before a missing one" {
  text = quarter_finals.replace("C 1-0 D", "C 1-1 D") + "5 E 1-0 G, 8 D 1-0 G, 9 A 1-0 E"
  expect outline_of(text).ends_with("Semi-finals: A?D E>G; Final: A>E; Third place: D>G")
}

test "a tie isn't missing while a match that fits it is left over" {
  expect outline_of("-1 A 0-2 Q," + quarter_finals + "5 E 1-1 G, 5 C 0-1 A, 9 A 2-2 E")
    .ends_with("Semi-finals: A>C E~G; Final: A=E; left: AvQ")
  expect outline_of("1 B 0-1 X, 1 C 1-0 D, 1 X 2-1 C, 5 B 1-0 D, 6 X 2-0 C")
    == "Semi-finals: C>D X>B; Final: X>C; Third place: B>D; left: XvC"
}

test "a draw fits a tie, though its replay contradicts who played on" {
  expect outline_of(quarter_finals + "5 A 1-0 C, 5 E 2-2 G, 7 E 0-1 G, 9 A 1-0 E")
    == "{first_round}; Semi-finals: A>C E~G; Final: A>E; left: EvG"
}

test "a finalist's friendly that's left over doesn't show that it won the final" {
  expect outline_of("2 A 2-0 B, 2 C 2-2 D, 3 E 2-0 F, 3 A 1-2 Q, 6 D 1-0 A")
    == "Semi-finals: A>B D~C; Final: D>A; left: AvQ EvF"
}

test "friendlies from before the groups don't keep an entrant out of a missing tie" {
  text = two_groups + "-1 P 1-0 Q, 9 A 1-0 Y, 9 X 1-0 P, 10 Q 1-0 P, 12 A 1-0 X"
  expect outline_of(text).ends_with("Semi-finals: A>Y X>P; Final: A>X; left: PvQ QvP")
}
