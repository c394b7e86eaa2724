import ./helpers { cup_of_eight, outline_of, outline_of_eight, tournament_in, two_groups }

// Noted winners

test "a noted winner settles a level tie, wherever it is" {
  expect outline_of("1 A 1-0 B, 1 C 1-1 D C, 4 B 0-0 D D, 5 A 2-2 C C")
    == "Semi-finals: A>B C!D; Final: C!A; Third place: D!B"
  expect outline_of(two_groups + "-5 C 1-1 P C, 9 A 1-1 X X")
    == "Qualifying round: C!P; Group stage: ABC XYZ; Final: X!A"
}

test "a noted winner on either leg is enough, and so is one on a duplicate" {
  expect outline_of(each("1 A 2-1 B B, 8 B 1-0 A", "1 A 2-1 B, 8 B 1-0 A B")) == "Final: B!A"
  expect outline_of("1 A 2-1 B, 8 B 1-0 A, 8 A 0-1 B A") == "Final: A!B; left: BvA"
}

test "a noted winner can show which later tie is the final" {
  expect outline_of("1 A 1-1 B A, 1 C 0-0 D, 5 A 2-0 C, 6 B 1-0 D")
    == "Semi-finals: A!B C~D; Final: A>C; Third place: B>D"
}

test "a noted winner names who was in a missing final" {
  expect outline_of("1 A 1-1 B A, 1 C 1-0 D, 5 B 1-0 D")
    == "Semi-finals: C>D A!B; Final: C?A; Third place: B>D"
}

const two_legs = "1 C 1-0 D, 8 D 0-1 C,"

test "a noted winner settles a tie with a gap, which stays" {
  score = each("1-0", "0-0", "0-3")
  expect outline_of(two_legs + "1 A {score} B A, 20 A 1-0 C") == "Semi-finals: A!B? C>D; Final: A>C"
  expect outline_of(two_legs + "1 A {score} B A, 20 A 1-0 C, 21 B 1-0 D")
    == "Semi-finals: A!B? C>D; Final: A>C; Third place: B>D"
  expect outline_of(two_legs + "1 A {score} B A, 21 B 1-0 D")
    == "Semi-finals: C>D A!B?; Final: C?A; Third place: B>D"
  expect outline_of(two_legs + "1 A 1-0 B A, 8 B 5-0 A, 20 A 1-0 C")
    == "Semi-finals: A!B? C>D; Final: A>C"
}

test "a noted winner isn't followed against full scores, even if the rest would fit" {
  expect outline_of("1 A 1-0 B B, 1 C 1-0 D D, 5 A 1-0 C, 8 C 0-1 A, 9 B 1-0 D")
    == "Semi-finals: A>B C>D; Final: A>C; Third place: B>D; unfollowed: 2 B, 3 D"
}

test "a noted winner that would leave more matches over is dropped, and other notes still count" {
  expect outline_of("1 A 1-1 B B, 1 C 1-0 D, 5 A 1-1 C C")
    == "Semi-finals: A~B C>D; Final: C!A; unfollowed: 2 B"
}

test "a level match that stays left over has no winner, even with a note" {
  expect outline_of(two_groups + "9 A 1-0 X, 9 P 1-1 Q P")
    == "Group stage: ABC XYZ; Final: A>X; left: PvQ; unfollowed: 9 P"
}

test "links go by a noted winner, and the totals stay" {
  found = tournament_in("1 A 1-1 B A, 1 C 0-0 D C, 5 A 2-0 C, 6 B 1-0 D")
  expect found.links.map(it => "{it.entrant} {it.finish}")
    == ["A winner", "C winner", "B loser", "D loser"]
  expect found.places[0].shape is :tie(tie) and tie.totals == [1, 1]
}

// Noted knockout matches

// A, B, C and D finish in that order. The last game is on day 5, and A v B is still to be played.
const group = "1 C 1-0 D, 3 A 1-0 C, 3 B 2-0 D, 5 A 3-0 D, 5 B 2-1 C,"

test "a noted knockout match doesn't fill a group's gap" {
  expect outline_of(group + "9 A 1-3 B") == "Group stage: BACD"
  expect outline_of(group + "9 A 1-3 B knockout") == "Group stage: ABCD?; Final: B>A"
  expect outline_of(group + "9 A 1-1 B B knockout") == "Group stage: ABCD?; Final: B!A"
}

test "a noted knockout match doesn't fill the gap of a group that's known by those beside it" {
  text = "1 A 1-0 B, 2 X 1-0 Y, 3 A 1-0 C, 4 X 1-0 Z, 5 B 1-0 C, 7 Y 1-0 Z knockout, 9 A 1-0 X"
  expect outline_of(text) == "Group stage: ABC XYZ?; Final: A>X; Places 3-6: Y>Z"
}

test "a noted knockout match isn't taken for a friendly" {
  expect outline_of("1 A 1-0 B knockout") == "Final: A>B"
  expect outline_of("1 A 1-0 B knockout, 1 C 1-0 D knockout") == "Semi-finals: C>D A>B; Final: C?A"
  expect outline_of("1 A 1-0 B, 1 C 1-0 D, 5 A 1-0 C, 9 A 0-1 Q knockout")
    == "Quarter-finals: A>B C>D; Semi-finals: A>C bye Q; Final: Q>A"
  expect outline_of(two_groups + "9 A 1-0 X, 20 A 0-1 Q knockout")
    == "Group stage: ABC XYZ; Semi-finals: A>X bye Q; Final: Q>A"
}

test "a noted knockout match is kept in place of another match on its day" {
  expect outline_of("1 A 1-0 B, 1 C 1-0 D, 5 A 1-0 B2, 5 B2 1-0 D, 5 C 1-0 A knockout")
    == "Semi-finals: C>D A>B; Final: C>A; left: AvB2 B2vD"
}

test "a noted knockout match between two who are out is for the places that either could have had" {
  expect outline_of(cup_of_eight + "25 B 1-0 D knockout") == "{outline_of_eight}; Places 5-8: B>D"
  expect outline_of(cup_of_eight + "25 B 1-0 G knockout") == "{outline_of_eight}; Places 3-8: B>G"
}

test "a knockout note isn't followed where no tie can be" {
  expect outline_of(cup_of_eight + "25 P 1-0 Q knockout")
    == "{outline_of_eight}; left: PvQ; unfollowed: 9 knockout"
  expect outline_of(group.replace("3 A 1-0 C", "3 A 1-0 C knockout") + "1 A 1-0 B")
    == "Group stage: ABCD; unfollowed: 3 knockout"
}

test "a note doesn't make a group's match a tie by a gap that lets its loser go on" {
  groups = "0 A 0-2 B, 0 Z 2-3 Y, 3 C 2-3 A, 3 X 3-0 Z, 6 C 2-1 B knockout, 6 X 3-0 Y,"
  expect outline_of(groups + "9 A 2-2 X, 15 B 0-3 Y third_place")
    == "Group stage: ABC XYZ; Final: A=X; Third place: Y>B; unfollowed: 6 knockout"
}

// Noted finals. A noted third place is tested in lost_finals.tests.

test "a noted final doesn't fill a group's gap" {
  expect outline_of(group + "9 A 1-3 B final") == "Group stage: ABCD?; Final: B>A"
}

test "a noted final doesn't fill the gap of a single group of three" {
  expect outline_of("1 A 2-0 C, 4 C 0-1 B, 9 A 0-1 B final") == "Group stage: ABC?; Final: B>A"
}

test "a final's second leg doesn't fill a group's gap, if only the first has the note" {
  expect outline_of("1 A 2-0 C, 4 C 0-1 B, 9 A 0-1 B final, 12 B 0-0 A")
    == "Group stage: ABC?; Final: B>A"
}

test "a noted final shows who won the level ties before it" {
  expect outline_of("1 A 1-1 B, 1 C 0-0 D, 5 A 2-0 C final, 6 B 1-0 D")
    == "Semi-finals: A~B C~D; Final: A>C; Third place: B>D"
}

test "a noted final isn't a semi-final, however it looks" {
  expect outline_of(two_groups + "9 A 1-0 Y, 9 B 1-0 X")
    == "Group stage: ABC XYZ; Semi-finals: B>X A>Y; Final: B?A"
  expect outline_of(two_groups + "9 A 1-0 Y final, 9 B 1-0 X")
    == "Group stage: ABC XYZ; Final: A>Y; Third place: B>X"
}

test "a noted finalist's defeat in a friendly didn't put it out" {
  expect outline_of(two_groups + "9 B 1-0 Y, 11 Z 1-0 A, 13 A 0-1 X final")
    == "Group stage: ABC XYZ; Final: X>A; Third place: B>Y; left: ZvA"
}

test "a final's note isn't followed if later ties would be left over" {
  expect outline_of(cup_of_eight.replace("10 A 1-0 C", "10 A 1-0 C final"))
    == "{outline_of_eight}; unfollowed: 6 final"
  expect outline_of(cup_of_eight + "19 C 1-0 G final")
    == "{outline_of_eight}; Third place: C>G; unfollowed: 9 final"
}

test "a final's note isn't followed if it would open a gap for a side that lost on full scores" {
  expect outline_of("1 A 3-0 B, 8 B 1-0 A, 1 C 3-0 D, 8 D 1-0 C, 20 B 1-0 D final")
    == "Semi-finals: C>D A>B; Final: C?A; Third place: B>D; unfollowed: 6 final"
}

// Notes that get in each other's way

test "two noted finals are both read as blank, but two legs are one final" {
  expect outline_of("1 A 1-1 B, 1 C 0-0 D, 5 A 2-0 C final, 6 B 1-0 D final")
    == "Semi-finals: B~A D~C; Final: B>D; Third place: A>C; unfollowed: 4 final"
  expect outline_of("1 A 1-1 B, 1 C 0-0 D, 4 A 2-0 C final, 5 C 1-0 A final, 6 B 1-0 D")
    == "Semi-finals: A~B C~D; Final: A>C; Third place: B>D"
}

test "a final and a third place that are noted for one tie are both read as blank" {
  expect outline_of(group + "9 A 1-3 B final, 9 A 1-3 B third_place")
    == "Group stage: BACD; left: AvB; unfollowed: 7 final, 8 third place"
}

test "two noted winners of one tie are both read as blank" {
  expect outline_of("1 A 2-1 B A, 8 B 1-0 A B") == "Final: A=B; unfollowed: 2 A, 3 B"
  expect outline_of("1 A 1-1 B A, 1 A 1-1 B B, 1 C 1-0 D, 5 A 1-0 C")
    == "Semi-finals: A~B C>D; Final: A>C; left: AvB; unfollowed: 3 B"
}

const level_cup = "1 A 1-1 B, 1 C 0-0 D, 5 A 2-0 C, 6 B 1-0 D"
const level_outline = "Semi-finals: B~A D~C; Final: B>D; Third place: A>C"

test "noted winners who would then not meet are read as blank, and only the untrue one is listed" {
  expect outline_of(level_cup.replace("1-1 B", "1-1 B A").replace("0-0 D", "0-0 D D"))
    == "{level_outline}; unfollowed: 2 A"
  expect outline_of(level_cup.replace("1-1 B", "1-1 B B").replace("0-0 D", "0-0 D C"))
    == "{level_outline}; unfollowed: 3 C"
}

test "a noted winner and a noted final that it wouldn't be in are both read as blank" {
  expect outline_of(level_cup.replace("1-1 B", "1-1 B A") + " final")
    == "{level_outline}; unfollowed: 2 A"
  expect outline_of(level_cup.replace("1-1 B", "1-1 B B").replace("2-0 C", "2-0 C final"))
    == "{level_outline}; unfollowed: 4 final"
}

test "other notes still count beside two that cancel each other" {
  expect outline_of("1 A 1-1 B A, 1 C 0-0 D D, 5 A 2-2 C C, 6 B 1-1 D D")
    == "Semi-finals: B~A D~C; Final: D!B; Third place: C!A; unfollowed: 2 A"
}

test "a note that can't be followed by itself doesn't cancel one that can" {
  expect outline_of("1 A 1-1 B A, 1 C 0-0 D final, 5 A 2-0 C, 6 B 1-0 D")
    == "Semi-finals: A!B C~D; Final: A>C; Third place: B>D; unfollowed: 3 final"
}

test "a note that leaves a match over isn't hidden by one that places another" {
  expect outline_of("1 A 1-0 B final, 7 A 1-0 C, 8 P 1-0 Q third_place")
    == "Semi-finals: A>B bye C; Final: A>C; Third place: P>Q; unfollowed: 2 final"
}

test "a note that leaves matches over isn't hidden by one that places just as many" {
  groups = "0 B 0-1 A, 3 C 0-0 B, 3 Z 0-0 Y, 6 C 1-1 A knockout, 6 Z 0-1 X,"
  ties = "9 C 0-1 Y, 9 Z 1-1 B knockout, 15 A 1-0 Z, 15 X 1-0 Y knockout, 21 Z 0-0 Y, 27 A 1-1 X"
  found = tournament_in(groups + ties)
  expect found.leftovers.is_empty() and found.unfollowed.map(it => Int(it.line)) == [5]
}
