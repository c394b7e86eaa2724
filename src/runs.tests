import ./group_search
import ./helpers { outline_of, results }
import ./schedule { Schedule }

// For each phase, names the winner of each contested tie, and gives the other ties' roles.
fn roles_of(text: Str) -> Text {
  schedule = Schedule(results(text).sorted_by(m => m.date))
  phases.divide(schedule, group_search.find_stages(schedule), [], 3)
    .map(
      phase => roles_in(phase)
        .map(role => match role {
          :contested(some(winner)) => schedule.names[winner]
          :contested(none) => "?"
          :consolation => "consolation"
          :stray => "stray"
        })
        .join(" ")
    )
    .join(" | ")
}

test "losers play on only for consolation" {
  expect roles_of("1 A 1-0 B, 1 C 0-1 D, 4 B 1-0 C, 5 A 0-1 D") == "A D consolation D"
}

test "a level tie is won by whoever goes on" {
  expect roles_of("1 A 1-1 B, 2 C 0-1 D, 5 B 2-2 D") == "B D ?"
  expect roles_of("1 A 1-1 B, 2 C 0-1 D, 5 B 1-0 D, 5 A 1-0 C") == "B D B consolation"
  expect roles_of("1 A 1-1 B, 2 C 1-1 D, 4 A 1-0 C, 5 B 1-0 D") == "B D consolation B"
}

test "a match for third place doesn't make a level semi-final's winner" {
  expect roles_of("1 A 1-1 B, 2 C 0-1 D, 4 A 1-0 C") == "? D consolation"
}

test "a second tie on the same day can't follow from the first" {
  expect roles_of("1 A 1-0 B, 1 A 1-0 C") == "A stray"
}

test "group stages divide the ties into phases" {
  text = "1 A 0-0 Q, 3 A 1-0 B, 4 A 1-0 Z, 5 A 1-0 C, 7 B 1-0 C, 3 C 1-0 D, 5 B 1-0 D, 7 A 1-0 D"
  expect roles_of(text + ", 9 A 0-1 B") == "A | B"
}

test "two shoot-outs in one round are read right, though their losers meet for fifth place" {
  text = """
    1 Chile 2-0 Peru, 1 Cuba 1-1 Fiji, 1 Ghana 2-0 Mali, 1 Iran 0-0 Laos
    3 Fiji 1-0 Peru, 3 Laos 1-0 Mali, 4 Chile 1-0 Cuba, 4 Ghana 0-1 Iran
    6 Mali 1-0 Peru, 6 Fiji 2-1 Laos, 7 Cuba 1-0 Ghana, 8 Chile 2-0 Iran
    """
  expect outline_of(text)
    == "Quarter-finals: Chile>Peru Cuba~Fiji Ghana>Mali Iran~Laos; "
      + "Semi-finals: Chile>Cuba Iran>Ghana; Final: Chile>Iran; Places 5-8: Fiji>Peru Laos>Mali; "
      + "Third place: Cuba>Ghana; 5th place: Fiji>Laos; 7th place: Mali>Peru"
}

test "if both semi-finals are level, a friendly or a lost tie doesn't make the earlier tie the final" {
  semi_finals = "1 A 1-1 B, 1 C 1-1 D, 6 A 1-0 C, 7 B 1-0 D,"
  expect outline_of(semi_finals + "4 A 1-0 Q").contains("Final: B>D;")
  earlier = "-5 A 1-0 E, -5 B 1-0 F, -5 C 1-0 G, -5 D 1-0 H,"
  expect outline_of(earlier + semi_finals + "4 B 1-0 G").contains("Final: B>D;")
  expect outline_of("-5 A 1-0 E, -5 C 1-0 G, 1 A 1-1 B, 6 A 1-0 C, 7 B 1-0 D")
    .contains("Final: B>D;")
}

test "three shoot-outs don't make a later match for fifth place the final" {
  text = """
    1 A 0-0 B, 1 C 0-0 D, 1 E 0-0 F, 1 G 1-0 H, 4 A 1-0 C, 4 E 1-0 G, 4 B 1-0 D, 4 F 1-0 H
    7 A 1-0 E, 8 B 1-0 F
    """
  expect outline_of(text).ends_with("Final: A>E; Places 5-8: B>D F>H; 5th place: B>F")
}

test "if either semi-final could have lost a play-off, the later tie is the final" {
  semi_finals = "1 A 2-0 B, 1 C 2-0 D, 8 B 1-0 A, 8 D 1-0 C,"
  expect outline_of(semi_finals + "21 A 1-0 D, 22 B 1-0 C")
    == "Semi-finals: B~A? C>D; Final: B>C; Third place: A>D"
  expect outline_of(semi_finals + "22 A 1-0 D, 21 B 1-0 C")
    == "Semi-finals: A>B D~C?; Final: A>D; Third place: B>C"
}

test "no play-off is lost if the scores explain the later ties, whichever comes last" {
  other = each("1 C 2-0 D, 8 D 1-0 C,", "1 C 1-0 D, 8 D 1-0 C,")
  found = outline_of("1 A 2-0 B, 8 B 1-0 A, 21 A 1-0 C, {each(20, 22)} B 1-0 D," + other)
  expect found.ends_with("Final: A>C; Third place: B>D") and not found.contains("?")
}

test "no play-off is lost just because both finalists go on to play friendlies" {
  cup = "1 A 1-0 B, 1 C 1-0 D, 10 A 2-0 C, 14 C 1-0 A,"
  expect outline_of(cup + "20 A 1-0 B, 21 C 1-0 Q")
    == "Semi-finals: A>B C>D; Final: A>C; left: AvB CvQ"
}
