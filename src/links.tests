import ./helpers { outline_of, tournament_in, two_groups }

fn links_in(text: Str) -> List<Text> {
  found = tournament_in(text)
  found.links.map(link => {
    finish = link.position.map(position => "{position}") else "{link.finish}"
    "{link.entrant} {finish} {found.places[link.from].name} > {found.places[link.to].name}"
  })
}

test "each entrant is traced from place to place" {
  expect links_in(two_groups + "-5 C 1-0 P, 9 B 1-1 X, 12 A 0-1 B") == [
    "C winner Qualifying round tie > Group 1",
    "B 2 Group 1 > Semi-final 2",
    "X 1 Group 2 > Semi-final 2",
    "A 1 Group 1 > Final",
    "B winner Semi-final 2 > Final",
  ]
}

test "a link says who lost, and when the results don't say" {
  text = "1 A 1-0 B, 1 C 1-0 D, 4 B 1-0 D, 5 A 1-0 C"
  expect links_in(text).has("B loser Semi-final 1 > Third place")
  expect links_in(
    two_groups.replace("5 B 1-0 C", "5 B 0-0 C") + "7 B 0-0 C, 10 A 1-0 X, 11 C 1-0 Y"
  ).has("C undecided Group play-off > Third place")
}

test "of those who are level on points, the one who went on is placed first" {
  text = "1 A 5-0 B, 3 B 1-0 C, 5 C 1-0 A, 1 X 1-0 Y, 3 X 1-0 Z, 5 Y 1-0 Z, 9 B 1-0 X"
  expect outline_of(text) == "Group stage: BAC XYZ; Final: B>X"
  expect links_in(text) == ["B 1 Group 1 > Final", "X 1 Group 2 > Final"]
}

test "there's no link between places that the dates don't put in order" {
  text = "1 A 1-0 B, 2 B 1-0 C, 3 A 1-0 C, 3 A 1-0 X, 4 X 1-0 Y, 5 A 1-0 Y"
  expect outline_of(text) == "Group stage 1: ABC; Group stage 2: AXY"
  expect links_in(text).is_empty()
}
