import ./helpers { group_of_four, outline_of, two_groups }

test "a match for third place shows that a semi-final is missing" {
  expect outline_of("1 A 1-0 B, 4 B 1-0 D, 5 A 1-0 C")
    == "Semi-finals: A>B C?D; Final: A>C; Third place: B>D"
  expect outline_of("1 A 1-0 B, 5 A 1-0 C") == "Semi-finals: A>B bye C; Final: A>C"
}

test "a bye that wasn't earned in the groups is a missing tie" {
  expect outline_of(two_groups + "9 A 1-0 Y, 12 A 1-0 X")
    == "Group stage: ABC XYZ; Semi-finals: A>Y X?_; Final: A>X"
}

test "the groups' winners may have byes" {
  expect outline_of(two_groups + "8 B 1-0 Z, 8 Y 1-0 C, 10 A 1-0 Y, 10 X 1-0 B, 12 A 1-0 X")
    == "Group stage: ABC XYZ; Quarter-finals: Y>C B>Z bye A bye X; Semi-finals: A>Y X>B; Final: A>X"
  expect outline_of(
    "1 A 1-0 B, 2 A 1-0 C, 3 B 1-0 C, 4 A 1-0 D, 2 B 1-0 D, 1 C 1-0 D, 7 C 1-0 B, 9 A 1-0 C"
  ) == "Group stage: ABCD; Semi-finals: C>B bye A; Final: A>C"
}

test "a lone group's winner may have lost a missing semi-final" {
  expect outline_of(group_of_four + "8 B 1-0 C, 10 A 1-0 C, 11 B 1-0 D")
    == "Group stage: ABCD; Semi-finals: B>C D?A; Final: B>D; Third place: A>C"
}

// Chile, Cuba, Peru and Fiji finish in that order, and so do Ghana, Iran, Laos and Mali.
const groups_of_four = """
  1 Chile 2-0 Cuba, 1 Peru 1-0 Fiji, 3 Chile 1-0 Peru, 3 Cuba 2-0 Fiji, 5 Chile 3-0 Fiji
  5 Cuba 2-1 Peru, 2 Ghana 2-0 Iran, 2 Laos 1-0 Mali, 4 Ghana 1-0 Laos, 4 Iran 2-0 Mali
  6 Ghana 3-0 Mali, 6 Iran 2-1 Laos,
  """
const tables = "Group stage: ChileCubaPeruFiji GhanaIranLaosMali"

// Six went on, and Cuba's semi-final against Ghana is lost.
const six = "9 Cuba 2-0 Laos, 9 Iran 1-0 Peru, 12 Chile 2-1 Iran, 16 Chile 3-1 Cuba,"

test "a group's winner who plays for third place lost the missing semi-final" {
  expect outline_of(groups_of_four + six + "15 Ghana 1-0 Iran")
    == "{tables}; Quarter-finals: Iran>Peru Cuba>Laos bye Chile bye Ghana; "
      + "Semi-finals: Chile>Iran Cuba?Ghana; Final: Chile>Cuba; Third place: Ghana>Iran"
}

test "a quarter-final's winner has no bye to the final, though nothing shows whom it beat" {
  expect outline_of(groups_of_four + six)
    == "{tables}; Quarter-finals: Iran>Peru Cuba>Laos bye Chile; "
      + "Semi-finals: Chile>Iran Cuba?_; Final: Chile>Cuba"
}

test "a quarter-final's winner has no bye to the final for being level with its group's winner" {
  level = groups_of_four
    .replace("Chile 2-0 Cuba", "Chile 0-0 Cuba")
    .replace("Cuba 2-0 Fiji", each("Cuba 2-0 Fiji", "Cuba 9-0 Fiji"))
  expect outline_of(
    level + six.replace("Iran 1-0 Peru", "Iran 0-1 Peru").replace("2-1 Iran", "2-1 Peru")
  ).ends_with("Cuba>Laos bye Chile; Semi-finals: Chile>Peru Cuba?_; Final: Chile>Cuba")
}

test "the best of three who won their first ties may have a bye" {
  expect outline_of(two_groups + "8 A 1-0 Z, 8 X 0-1 C, 8 B 1-0 Y, 12 B 1-0 C, 16 A 1-0 B")
    .ends_with("Quarter-finals: A>Z B>Y C>X; Semi-finals: B>C bye A; Final: A>B")
}

// Eight played for every place, and Ghana's quarter-final against Fiji is lost.
const eight = """
  9 Chile 2-0 Mali, 9 Iran 1-0 Peru, 9 Cuba 2-1 Laos, 12 Laos 2-0 Fiji
  13 Chile 1-0 Iran, 13 Cuba 0-2 Ghana, 16 Iran 1-0 Cuba, 17 Chile 2-1 Ghana,
  """
const lower_places = "12 Mali 0-1 Peru, 15 Mali 1-2 Fiji, 15 Peru 3-0 Laos,"
const played_quarter_finals = "Quarter-finals: Chile>Mali Iran>Peru Cuba>Laos"
const last_rounds = "Semi-finals: Chile>Iran Ghana>Cuba; Final: Chile>Ghana"

const every_place = "{played_quarter_finals} Ghana?Fiji; {last_rounds}; "
  + "Places 5-8: Laos>Fiji Peru>Mali; Third place: Iran>Cuba; 5th place: Peru>Laos; "
  + "7th place: Fiji>Mali"

test "whoever joins the beaten quarter-finalists lost the missing quarter-final" {
  expect outline_of(groups_of_four + eight + lower_places) == "{tables}; {every_place}"
}

test "whoever joins the beaten quarter-finalists lost a missing tie in a cup with no groups too" {
  expect outline_of(eight + lower_places) == every_place
}

test "a lone friendly against one beaten quarter-finalist shows no missing tie" {
  expect outline_of(eight)
    == "{played_quarter_finals} bye Ghana; {last_rounds}; Third place: Iran>Cuba; left: LaosvFiji"
}

test "of several byes, the newcomer lost to the one that wasn't earned, if that's clear" {
  text =
    "9 Iran 1-0 Peru, 12 Chile 2-1 Iran, 12 Cuba 1-0 Ghana, 15 Peru 1-0 Laos, 16 Chile 3-1 Cuba"
  expect outline_of(groups_of_four + text)
    == "{tables}; Quarter-finals: Iran>Peru Cuba?Laos bye Chile bye Ghana; "
      + "Semi-finals: Chile>Iran Cuba>Ghana; Final: Chile>Cuba; 5th place: Peru>Laos"

  level = groups_of_four.replace("Chile 2-0 Cuba", "Chile 0-0 Cuba")
  found = outline_of(each("", level) + text)
  expect found.contains("Iran>Peru bye Chile bye Cuba bye Ghana;") and found.ends_with("PeruvLaos")
}

test "two who join the beaten quarter-finalists don't make the winners' byes missing ties" {
  lower = "13 Peru 1-0 Mali, 13 Laos 1-0 Fiji," + each("", "15 Laos 1-0 Peru, 15 Fiji 1-0 Mali")
  expect outline_of(groups_of_four + six + "12 Cuba 1-0 Ghana," + lower)
    .contains("Quarter-finals: Iran>Peru Cuba>Laos bye Chile bye Ghana;")
}

test "a beaten quarter-finalist's friendly doesn't hide the newcomer" {
  friendly = "{each(10, 14, 20)} {each("Laos", "Mali")} {each("1-0", "0-1")} Togo"

  // A loser who wins and then meets someone unbeaten is taken to be still in, as NOTES.md says.
  if friendly == "10 Laos 1-0 Togo" { return }
  expect outline_of(eight + lower_places + friendly).starts_with("{every_place}; left: ")
}

test "the loser of a lone quarter-final may just have played a friendly" {
  expect outline_of("1 A 1-0 B, 2 A 1-0 C, 3 A 0-1 D, 3 B 1-0 Q")
    == "Quarter-finals: A>B bye C; Semi-finals: A>C bye D; Final: D>A; left: BvQ"
}

test "a shoot-out's loser didn't go on, though it later meets the newcomer, who looks unbeaten" {
  text = (eight + lower_places)
    .replace("Cuba 2-1 Laos", "Cuba 1-1 Laos")
    .replace("12 Laos 2-0 Fiji", "14 Laos 2-0 Fiji")
  expect outline_of(each("", groups_of_four) + text).ends_with(
    every_place
      .replace("Cuba>Laos", "Cuba~Laos")
      .replace("Laos>Fiji Peru>Mali", "Peru>Mali Laos>Fiji")
  )
}

test "a missing tie's loser keeps its name, though it played no earlier round either" {
  text = """
    8 Chile 1-0 Mali, 8 Cuba 1-0 Laos, 8 Ghana 1-0 Fiji
    12 Chile 1-0 Cuba, 15 Cuba 1-0 Iran, 16 Chile 1-0 Ghana
    """
  expect outline_of(groups_of_four + text).ends_with(
    "bye Iran; Semi-finals: Chile>Cuba Ghana?Iran; Final: Chile>Ghana; Third place: Cuba>Iran"
  )
}
