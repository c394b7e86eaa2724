import ./helpers { outline_of, tournament_in }

// Cuba and Peru have 4 points each, and Peru has the better score difference.
const level_group = """
  1 Chile 2-0 Cuba, 1 Peru 5-0 Fiji, 3 Chile 1-1 Peru, 3 Cuba 1-1 Fiji
  5 Cuba 1-0 Peru, 5 Fiji 0-1 Chile,
  """

fn positions_in_links(text: Str) -> List<Text> {
  tournament_in(text).links.filter_map(link => "{link.entrant} {try link.position}")
}

test "of two who are level, the one with the worse score difference may be in the final" {
  text = level_group + "8 Peru 2-0 Fiji, 9 Chile 3-1 Cuba"
  expect outline_of(text)
    == "Group stage: ChileCubaPeruFiji; Final: Chile>Cuba; Third place: Peru>Fiji"
  expect positions_in_links(text) == ["Chile 1", "Cuba 2", "Peru 3", "Fiji 4"]
}

test "after two groups, the one with the worse score difference may be in the semi-finals" {
  text = level_group + """
    2 Ghana 1-0 Iran, 2 Laos 1-0 Mali, 4 Ghana 1-0 Laos, 4 Iran 1-0 Mali
    6 Iran 1-0 Laos, 6 Mali 0-1 Ghana
    8 Peru 2-0 Mali, 8 Laos 1-0 Fiji, 9 Chile 2-1 Iran, 9 Ghana 0-1 Cuba
    11 Mali 1-0 Fiji, 11 Peru 1-0 Laos, 12 Iran 0-2 Ghana, 13 Chile 3-1 Cuba
    """
  expect outline_of(text)
    == "Group stage: ChileCubaPeruFiji GhanaIranLaosMali; Semi-finals: Chile>Iran Cuba>Ghana; "
      + "Final: Chile>Cuba; Places 5-8: Laos>Fiji Peru>Mali; Third place: Ghana>Iran; "
      + "5th place: Peru>Laos; 7th place: Mali>Fiji"
}

test "either of two who are level may play for third place" {
  text = """
    1 Chile 1-0 Cuba, 1 Peru 4-0 Fiji, 2 Chile 1-0 Peru, 2 Cuba 1-0 Mali, 3 Chile 3-0 Fiji
    3 Peru 1-0 Mali, 4 Chile 1-0 Mali, 4 Cuba 1-0 Fiji, 5 Cuba 1-0 Peru, 5 Fiji 0-0 Mali
    8 Peru 2-0 Fiji, 9 Chile 3-1 Cuba
    """
  expect outline_of(text)
    == "Group stage: ChileCubaPeruFijiMali; Final: Chile>Cuba; Third place: Peru>Fiji"
}

test "a missing group match may have put an entrant in the final" {
  text = """
    1 Chile 2-0 Cuba, 1 Peru 1-0 Fiji, 3 Chile 1-1 Peru, 5 Cuba 1-0 Peru, 5 Fiji 0-1 Chile
    8 Peru 2-0 Fiji, 9 Chile 3-1 Cuba
    """
  expect outline_of(text)
    == "Group stage: ChilePeruCubaFiji?; Final: Chile>Cuba; Third place: Peru>Fiji"
  expect positions_in_links(text) == ["Chile 1", "Cuba 3", "Peru 2", "Fiji 4"]
}

test "a match is for one place, if an order allows it" {
  text = """
    1 Chile 3-0 Cuba, 1 Ghana 1-0 Iran, 3 Chile 1-0 Peru, 3 Ghana 1-0 Laos
    5 Cuba 1-1 Peru, 5 Iran 1-0 Laos, 8 Cuba 2-0 Iran, 9 Chile 2-1 Ghana
    """
  expect outline_of(text)
    == "Group stage: ChileCubaPeru GhanaIranLaos; Final: Chile>Ghana; Third place: Cuba>Iran"
}

test "a match is for the highest place that an order allows" {
  // C's match with D is missing, so it's behind B, who doesn't play on. Y and Z are level.
  groups = """
    1 A 1-0 B, 2 A 1-0 C, 3 A 1-0 D, 4 B 0-0 C, 5 B 1-0 D
    1 X 1-0 Y, 2 X 1-0 Z, 3 X 1-0 W, 4 Y 0-0 Z, 5 Y 1-0 W, 6 Z 1-0 W,
    """
  expect outline_of(groups + "8 C 1-0 Y, 9 A 1-0 X")
    == "Group stage: ABCD? XYZW; Final: A>X; Third place: C>Y"
}

test "if no order explains every match, a final is still missing" {
  expect outline_of(level_group + "8 Chile 2-0 Fiji, 8 Cuba 0-1 Peru")
    == "Group stage: ChilePeruCubaFiji; Semi-finals: Chile>Fiji Peru>Cuba; Final: Chile?Peru"
}

test "a friendly between two of a group's members stops another order, and leaves a final missing" {
  text = level_group + "8 Peru 2-0 Fiji, 9 Chile 3-1 Cuba,"
  expect outline_of(text + "20 Cuba 1-0 Fiji").contains("Final: Chile?Peru;")
  expect outline_of(text + each("4 P 1-0 Q", "7 P 1-0 Q", "9 Chile 3-1 Cuba"))
    .contains("Final: Chile>Cuba;")
}

test "a friendly between two who went out in an earlier group stage stops another order too" {
  first = "-9 Chile 1-0 A, -8 Cuba 1-0 A, -7 Chile 1-0 Cuba, -9 Peru 1-0 B, -8 Fiji 1-0 B,"
  text = first + "-7 Peru 1-0 Fiji," + level_group + "8 Peru 2-0 Fiji, 9 Chile 3-1 Cuba,"
  expect outline_of(text + "20 A 1-0 B").contains("Final: Chile?Peru;")
  expect outline_of(text + "20 A 1-0 Togo").contains("Final: Chile>Cuba;")
}

test "friendlies with outsiders after the tournament don't bring back a missing final" {
  text = level_group + "8 Peru 2-0 Fiji, 9 Chile 3-1 Cuba, 20 Fiji 0-1 Togo, 22 Oman 2-1 Mali"
  expect outline_of(text)
    == "Group stage: ChileCubaPeruFiji; Final: Chile>Cuba; Third place: Peru>Fiji; "
      + "left: FijivTogo OmanvMali"
}

test "a friendly with an outsider between the group and the final doesn't make the final missing" {
  text = level_group + "6 {each("Chile", "Cuba", "Peru", "Fiji")} {each("1-0", "0-0", "0-1")} Togo,"
  expect outline_of(text + "8 Peru 2-0 Fiji, 9 Chile 3-1 Cuba")
    .contains("Final: Chile>Cuba; Third place: Peru>Fiji; left: ")
}

// B and C are level, and so are Y and Z. B has the better score difference.
const two_level = "1 A 1-0 B, 3 A 2-0 C, 5 B 0-0 C, 1 X 1-0 Y, 3 X 2-0 Z, 5 Y 0-0 Z, 12 A 1-0 X,"

test "of two orders, score difference chooses, and then the later match is for the higher place" {
  expect outline_of(two_level + "8 B 1-0 Y, 9 C 1-0 Z")
    == "Group stage: ABC XYZ; Final: A>X; Third place: B>Y; 5th place: C>Z"
  expect outline_of(two_level + "8 B 1-0 Z, 9 C 1-0 Y")
    == "Group stage: ACB XYZ; Final: A>X; Third place: C>Y; 5th place: B>Z"
}

test "those who played for the same places are in order of score difference" {
  expect outline_of(two_level + "8 B 0-1 Y, 8 C 1-0 Z, 10 C 1-0 Y, 10 B 1-0 Z")
    == "Group stage: ABC XYZ; Final: A>X; Places 3-6: Y>B C>Z; Third place: C>Y; 5th place: B>Z"
}

const level_at_top = "1 A 2-0 C, 3 B 1-0 C, 5 A 0-0 B, 1 X 1-0 Y, 3 X 1-0 Z, 5 Y 1-0 Z,"

test "a bye may have gone to either of two who are level" {
  expect outline_of(level_at_top + "8 A 1-0 Y, 10 B 1-0 A, 12 B 1-0 X")
    == "Group stage: ABC XYZ; Quarter-finals: A>Y bye B; Semi-finals: B>A bye X; Final: B>X"
}

test "an order doesn't hide a missing tie by leaving out the winner of a group" {
  expect outline_of(level_at_top + "8 A 1-0 Y, 12 A 1-0 B")
    == "Group stage: ABC XYZ; Semi-finals: A>Y B?_; Final: A>B"
}
