import ./helpers { gap_count, outline_of, tournament_in, two_groups }

test "a group of three with a gap is known by the group beside it" {
  expect outline_of(two_groups.replace("5 B 1-0 C,", "") + "9 A 1-0 X")
    == "Group stage: ABC? XYZ; Final: A>X"
  expect outline_of(two_groups.replace("1 A 1-0 B,", "")) == "Group stage: XYZ ABC?"
}

const fours = """
  1 E 1-0 F, 1 G 1-0 H, 3 E 1-0 G, 3 F 1-0 H, 6 E 1-0 H, 6 F 1-0 G
  1 P 1-0 Q, 1 R 1-0 S, 3 P 1-0 R, 3 Q 1-0 S, 6 P 1-0 S, 6 Q 1-0 R,
  """

test "a group of three with a gap is known beside larger ones, though a knockout follows at once" {
  text = fours + two_groups.replace("5 B 1-0 C,", "") + "8 A 1-0 X, 8 E 1-0 P, 11 A 1-0 E"
  expect outline_of(text) == "Group stage: ABC? EFGH PQRS XYZ; Semi-finals: A>X E>P; Final: A>E"
}

test "two groups of three are known whichever games they lose, and whoever meets after them" {
  var rows = two_groups.split(',').list()
  (first, second) = (each(0, 2, 4), each(1, 3, 5))
  for at in [first, second].sorted().reversed().first_items(each(1, 2)) { _ = rows.remove(at) }
  (a, b, c) = each(("X", "E", "K"), ("E", "X", "K"), ("K", "X", "E"))
  day = each(7..=11)
  knockout = "{day} A 1-0 {a}, {day} {b} 1-0 {c}, 14 A 1-0 {b}"
  found = tournament_in(fours + "1 K 1-0 L, 3 K 1-0 M, 5 L 1-0 M," + rows.join(",") + knockout)
  expect found.stages.map(stage => stage.places.size) == [5, 2, 1] and found.leftovers.is_empty()
  expect gap_count(found) == 7 - rows.size
}

test "a group of four with any two gaps is known by the group beside it" {
  var rows = "1 A 1-0 B, 1 C 1-0 D, 4 A 1-0 C, 4 B 1-0 D, 7 A 1-0 D, 7 B 1-0 C".split(',').list()
  _ = rows.remove(each(0..6))
  _ = rows.remove(each(0..5))
  others = ", 2 W 1-0 X, 2 Y 1-0 Z, 5 W 1-0 Y, 5 X 1-0 Z, 8 W 1-0 Z, 8 X 1-0 Y, 12 A 1-0 W"
  found = outline_of(rows.join(",") + others)
  expect found.starts_with("Group stage: ") and found.ends_with("; Final: A>W")
  expect found.count("?") == 2 and found.count(";") == 1
}

test "outsiders who play at the same time aren't a group" {
  expect outline_of(two_groups + "2 P 1-0 Q, 4 P 1-0 R, 9 A 1-0 X")
    == "Group stage: ABC XYZ; Final: A>X; left: PvQ PvR"
}

test "whatever its scores and its gaps, a group counts its own match and not a later rematch" {
  var rows: List<Text> = ["1 A B", "1 C D", "4 A C", "4 B D", "7 A D", "7 B C"]
  for _ in 0..each(0..=2) { _ = rows.remove(each(0..rows.size)) }
  rematch = "12" + rows[each(0..rows.size)][1..]
  scores = List.filled_by(4, _ => each("1-0", "0-0", "0-1")) + ["1-0", "1-0"]
  own = List.filled_by(rows.size, at => "{rows[at][..3]} {scores[at]} {rows[at][4..]},").join("")
  others = "1 W 1-0 X, 1 Y 1-0 Z, 4 W 1-0 Y, 4 X 1-0 Z, 7 W 1-0 Z, 7 X 1-0 Y,"
  found = tournament_in(own + others + "{rematch[..4]} 1-0 {rematch[5..]}, 20 A 1-0 W")
  group = found.places.first_where(it => it.shape is :group(_) and it.matches.any(m => m.line == 2))
  expect group.map(it => it.matches.map(m => Int(m.line)).sorted())
    == List.filled_by(rows.size, at => at + 2)
}

test "a sparse group doesn't count a first meeting that follows two others' extra one" {
  own = "1 A 1-0 C, 3 C 1-0 D, 4 B 1-0 {each("C", "D")},"
  expect outline_of(fours + own + "7 C 1-0 D, {each(7, 8)} A 1-0 B, 12 A 1-0 E")
    .starts_with("Group stage: ABCD??? EFGH PQRS;")
}

test "in 1954 West Germany and Turkey met in their group, and again in a play-off" {
  text = """
    17 FRG 4-1 TUR, 17 HUN 9-0 KOR, 20 HUN 8-3 FRG, 20 TUR 7-0 KOR, 23 FRG 7-2 TUR
    16 YUG 1-0 FRA, 16 BRA 5-0 MEX, 19 FRA 3-2 MEX, 19 BRA 1-1 YUG
    27 HUN 4-2 BRA, 27 FRG 2-0 YUG, 34 FRG 3-2 HUN
    """
  expect outline_of(text)
    == "Group stage: BRAYUGFRAMEX?? HUNFRGTURKOR??; Group play-off: FRG>TUR; "
      + "Semi-finals: FRG>YUG HUN>BRA; Final: FRG>HUN"
}
