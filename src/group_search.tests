import random
import ./group_members { small_group }
import ./groups { max_legs }
import ./helpers { group_of_four, outline_of, results, two_groups }

// Describes each group as its members, its legs and its number of games, as in "ABC x1 3".
fn groups_in(text: Str) -> Text {
  schedule = Schedule(results(text).sorted_by(m => m.date))
  find(schedule)
    .map(group => {
      members = group.members.map(member => schedule.names[member]).sorted().join("")
      "{members} x{group.legs} {group.games.size}"
    })
    .join(", ")
}

const return_games = "11 B 1-0 A, 11 D 1-0 C, 13 C 1-0 A, 13 D 1-0 B, 15 D 1-0 A, 15 C 1-0 B,"

test "a group is found where everyone meets once or twice" {
  expect groups_in(group_of_four) == "ABCD x1 6"
  expect groups_in(group_of_four + return_games) == "ABCD x2 12"
  expect groups_in(two_groups) == "ABC x1 3, XYZ x1 3"
  expect groups_in("1 A 1-0 B, 2 B 1-0 A, 3 A 1-0 C, 4 C 1-0 A, 5 B 1-0 C, 6 C 1-0 B") == "ABC x2 6"
}

test "a group is found without any one of its games" {
  in_turn = "1 A 1-0 B, 2 A 1-0 C, 3 A 1-0 D, 4 B 1-0 C, 5 B 1-0 D, 6 C 1-0 D"
  var rows = each(group_of_four, in_turn).split(',').list()
  _ = rows.remove(each(0..6))
  expect groups_in(rows.join(",")) == "ABCD x1 5"
}

test "a double group is found without any one of its games" {
  text = group_of_four + return_games
  var rows = text.split(',').list()
  _ = rows.remove(each(0..12))
  expect groups_in(rows.join(",")) == "ABCD x2 11"
}

test "a group with a gap isn't given up for three of its members who met first" {
  text = "1 A 1-0 B, 2 A 1-0 C, 3 B 1-0 C, 4 A 1-0 D, 5 B 1-0 E, 6 C 1-0 D, 7 A 1-0 E, 8 B 1-0 D,"
  expect groups_in(text + "9 C 1-0 E") == "ABCDE x1 9"
}

test "a small group is found in any order, without any one of its games" (seed: u32) {
  var rng = random.new(seed), pairs = List<(Int, Int)>()
  (size, legs) = (5 + rng.below(small_group - 4), 1 + rng.below(2))
  for a in 0..size {
    for b in 0..a { pairs.grow_by(legs, (a, b)) }
  }

  rng.shuffle(edit pairs)
  pairs.truncate(pairs.size - 1)
  rows = List.filled_by(pairs.size, day => "{day} {pairs[day].0} 1-0 {pairs[day].1}")
  expect groups_in(rows.join(",")) == "{"0123456789"[..size]} x{legs} {pairs.size}"
}

test "a large group is found in any order, with gaps and friendlies from its start" (seed: u32) {
  var rng = random.new(seed), pairs = List<(Int, Int)>()
  (size, legs) = (small_group + 1 + rng.below(14), 1 + rng.below(max_legs))
  for a in 0..size {
    for b in 0..a { pairs.grow_by(legs, (a, b)) }
  }

  rng.shuffle(edit pairs)
  pairs.truncate(pairs.size - 3)
  friendlies = "0 {pairs[0].0} 1-0 P, 0 {pairs[0].1} 1-0 Q"
  rows = List.filled_by(pairs.size, day => "{day} {pairs[day].0} 1-0 {pairs[day].1}")
  expect groups_in((rows + [friendlies]).join(",")).ends_with(" x{legs} {pairs.size}")
}

test "a friendly doesn't spoil a group" {
  expect groups_in(group_of_four + "{each(0..7)} {each("A", "D")} 2-2 Q") == "ABCD x1 6"
  expect groups_in("1 A 1-0 B, 2 A 1-0 Q, 3 A 1-0 C, 4 B 1-0 C") == "ABC x1 3"
}

test "a knockout isn't a group" {
  semis = "1 A 1-0 B, 1 C 1-0 D,"
  expect groups_in(semis + "4 B 1-0 D, 5 A 1-0 C") == ""
  expect groups_in(semis + "5 A 1-0 C, 9 B 1-0 C") == ""

  // Here each winner goes on to meet a loser.
  expect groups_in(semis + "4 B 1-0 C, 4 A 1-0 D") == "ABCD x1 4"
}

test "second legs don't say who won a semi-final" {
  expect groups_in("1 A 5-0 B, 1 C 5-0 D, 4 B 1-0 A, 4 D 0-1 C, 7 B 1-0 D, 8 A 1-0 C") == ""
}

test "playoffs aren't a second leg" {
  expect groups_in(group_of_four + "8 A 1-0 D, 8 B 1-0 C, 10 C 1-0 D, 11 A 1-0 B") == "ABCD x1 6"
  expect groups_in(group_of_four + "8 A 1-0 B, 9 A 1-0 C, 10 B 1-0 C") == "ABCD x1 6, ABC x1 3"
}

test "playoffs don't become a second leg, if one of them is the first meeting that's known" {
  playoffs = "8 A 1-0 D, 8 B 1-0 C, 10 C 1-0 D, 11 A 1-0 B"
  expect groups_in(group_of_four.trim_prefix("1 A 1-0 B,") + playoffs) == "ABCD x1 5"
}

test "playoffs don't merge two groups" {
  playoffs = "8 B 1-0 Z, 8 Y 1-0 C, 10 A 1-0 Y, 10 X 1-0 B, 11 C 1-0 Z, 12 B 1-0 Y, 13 A 1-0 X"
  expect groups_in(two_groups + playoffs) == "ABC x1 3, XYZ x1 3"
}

test "a rematch in the final doesn't fill a gap" {
  expect groups_in(group_of_four.trim_prefix("1 A 1-0 B,") + "8 A 1-0 X, 8 B 1-0 Y, 11 A 1-0 B")
    == "ABCD x1 5"
}

test "a semi-final doesn't fill a gap, if one side had a bye" {
  five = group_of_four.trim_prefix("1 A 1-0 B,") + "2 A 1-0 E, 4 B 1-0 E, 6 C 1-0 E, 7 D 1-0 E,"
  expect groups_in(five + "8 X 1-0 Y, 9 B 1-0 X, 11 A 1-0 B") == "ABCDE x1 9"
}

test "a final doesn't fill a gap, once third place has been played for" {
  text = """
    1 Peru 1-0 Fiji, 3 Chile 1-0 Peru, 3 Cuba 2-0 Fiji, 5 Chile 3-0 Fiji, 5 Cuba 2-1 Peru
    8 Peru 2-0 Fiji, 9 Chile 1-3 Cuba
    """
  expect outline_of(text)
    == "Group stage: ChileCubaPeruFiji?; Final: Cuba>Chile; Third place: Peru>Fiji"
}

test "a semi-final doesn't fill a gap, on the day of the other" {
  text = """
    1 Chile 2-0 Cuba, 1 Peru 1-0 Fiji, 3 Chile 1-0 Peru, 3 Cuba 2-0 Fiji, 5 Chile 3-0 Fiji
    8 Chile 2-0 Fiji, 8 Cuba 0-1 Peru, 11 Chile 2-1 Peru
    """
  expect outline_of(text)
    == "Group stage: ChileCubaPeruFiji?; Semi-finals: Chile>Fiji Peru>Cuba; Final: Chile>Peru"
}

// The games of a group of "0123…" that's played one a day from day 1, apart from one of 0
// against 1.
fn all_but_one(size: Int, legs: Int, edit rng: random.Rng) -> List<Text> {
  var rows = List<Text>()
  for leg in 0..legs {
    var pairs = List<(Int, Int)>()
    for b in 0..size {
      for a in 0..b {
        if leg > 0 or b > 1 { pairs.push((a, b)) }
      }
    }

    rng.shuffle(edit pairs)
    for (a, b) in pairs {
      rows.push("{rows.size + 1} {a} {rng.below(3)}-{rng.below(3)} {b}")
    }
  }

  rows
}

test "a late match fills its gap, unless two others had an extra meeting since all the rest" (
  seed: u32,
) {
  var rng = random.new(seed)
  size = 4 + rng.below(5)
  rows = all_but_one(size, 1 + rng.below(2), edit rng)
  (last, late, extra) = (rows.size, rows.size + rng.below(4), rows.size + rng.below(5))

  // The extra meeting is between any two others. Neither score is like any other, so that neither
  // row is a duplicate.
  a = 2 + rng.below(size - 3)
  meeting = "{extra} {a} 5-0 {a + 1 + rng.below(size - 1 - a)}"
  schedule =
    Schedule(results((rows + ["{late} 0 4-0 1", meeting]).join(",")).sorted_by(m => m.date))
  [group] = find(schedule) else panic("there's one group")
  expect group.members.size == size
  expect group.games.size == rows.size + Int(not (last < extra <= late))
}

test "a duplicate row isn't an extra meeting, and nor is one with an outsider or a first one" {
  postponed = group_of_four.replace("1 A 1-0 B", "9 A 1-0 B")
  expect groups_in(postponed + each("5 B 1-0 C", "8 C 1-0 Q", "8 P 1-0 Q")) == "ABCD x1 6"
  expect groups_in(postponed.replace("1 C 1-0 D", "8 C 1-0 D, 8 C 1-0 D")) == "ABCD x1 6"
}
