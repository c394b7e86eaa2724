// Real tournaments, whose structure is known.
import ./matches
import ./recovery
import ./report { Tournament }

const world_cups: [u8] = embed "../examples/world-cups.csv"

fn world_cup(year: Int) -> Tournament {
  found = recovery.recover(matches.from_csv(world_cups), recovery.Rules {}).tournaments
  expect found.size == 4 and found.all(it => it.leftovers.is_empty())
  found.first_where(it => it.first_date.year == year) else panic("it's in the file")
}

// Each stage's name, and how many matches each of its places has.
fn stages_of(found: Tournament) -> Text {
  found.stages
    .map(stage => "{stage.name} {stage.places.map(id => found.places[id].matches.size)}")
    .join(", ")
}

fn route_of(found: Tournament, entrant: Str) -> List<Text> {
  found.links
    .filter(link => link.entrant == entrant)
    .map(link => "{link.finish} {found.places[link.to].name}")
}

test "1930 had groups of different sizes" {
  found = world_cup(1930)
  expect stages_of(found) == "Group stage [6, 3, 3, 3], Semi-finals [1, 1], Final [1]"
  expect route_of(found, "Uruguay") == ["group_position Semi-final 1", "winner Final"]
}

test "1934 had a replay and a match for third place" {
  found = world_cup(1934)
  expect stages_of(found)
    == "Round of 16 [1, 1, 1, 1, 1, 1, 1, 1], Quarter-finals [2, 1, 1, 1], "
      + "Semi-finals [1, 1], Final [1], Third place [1]"
  expect route_of(found, "Austria")
    == ["winner Quarter-final 2", "winner Semi-final 1", "loser Third place"]
}

test "in 1938 Sweden had a bye" {
  expect world_cup(1938).stages.flat_map(stage => stage.byes) == ["Sweden"]
}

test "1950 ended with a group" {
  found = world_cup(1950)
  expect stages_of(found) == "Group stage 1 [6, 6, 3], Intermediate round [1], Group stage 2 [6]"
  expect route_of(found, "Uruguay") == ["winner Group 4"]
  expect route_of(found, "Brazil") == ["group_position Group 4"]
}
