import random
import ./helpers { outline_of, recover_one, tournament_in }
import ./report { Reason }
import ./simulated { Simulation }

fn reasons_in(text: Str) -> List<Reason> { tournament_in(text).leftovers.map(it => it.reason) }

const semi_finals = "1 A 1-0 B, 1 C 1-0 D, 4 B 1-0 D,"

test "a noted friendly is left over, even beside a gap between the same two" {
  expect outline_of(semi_finals + "9 C 0-3 A friendly")
    == "Semi-finals: C>D A>B; Final: C?A; Third place: B>D; left: CvA"
  expect outline_of("1 A 1-0 B, 1 C 1-0 D, 2 A 1-0 C, 2 B 1-0 D, 3 A 1-0 D, 3 B 1-0 C friendly")
    == "Group stage: ABCD?; left: BvC"
}

test "a friendly's note is followed however many matches that leaves over" {
  expect outline_of("1 A 1-0 B, 1 C 1-0 D, 5 A 1-0 C friendly") == "left: AvB CvD AvC"
}

test "a noted friendly still counts toward a tournament's dates and breaks" {
  found = tournament_in("1 A 1-0 B, 120 P 1-0 Q friendly, 240 B 1-0 A, 380 P 1-0 Q friendly")
  expect found.name == "Tournament 2000-2001" and found.places[0].matches.size == 2
}

test "a friendly's copies share the note, whichever has it" {
  expect reasons_in(
    semi_finals + each("9 A 1-0 C friendly, 9 C 0-1 A", "9 A 1-0 C, 9 C 0-1 A friendly")
  ) == [:friendly, :duplicate]
  expect tournament_in("9 A 1-0 C, 9 C 0-1 A friendly").unfollowed.is_empty()
}

test "a row with one entrant on both sides can be a friendly too" {
  expect reasons_in("1 A 1-0 A friendly, 1 A 2-0 A") == [:friendly, :same_entrant]
}

test "a friendly whose copy has another stage isn't followed" {
  expect outline_of(semi_finals + "9 A 1-0 C friendly, 9 A 1-0 C final")
    == "Semi-finals: A>B C>D; Final: A>C; Third place: B>D; left: AvC; unfollowed: 5 friendly"
}

test "a tournament is read as if its noted friendlies weren't there" (seed: u32) {
  var rng = random.new(seed)
  all = if seed % 2 == 0 { Simulation(seed).played } else { Simulation.with_places(seed).played }
  played = all.filter(_ => rng.chance(0.9))
  if played.is_empty() { return }
  friendlies = List.filled_by(1 + rng.below(4), at => Match {
    ..all[rng.below(all.size)],
    line: all.size + at,
    date: played[0].date.plus_days(rng.below(60) - 10) else panic("the day is in the calendar"),
    away: all[rng.below(all.size)].home,
    home_score: 9,
    known_stage: :friendly,
  })

  plain = recover_one(played)
  found = recover_one(friendlies + played)
  expect found.stages == plain.stages and found.places == plain.places
  expect found.links == plain.links and found.unfollowed.is_empty()
  expect found.leftovers.filter(it => it.played.line < all.size) == plain.leftovers
}
