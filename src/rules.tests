// The rules in NOTES.md, checked on results that have little or no structure. The checks are worded
// from the rules, and call none of the inference.
import json
import random
import time
import ./display
import ./helpers { best_place_in, gap_count, on_day, recover_one }
import ./matches { KnownStage, Match }
import ./recovery
import ./report {
  GroupTable, Leftover, MissingTie, Place, Report, TieResult, Tournament, Unfollowed,
}
import ./simulated { Simulation }

fn plays(m: Match, name: Text) -> Bool { m.home == name or m.away == name }

fn score_of(m: Match, name: Text) -> Int {
  if m.home == name { m.home_score } else { m.away_score }
}

fn check_group(place: Place, group: GroupTable) {
  names = group.rows.map(row => row.entrant)
  expect names.size >= 3 and place.matches.all(m => names.has(m.home) and names.has(m.away))
  expect group.rows.map(row => (-row.points, row.position)).is_sorted()
  expect group.rows.map(row => row.position).is_sorted()
  for row in group.rows {
    own = place.matches.filter(m => plays(m, row.entrant))
    expect row.played == own.size and row.played == row.won + row.drawn + row.lost
    expect row.scored == own.sum(m => score_of(m, row.entrant))
    expect row.drawn == own.count(m => m.home_score == m.away_score)
    expect row.points == 3 * row.won + row.drawn
    for other in names.filter(name => name != row.entrant) {
      gaps = group.gaps.count(gap => gap.between.has(row.entrant) and gap.between.has(other))
      expect own.count(m => plays(m, other)) + gaps == group.legs
    }
  }
}

fn is_copy(a: Match, b: Match) -> Bool {
  a.date == b.date
    and [(a.home, a.home_score), (a.away, a.away_score)].sorted()
      == [(b.home, b.home_score), (b.away, b.away_score)].sorted()
}

fn noted_winner(m: Match) -> Text? {
  m.known_winner.map(venue => if venue == :home { copy m.home } else { copy m.away })
}

// The winners that are noted on a place's rows, or on their duplicates.
fn noted_winners(found: Tournament, place: Place) -> Set<Text> {
  copies = found.leftovers.map(it => it.played).filter(m => place.matches.any(it => is_copy(it, m)))
  Set.of((place.matches + copies).filter_map(m => noted_winner(m)))
}

fn check_tie(found: Tournament, place: Place, tie: TieResult) {
  expect not place.matches.is_empty()
  expect place.matches.all(m => plays(m, tie.entrants[0]) and plays(m, tie.entrants[1]))
  winner = tie.winner else return
  [loser] = tie.entrants.filter(name => name != winner) else panic("the winner is one of the two")
  leads = place.matches.map(m => score_of(m, winner) - score_of(m, loser))
  lead = if leads.size <= 2 { leads.sum() } else { leads.sum(it => it.sign()) }
  if tie.decided_by == :scores {
    expect lead > 0 and tie.gaps.is_empty()
  } else if tie.decided_by == :away_goals {
    expect lead == 0 and tie.gaps.is_empty()
  } else {
    expect lead == 0 or not tie.gaps.is_empty()
    if tie.decided_by == :note {
      expect noted_winners(found, place) == Set.of([winner])
    } else {
      expect found.links.any(link => link.from == place.id and link.entrant == winner)
    }
  }
}

// Whether a match comes after its entrants' earlier stages and before their later ones.
fn is_in_time_for(found: Tournament, place: Place, left: Match) -> Bool {
  found.places.all(
    other => other.matches.all(
      m => not (plays(m, left.home) or plays(m, left.away))
        or (other.stage < place.stage and m.date < left.date)
        or (other.stage > place.stage and m.date > left.date)
    )
  )
}

// Once the next groups have begun, only someone who's in them can still be qualifying.
fn misses_next_groups(found: Tournament, place: Place, left: Match) -> Bool {
  next = found.stages[place.stage..].first_where(stage => stage.kind == :groups) else return false
  played = next.places.flat_map(id => found.places[id].matches)
  played.any(m => m.date <= left.date)
    and not played.any(m => plays(m, left.home) or plays(m, left.away))
}

// A match from before the last groups began can't be in a round after them.
fn precedes_last_groups(found: Tournament, place: Place, left: Match) -> Bool {
  last = found.stages[..place.stage].last_where(stage => stage.kind == :groups) else return false
  last.places.all(id => found.places[id].matches.all(m => left.date < m.date))
}

// Whether it plays in a later stage, either for a lower place or else for the title.
fn plays_after(found: Tournament, place: Place, name: Text, for_a_place: Bool) -> Bool {
  found.places.any(
    other => other.stage > place.stage
      and (found.stages[other.stage].kind == :placement) == for_a_place
      and other.matches.any(m => plays(m, name))
  )
}

// Everyone who's named in a place, whether or not it has matches.
fn named_in(place: Place) -> List<Text> {
  match place.shape {
    :group(group) => group.rows.map(row => row.entrant)
    :tie(tie) => tie.entrants.map(name => name)
    :missing(tie) => tie.entrants.filter_map(name => name)
  }
}

// Whether it goes on to play for a lower place than anyone who reached this round could.
fn is_out_before(found: Tournament, place: Place, name: Text) -> Bool {
  later = found.stages[place.stage..]
  field = 1 + later.filter(it => it.kind == :knockout).sum(it => it.places.size)
  first = later.first_where(
    it => it.kind == :placement and it.places.any(id => named_in(found.places[id]).has(name))
  ) else return false
  best_place_in(first.name) > field
}

// Those who have a leftover, and haven't been in a bracket or a later group since the last groups.
fn outsiders(found: Tournament, place: Place) -> List<Text> {
  start = found.stages[..place.stage].find_last_where(it => it.kind is :groups | :play_off) else -1
  inside = found.places
    .filter(it => it.stage > start and found.stages[it.stage].kind != :placement)
    .flat_map(it => named_in(it))
  found.leftovers
    .flat_map(it => [copy it.played.home, copy it.played.away])
    .filter(name => not inside.has(name))
}

// Who may have come through a place in a bracket.
fn survivors(found: Tournament, place: Place) -> List<Text> {
  match place.shape {
    :group(_) => panic("a group isn't in a bracket")
    :tie(tie) => if tie.winner is some(winner) { [winner] } else { named_in(place) }
    :missing(tie) => possible_sides(found, place, tie).flat_map(side => side)
  }
}

// The places that lead to a missing tie, and name neither of its entrants.
fn unclaimed_feeders(found: Tournament, place: Place, tie: MissingTie) -> List<Place> {
  found.places.filter(
    it => it.next == place.id and not named_in(it).any(name => tie.entrants.has(name))
  )
}

// Who may have been on each side of a missing tie. An unknown entrant came through a place that the
// other side didn't, or else began here.
fn possible_sides(found: Tournament, place: Place, tie: MissingTie) -> List<List<Text>> {
  var feeders = unclaimed_feeders(found, place, tie)
  tie.entrants.map(known => {
    if known is some(name) { return [name] }
    names = feeders.pop().map(feeder => survivors(found, feeder)) else outsiders(found, place)
    names.filter(name => not is_out_before(found, place, name))
  })
}

// Whether its loser played on for the title, or its winner only for a lower place.
fn contradicts_later_play(found: Tournament, place: Place, m: Match) -> Bool {
  if m.home_score == m.away_score { return false }
  (winner, loser) = if m.home_score > m.away_score { (m.home, m.away) } else { (m.away, m.home) }
  plays_after(found, place, loser, false)
    or (plays_after(found, place, winner, true) and not plays_after(found, place, winner, false))
}

// The leftovers that fit a missing tie, and that neither their scores nor their dates rule out.
fn hidden_matches(found: Tournament, place: Place, tie: MissingTie) -> List<Match> {
  [first, second] = possible_sides(found, place, tie) else panic("a tie has two sides")
  found.leftovers.filter(it => it.reason == :no_structure).map(it => it.played).filter(m => {
    ((first.has(m.home) and second.has(m.away)) or (first.has(m.away) and second.has(m.home)))
      and is_in_time_for(found, place, m)
      and not contradicts_later_play(found, place, m)
      and not misses_next_groups(found, place, m)
      and not precedes_last_groups(found, place, m)
  })
}

// Whether it leads to a tie that was played, and names neither of that tie's entrants.
fn names_no_winner(found: Tournament, place: Place) -> Bool {
  next = found.places[place.next else return false]
  next.shape is :tie(tie) and not named_in(place).any(name => tie.entrants.has(name))
}

fn check_missing(found: Tournament, place: Place, tie: MissingTie) {
  expect place.matches.is_empty()
  expect not names_no_winner(found, place) and hidden_matches(found, place, tie) == []

  // A place that leads here has to have one of its entrants, or be where an unknown one came from.
  expect unclaimed_feeders(found, place, tie).size <= tie.entrants.count(name => name is none)
}

fn check_tournament(found: Tournament) {
  for id, place in found.places {
    expect place.id == id and found.stages[place.stage].places.count(it => it == id) == 1
    if place.next is some(next) { expect found.places[next].stage > place.stage }
    match place.shape {
      :group(group) => check_group(place, group)
      :tie(tie) => check_tie(found, place, tie)
      :missing(tie) => check_missing(found, place, tie)
    }
  }

  expect found.stages.sum(stage => stage.places.size) == found.places.size
  expect found.stages.all(stage => not stage.places.is_empty())
  for link in found.links {
    [from, to] = [link.from, link.to].map(
      id => found.places[id].matches.filter(m => plays(m, link.entrant)).map(m => m.date)
    ) else panic("two")
    expect from.max() is some(left) and to.min() is some(arrived) and left < arrived
  }
}

// The proofs end at the report, so this follows each match and gap on to what's written.
fn check_output(played: [Match], found: Report) {
  // The JSON leaves out a row's notes.
  if played.any(m => m.known_winner is not none or m.known_stage is not none) {
    expect json.encode(json.decode<Report>(json.encode(found))) == json.encode(found)
  } else {
    expect json.decode<Report>(json.encode(found)) == found
  }

  lines = display.to_text(found).lines().map(line => line.words().map(word => "{word}"))
  written = lines.filter(words => words.size >= 4 and time.Date.parse(words[0]) is not none)
  expect written.map(words => words[..4].join(" ")).sorted()
    == played.map(m => "{m.date} {m.home} {m.home_score}-{m.away_score} {m.away}").sorted()
  expect lines.count(words => words.has("(missing)") or words.has("missing,"))
    == found.tournaments.sum(it => gap_count(it))
}

// Who wins a place on away goals, going by what it says without the option.
fn away_goals_winner(place: Place) -> Text? {
  :tie(tie) = place.shape else return none
  hosts = place.matches.map(m => m.home)
  if tie.format != :two_legs or hosts.sorted() != tie.entrants.sorted() { return none }
  doubled = tie.entrants.map(
    name => place.matches.sum(m => score_of(m, name) * (if m.away == name { 2 } else { 1 }))
  )
  if doubled[0] == doubled[1] or tie.decided_by is :scores | :note { return none }
  winner = tie.entrants[if doubled[0] > doubled[1] { 0 } else { 1 }]
  if tie.winner is none or tie.winner == winner { winner } else { none }
}

// What a tournament should be with the option, given what it is without.
fn with_away_goals(take found: Tournament) -> Tournament {
  for edit place in found.places {
    expect not (place.shape is :tie(plain) and plain.decided_by == :away_goals)
    winner = away_goals_winner(place) else continue
    :tie(tie) = place.shape else panic("only a tie has a winner")
    place.shape = :tie(TieResult { ..tie, winner, decided_by: :away_goals })
    for edit link in found.links {
      if link.from == place.id {
        link.finish = if link.entrant == winner { :winner } else { :loser }
      }
    }

    noted = (place.matches + found.leftovers.map(it => it.played))
      .filter(m => place.matches.any(it => is_copy(it, m)))
      .map(m => Unfollowed { line: m.line, column: :known_winner, value: winner })
    found.unfollowed.retain(note => not noted.has(note))
  }

  found
}

fn check_away_goals(played: [Match], plain: Report) {
  found = recovery.recover(played, recovery.Rules { away_goals: true })
  expect found.tournaments == plain.tournaments.map(it => with_away_goals(it))
  for tournament in found.tournaments { check_tournament(tournament) }
}

fn check(played: [Match], edit rng: random.Rng) {
  found = recovery.recover(played, recovery.Rules {})
  filed = found.tournaments.flat_map(
    it => it.places.flat_map(place => place.matches) + it.leftovers.map(left => left.played)
  )
  expect filed.sorted_by(m => m.line) == played.sorted_by(m => m.line)
  for tournament in found.tournaments { check_tournament(tournament) }
  check_output(played, found)
  check_away_goals(played, found)

  var shuffled = copy played
  rng.shuffle(edit shuffled)
  expect without_lines(shuffled) == without_lines(played)
  expect recovery.recover(shuffled, recovery.Rules {}).tournaments.map(it => it.unfollowed)
    == found.tournaments.map(it => it.unfollowed)
}

// Identical rows could change places, so this leaves out the line numbers.
fn without_lines(played: [Match]) -> Text {
  var found = recovery.recover(played.map(m => Match { ..m, line: 0 }), recovery.Rules {})
  for edit tournament in found.tournaments {
    tournament.unfollowed.sort_by(it => (it.column.name, it.value[..]))
  }

  json.encode(found)
}

fn check_random(seed: Int) {
  var rng = random.new(seed)
  (entrants, days, count) = (2 + rng.below(14), 1 + rng.below(60), rng.below(40))
  check_drawn(edit rng, entrants, days, count)
}

// Everyone plays several times a day, so that groups and ties overlap.
fn check_crowded(seed: Int) {
  var rng = random.new(seed)
  (entrants, days, count) = (4 + rng.below(20), 2 + rng.below(14), 20 + rng.below(60))
  check_drawn(edit rng, entrants, days, count)
}

fn check_drawn(edit rng: random.Rng, entrants: Int, days: Int, count: Int) {
  played = draw_results(edit rng, entrants, days, count)
  check(played, edit rng)
}

fn draw_results(edit rng: random.Rng, entrants: Int, days: Int, count: Int) -> List<Match> {
  List.filled_by(count, line => Match {
    line,
    date: on_day(rng.below(days)),
    home: "{rng.below(entrants)}",
    away: "{rng.below(entrants)}",
    home_score: u32(rng.below(3)),
    away_score: u32(rng.below(3)),
  })
}

fn damage(edit played: List<Match>, times: Int, edit rng: random.Rng) {
  for _ in 0..times {
    // Most of a tournament's matches can be in its groups, so this favors the last ones.
    at = played.size - 1 - rng.below(1 + rng.below(played.size))
    other = copy played[rng.below(played.size)]
    match rng.below(5) {
      0 => if played.size > 1 { _ = played.remove(at) }
      1 => played[at].date = other.date
      2 => played[at].away = other.home
      3 => played[at].home_score = u32(rng.below(5))
      else => played.push(Match { ..played[at], home: other.away, date: on_day(rng.below(90)) })
    }
  }

  for at in 0..played.size { played[at].line = at }
}

fn check_damaged(seed: Int, take played: List<Match>) {
  var rng = random.new(seed)
  times = 1 + rng.below(8)
  damage(edit played, times, edit rng)
  check(played, edit rng)
}

test "the rules hold for random results" (seed: u32) { check_random(seed) }

test "the rules hold for random results that are crowded into a few days" (seed: u32) {
  check_crowded(seed)
}

test "the rules hold for damaged tournaments" (seed: u32) {
  check_damaged(seed, Simulation(seed).played)
}

test "the rules hold for damaged tournaments that play for the lower places" (seed: u32) {
  check_damaged(seed, Simulation.with_places(seed).played)
}

test "the rules hold for damaged tournaments where the best thirds go on" (seed: u32) {
  check_damaged(seed, Simulation.with_best_thirds(seed).played)
}

test "the rules hold for damaged tournaments with a second group stage" (seed: u32) {
  check_damaged(seed, Simulation.with_second_groups(seed).played)
}

test "the rules hold for damaged tournaments with a placement group" (seed: u32) {
  check_damaged(seed, Simulation.with_placement_group(seed).played)
}

test "the rules hold where a winner once rested on a match that was left over" {
  check_random(each(67, 190, 1041, 38581))
}

test "the rules hold where a filled tie's entrant didn't play in the tie before it" {
  check_random(337816622)
}

test "the rules hold where a play-off's winner was seen later only in a missing tie" {
  check_random(each(1526535, 2012262, 2040912))
}

test "the rules hold where a leftover from before the groups is between a missing tie's entrants" {
  check_random(each(599695, 1707099, 2051129))
}

test "the rules hold where a tie that was left over ran on past the groups" {
  check_random(each(893334, 1075438, 2263523, 2321788))
}

test "the rules hold where a missing tie's entrant came through what looked like a friendly" {
  check_crowded(each(136572, 279914, 356198, 430019, 1421528))
}

test "the rules hold where a missing tie's loser seemed to have an unearned bye before it" {
  check_damaged(2000, Simulation.with_places(2000).played)
}

// The report on these rows, apart from how names are spelled and which line each match is on.
fn structure_in(rows: [Text]) -> Text {
  played = matches.from_csv("date,home,away,home_score,away_score,tournament\n" + rows.join("\n"))
  json.encode(recovery.recover(played.map(m => Match { ..m, line: 0 }), recovery.Rules {}))
    .lower_ascii()
}

test "which spelling of a name comes first doesn't choose the final" {
  rows: List<Text> = [
    "2000-06-01,chile,Cuba,1,1,",
    "2000-06-01,Fiji,Peru,1,1,",
    "2000-06-05,Cuba,Peru,1,0,",
    "2000-06-05,Chile,Fiji,1,0,",
  ]

  expect structure_in(rows) == structure_in(rows.reversed())
}

// Each name gets one of a few first letters, so that its case would change the order of the bytes.
fn in_either_case(name: Str, edit rng: random.Rng) -> Text {
  letters = if rng.chance(0.5) { "abcde" } else { "ABCDE" }
  "{Char(letters[name.bytes.sum(byte => Int(byte)) % 5])}{name}"
}

test "the order of the rows doesn't matter, however they spell the names" (seed: u32) {
  var rng = random.new(seed), rows = List<Text>()
  for label in ["1", "2"] {
    for m in Simulation.with_places(rng.below(1_000_000)).played {
      if rng.chance(0.05) { continue }
      names = [m.home, m.away].map(name => in_either_case(name, edit rng)).join(",")
      rows.push("{m.date},{names},{m.home_score},{m.away_score},{in_either_case(label, edit rng)}")
    }
  }

  before = structure_in(rows)
  rng.shuffle(edit rows)
  expect structure_in(rows) == before
}

// Breaks rule 7 on purpose: shows a tie as missing, and leaves its matches over.
fn hide_tie(take found: Tournament, id: Size, tie: MissingTie) -> Tournament {
  for played in replace(edit found.places[id].matches, []) {
    found.leftovers.push(Leftover { reason: :no_structure, played })
  }

  found.places[id].shape = :missing(tie)

  // Nothing then shows who won a level tie before it.
  for edit feeder in found.places {
    if feeder.next == id and edit feeder.shape is :tie(level) and level.decided_by == :later_play {
      level.winner = none
    }
  }

  found
}

test "the check of rule 7 catches any played tie that's shown as missing, whoever it names" (
  seed: u32,
) {
  truth = if seed % 2 == 0 { Simulation(seed) } else { Simulation.with_places(seed) }
  found = recover_one(truth.played)
  for place in found.places.filter(it => found.stages[it.stage].kind == :knockout) {
    :tie(played) = place.shape else panic("no match was lost")
    (a, b) = (some(copy played.entrants[0]), some(copy played.entrants[1]))
    names: List<[Text?; 2]> = [[a, b], [a, none], [none, b], [none, none]]
    for entrants in names {
      tie = MissingTie { entrants, is_pairing_guessed: false }
      broken = hide_tie(found, place.id, tie)
      gap = broken.places[place.id]
      expect names_no_winner(broken, gap) or not hidden_matches(broken, gap, tie).is_empty()
    }
  }
}

// Adds notes at random, most of them near the end, and some on duplicates of their rows.
fn add_notes(edit played: List<Match>, edit rng: random.Rng) {
  if played.is_empty() { return }
  for _ in 0..1 + rng.below(1 + rng.below(20)) {
    var at = played.size - 1 - rng.below(1 + rng.below(played.size))
    if rng.chance(0.15) {
      played.push(Match { ..played[at], line: played.size, known_winner: none, known_stage: none })
      at = played.size - 1
    }

    if rng.chance(0.5) {
      played[at].known_winner = if rng.chance(0.5) { :home } else { :away }
    } else {
      played[at].known_stage = KnownStage.all[rng.below(4)]
    }
  }
}

fn unplaced_count(found: Tournament) -> Int {
  found.leftovers.count(it => it.reason == :no_structure)
}

fn shows_losing(found: Tournament, name: Text) -> Bool {
  found.places.any(
    place => place.shape is :tie(tie)
      and tie.entrants.has(name)
      and tie.winner is some(winner)
      and winner != name
  )
}

// Whether a side meets a newcomer more than three days after all the rest, and the notes change
// whether it's shown losing a tie before that. Rule 13 then decides what's left over.
fn notes_decide_late_match(noted: [Match], plain: [Match], found: Tournament) -> Bool {
  unplaced = found.leftovers.filter(it => it.reason == :no_structure).map(it => it.played)
  var rest = (found.places.flat_map(place => place.matches) + unplaced).sorted_by(m => m.date)
  while rest.pop() is some(last) and rest.last() is some(previous) {
    if time.days_between(previous.date, last.date) <= 3 { break }
    [regular] = [last.home, last.away].filter(name => rest.any(m => plays(m, name))) else break
    is_beaten = [noted, plain].map(rows => {
      before = recovery.recover(rows.filter(m => m.date < last.date), recovery.Rules {})
      before.tournaments.any(it => shows_losing(it, regular))
    })

    if is_beaten[0] != is_beaten[1] { return true }
  }

  false
}

fn check_noted(take played: List<Match>, edit rng: random.Rng) {
  add_notes(edit played, edit rng)
  check(played, edit rng)

  // The same rows, with only the friendlies that no copy contradicts
  friendlies = played.map(m => {
    stages = Set.of(played.filter(it => is_copy(it, m)).filter_map(it => it.known_stage))
    is_friendly = stages.keys() == [:friendly]
    Match { ..m, known_winner: none, known_stage: if is_friendly { :friendly } else { none } }
  })

  plain = recovery.recover(friendlies, recovery.Rules {}).tournaments
  for at, found in recovery.recover(played, recovery.Rules {}).tournaments {
    expect unplaced_count(found) <= unplaced_count(plain[at])
      or notes_decide_late_match(played, friendlies, found)
    expect found.leftovers.filter(it => it.reason != :no_structure).map(it => it.played.line)
      == plain[at].leftovers.filter(it => it.reason != :no_structure).map(it => it.played.line)

    // A tie of several matches that scores decided keeps its winner.
    for place in plain[at].places.filter(it => it.matches.size > 1) {
      :tie(before) = place.shape else continue
      lines = place.matches.map(m => m.line)
      same = found.places.first_where(it => it.matches.map(m => m.line) == lines) else continue
      if before.decided_by == :scores {
        expect same.shape is :tie(after) and after.winner == before.winner
      }
    }
  }
}

fn check_noted_tournament(seed: Int) {
  var rng = random.new(seed)
  var played = match seed % 4 {
    0 => Simulation(seed).played
    1 => Simulation.with_places(seed).played
    2 => Simulation.with_rematches(seed).played
    else => Simulation.with_placement_group(seed).played
  }

  times = rng.below(4)
  damage(edit played, times, edit rng)
  check_noted(played, edit rng)
}

fn check_noted_results(seed: Int) {
  var rng = random.new(seed)
  (entrants, days, count) = (2 + rng.below(14), 1 + rng.below(60), rng.below(30))
  played = draw_results(edit rng, entrants, days, count)
  check_noted(played, edit rng)
}

test "the rules hold for damaged tournaments with random notes" (seed: u32) {
  set_time_limit(120s)
  check_noted_tournament(seed)
}

test "the rules hold for random results with random notes" (seed: u32) { check_noted_results(seed) }

test "the rules hold where a note has someone play for a higher place than its ties earned" {
  check_noted_results(3241)
  check_noted_tournament(4073)
}

// Rule 13. Adds up to three matches in turn, each between a side that's shown losing a tie and a
// newcomer, and some with a duplicate row. Each has to be left over, and change nothing else.
fn check_later_friendlies(take played: List<Match>, edit rng: random.Rng) {
  for turn in 0..3 {
    [before] = recovery.recover(played, recovery.Rules {}).tournaments else return
    beaten = played.flat_map(m => [copy m.home, copy m.away]).filter(it => shows_losing(before, it))
    var sides: [Text; 2] = [rng.choice(beaten) else return, "newcomer-{turn}"]
    rng.shuffle(edit sides)
    friendly = Match {
      line: played.size,
      date: before.last_date.plus_days(4 + rng.below(1 + rng.below(100)))
        else panic("the day is in the calendar"),
      home: sides[0],
      away: sides[1],
      home_score: u32(rng.below(2)),
      away_score: u32(rng.below(2)),
    }

    var added: List<Leftover> = [Leftover { reason: :no_structure, played: friendly }]
    if rng.chance(0.2) {
      added.push(Leftover {
        reason: :duplicate,
        played: Match { ..friendly, line: played.size + 1 },
      })
    }

    played.extend(added.map(it => it.played))
    years = Set.of([before.first_date.year, friendly.date.year]).map(year => "{year}").join("-")
    expect recovery.recover(played, recovery.Rules {}).tournaments == [
      Tournament {
        ..before,
        name: "Tournament {years}",
        last_date: friendly.date,
        leftovers: before.leftovers + added,
      },
    ]
    check(played, edit rng)
  }
}

test "a beaten side's later friendly changes nothing else, whatever came before it" (seed: u32) {
  set_time_limit(120s)
  var rng = random.new(seed)
  (entrants, count) = (2 + rng.below(10), 1 + rng.below(12))
  var played = match seed % 5 {
    0 => Simulation(seed).played
    1 => Simulation.with_places(seed).played
    2 => Simulation.with_placement_group(seed).played
    3 => Simulation.with_mixed_rounds(seed, top_score: 1).played
    else => draw_results(edit rng, entrants, 30, count)
  }

  times = rng.below(3)
  damage(edit played, times, edit rng)
  if rng.chance(0.3) { add_notes(edit played, edit rng) }
  check_later_friendlies(played, edit rng)
}
