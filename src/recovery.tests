import random
import ./helpers { best_place_in, gap_count, recover_one }
import ./matches { Match }
import ./simulated { Design, Simulation }

// Whether each match is in its true stage, with just the others of its true group or tie.
fn agrees(found: Tournament, truth: Simulation) -> Bool {
  var seen = Set<Int>()
  found.leftovers.is_empty() and found.places.all(place => {
    first = place.matches.first() else return true
    expected = truth.truth_of(first)
    seen.add(expected.place)
      and expected.stage == found.stages[place.stage].name
      and place.matches.all(m => truth.truth_of(m) == expected)
  })
}

fn check_exact(truth: Simulation, gaps: Int = 0, extra_byes: Int = 0) {
  found = recover_one(truth.played)
  expect agrees(found, truth) and gap_count(found) == gaps
  expect found.stages.sum(stage => stage.byes.size) == truth.byes + extra_byes

  // Each visit to a place has a link, apart from an entrant's first.
  var visits = Set<(Text, Int)>(), entrants = Set<Text>()
  for m in truth.played {
    entrants.extend([m.home, m.away])
    for name in [m.home, m.away] { visits.add((name, truth.place_of(m))) }
  }

  expect found.links.size == visits.size - entrants.size
}

test "a complete tournament is recovered exactly" (seed: u32) { check_exact(Simulation(seed)) }

fn pair_in(m: Match) -> List<Text> { [m.home, m.away].sorted() }

// Whether a match is between two from one group, who were level at two or three points for a win.
fn is_between_equals(truth: Simulation, m: Match) -> Bool {
  in_groups = truth.matches_in("Group stage")
  records = [m.home, m.away].map(name => in_groups.filter_map(it => {
    lead = Int(it.home_score) - it.away_score
    if it.home == name { lead } else if it.away == name { -lead } else { none }
  }))

  in_groups.any(it => pair_in(it) == pair_in(m)) and [2, 3].any(win => {
    points = records.map(leads => win * leads.count(it => it > 0) + leads.count(it => it == 0))
    points[0] == points[1]
  })
}

// A third can meet its own group's winner. If they were level, and no other tie has begun, NOTES.md
// makes that a play-off. Returns how many ties are like that.
fn rename_play_offs(edit truth: Simulation) -> Int {
  later = truth.later_matches()
  ordinary = later.first_where(m => not is_between_equals(truth, m)) else panic("groups meet")
  early = later
    .group_by(m => truth.place_of(m))
    .values()
    .filter(tie => tie.all(m => m.date < ordinary.date))
  for m in early.flat_map(tie => tie) { truth.truths[m.line].stage = "Group play-off" }
  early.size
}

fn check_best_thirds(seed: Int) {
  var truth = Simulation.with_best_thirds(seed)
  count = rename_play_offs(edit truth)

  // Only a rare bye is shown as a missing tie.
  if 4 * count < truth.design.field {
    check_exact(truth, gaps: count)
  } else {
    check_exact(truth, extra_byes: count)
  }
}

test "a tournament where the best third-placed entrants go on is recovered exactly" (seed: u32) {
  check_best_thirds(seed)
}

test "a first tie between a group's winner and a third who was level with it is a play-off" {
  check_best_thirds(each(703, 3394, 19406))
}

test "a tournament with a second group stage is recovered exactly" (seed: u32) {
  check_exact(Simulation.with_second_groups(seed))
}

test "a tournament where those who are out play a group is recovered exactly" (seed: u32) {
  check_exact(Simulation.with_placement_group(seed))
}

test "a cup whose rounds differ in their legs is recovered exactly, whatever their days" (
  seed: u32,
) {
  check_exact(Simulation.with_mixed_rounds(seed, top_score: 1_000_000))
}

fn check_no_invented_leg(seed: Int) {
  truth = Simulation.with_mixed_rounds(seed, top_score: 3)
  found = recover_one(truth.played)
  for place in found.places {
    :tie(tie) = place.shape else continue

    // After a placement round that's all level, the next ties are listed in it, whatever their
    // legs.
    if found.stages[place.stage].kind == :knockout { expect tie.gaps.is_empty() }
    if tie.winner is some(winner) {
      expect tie.totals[Int(winner == tie.entrants[1])] == max(tie.totals[0], tie.totals[1])
    }
  }
}

test "no leg is invented to send a loser on, in a cup with shoot-outs and mixed rounds" (
  seed: u32,
) {
  check_no_invented_leg(seed)
}

test "a round of 16 keeps the ties that end just before two legs for places" {
  check_exact(Simulation.with_mixed_rounds(1839562256, top_score: 1_000_000))
}

// Plays a group of three in any order, and then two more matches between any different pairs.
test "two matches after a group of three are a knockout just if they could be one" (seed: u32) {
  var rng = random.new(seed), names: List<Text> = ["A", "B", "C"], pairs = List<[Text; 2]>()
  (legs, win_points) = (1 + rng.below(4), u8(2 + rng.below(2)))
  for _ in 0..legs { pairs.extend([["A", "B"], ["A", "C"], ["B", "C"]]) }
  rng.shuffle(edit pairs)
  rng.shuffle(edit names)
  [bye, regular, other] = names else panic("there are three")
  pairs.extend([[regular, other], [regular, bye]])

  var played = List<Match>(), day = 0, points = Map.of(names, name => (copy name, 0))
  for line, pair in pairs {
    (host, scores) = (rng.below(2), [u32(rng.below(3)), u32(rng.below(3))])
    day += 1 + rng.below(6)
    played.push(Match {
      line,
      date: helpers.on_day(day),
      home: pair[host],
      away: pair[1 - host],
      home_score: scores[0],
      away_score: scores[1],
    })

    if line >= 3 * legs { continue }
    for side in 0..2 {
      lead = Int(scores[side]) - scores[1 - side]
      points[pair[(host + side) % 2]] += if lead > 0 { win_points } else { Int(lead == 0) }
    }
  }

  found = recover_one(played, Rules { win_points })
  shown = found.places.map(place => "{place.name} {place.matches.size}").join(", ")
  semi_final = played[3 * legs]
  lead = Int(semi_final.home_score) - semi_final.away_score
  has_won = if semi_final.home == regular { lead > 0 } else { lead < 0 }
  if has_won and points.all((_, own) => own <= points[bye]) {
    expect shown == "Group 1 {3 * legs}, Semi-final 1, Final 1" and gap_count(found) == 0
    expect found.stages[1].byes == [bye]
  } else if legs < 4 {
    expect shown == "Group 1 {played.size}" and gap_count(found) == 1
  }
}

fn recover_without(truth: Simulation, lost: Match) -> Tournament {
  recover_one(truth.played.filter(m => m != lost))
}

// Checks that a lost match is the only gap, and that the rest stay where they were.
fn check_only_gap(truth: Simulation, lost: Match) {
  found = recover_without(truth, lost)
  expect agrees(found, truth) and gap_count(found) == 1
}

// Whether the other results can show where a lost match was. They can't in a cup with byes, where
// its loser may have no other match, or after a single group, where the final can stand in for it.
fn leaves_a_trace(design: Design) -> Bool {
  design.group_count >= 2 or (design.group_count == 0 and [8, 16, 32].has(design.field))
}

// Some losses look just like another format: a replay's like a shoot-out, a first-round match's
// like a bye, and those of the last stages like a shorter tournament.
fn must_show_gap(truth: Simulation, lost: Match) -> Bool {
  stage = truth.stage_of(lost)
  stage == "Group stage" or (truth.design.decider == :shoot_out and stage == "Semi-finals")
}

test "without any one match before the final, the rest stay where they were" {
  set_time_limit(120s)
  truth = Simulation(each(0..150))
  if not leaves_a_trace(truth.design) { return }
  for lost in truth.played.first_items(10) + truth.played.last_items(30) {
    if truth.stage_of(lost) == "Final" { continue }
    found = recover_without(truth, lost)
    expect agrees(found, truth) and gap_count(found) <= 1
    if must_show_gap(truth, lost) { expect gap_count(found) == 1 }
  }
}

test "after a single group, a tie that's lost before the final leaves the rest where they were" {
  truth = Simulation.with_rematches(each(0..150))
  if truth.design.group_count > 1 { return }
  for lost in truth.played {
    if truth.stage_of(lost) is not "Quarter-finals" | "Semi-finals" { continue }
    found = recover_without(truth, lost)

    // Only the group's winner could have earned a bye in its place.
    byes = found.stages.flat_map(stage => stage.byes)
    expect agrees(found, truth) and gap_count(found) + byes.size == 1
    expect byes.all(name => name == tables_in(found)[0][0].entrant)
  }
}

// Loses every match of a tie, and checks that it's the only gap, in its true round, and that the
// rest stay where they were. Returns who is named in it.
fn check_lost_tie(truth: Simulation, lost: Match) -> List<Text> {
  played = truth.played.filter(m => truth.truth_of(m) != truth.truth_of(lost))
  found = recover_one(played)
  expect agrees(found, truth) and gap_count(found) == 1
  gap = found.places.first_where(place => place.matches.is_empty()) else panic("a tie is missing")
  expect found.stages[gap.stage].name == truth.stage_of(lost)
  expect found.links.all(link => link.from != gap.id and link.to != gap.id)
  :missing(tie) = gap.shape else panic("it has no matches")
  tie.entrants.filter_map(name => name).sorted()
}

test "after groups, a tie that's lost between the first round and the final is never a bye" {
  truth = Simulation.with_byes(each(0..100))
  later = truth.later_matches()
  first_round = truth.first_round()
  for lost in later {
    stage = truth.stage_of(lost)
    if stage is "Final" | "Third place" or stage == first_round { continue }

    // Its entrants are known by their other ties.
    others = later.filter(m => truth.truth_of(m) != truth.truth_of(lost))
    known = pair_in(lost).filter(name => others.any(m => pair_in(m).has(name)))

    // A round is only named by its size if all who were in it are known.
    var expected = copy truth
    for edit it in expected.truths {
      if known.size < 2 and it.stage == first_round and first_round.starts_with("Round of") {
        it.stage = "Round 1"
      }
    }

    expect check_lost_tie(expected, lost) == known
  }
}

test "if every round's losers play for places, any lost tie is shown with both of its entrants" {
  truth = Simulation.with_losers_playing_on(each(0..60))
  for lost in truth.played {
    stage = truth.stage_of(lost)
    if stage is "Group stage" | "Final" or best_place_in(stage) > 1 { continue }
    expect check_lost_tie(truth, lost) == pair_in(lost)
  }
}

test "a lost tie names both entrants beside a level tie, however late the losers play for places" {
  var truth = Simulation.with_losers_playing_on(each(0..40))
  if truth.design.field > 16 or truth.design.decider == :two_legs { return }
  delay = each(0, 15, 30, 100)
  for m in truth.played.filter(it => best_place_in(truth.stage_of(it)) > 3) {
    truth.played[m.line].date = m.date.plus_days(delay) else panic("the day is in the calendar")
  }

  round = truth.matches_in(truth.first_round())
  for level in round {
    var changed = copy truth
    changed.played[level.line].away_score = level.home_score
    for lost in round.filter(m => m != level) {
      expect check_lost_tie(changed, lost) == pair_in(lost)
    }
  }
}

test "a lost tie names both entrants if the first round's losers play a group" {
  truth = Simulation.with_placement_group(each(0..100))
  lower = truth.matches_in("Placement groups")
  for lost in truth.matches_in(truth.first_round()) {
    if not lower.any(m => pair_in(m).any(name => pair_in(lost).has(name))) { continue }
    expect check_lost_tie(truth, lost) == pair_in(lost)
  }
}

test "a lost tie whose loser plays no other doesn't change what the lower places are" {
  var truth = Simulation.with_places(each(0..300), is_one_sided: true)
  if truth.design.group_count < 2 or not truth.level_rounds.is_empty() { return }
  later = truth.later_matches()
  first = later.first_where(m => best_place_in(truth.stage_of(m)) == 1) else panic("one is")
  round = truth.stage_of(first)
  if round == "Final" { return }

  // Only those who went out in the groups play for places.
  field = Set.of(later.filter(m => truth.stage_of(m) == round).flat_map(m => pair_in(m)))
  truth.played = truth.played.filter(m => not (2 <= best_place_in(truth.stage_of(m)) <= field.size))
  for lost in later.filter(m => truth.stage_of(m) == round) {
    expect check_lost_tie(truth, lost).size == 1
  }
}

test "a rematch in the knockout isn't counted in the group, unless it comes straight after it" {
  truth = Simulation.with_rematches(each(0..150))
  later = truth.later_matches()
  for at, rematch in later {
    if not later[..at].any(m => pair_in(m).any(name => pair_in(rematch).has(name))) { continue }
    lost = truth.played.first_where(m => pair_in(m) == pair_in(rematch)) else panic("they met")
    if later.has(lost) { continue }
    check_only_gap(truth, lost)
  }
}

test "a rematch in the knockout isn't counted in the group once two other members have met again" {
  truth = Simulation.with_rematches(each(0..150))
  later = truth.later_matches()
  if truth.design.group_count > 1 { return }
  for rematch in later {
    has_begun = later.any(
      m => m.date <= rematch.date and not pair_in(m).any(name => pair_in(rematch).has(name))
    )
    if not has_begun { continue }
    lost = truth.played.first_where(m => pair_in(m) == pair_in(rematch)) else panic("they met")
    check_only_gap(truth, lost)
  }
}

fn check_lost_group_match(seed: Int) {
  truth = Simulation.with_second_groups(seed)
  in_groups = truth.played.filter(m => truth.stage_of(m).starts_with("Group stage"))
  lost = in_groups[seed % in_groups.size]

  // Where a group's entrants meet again in the next groups, a match can be taken for the wrong one
  // of the two stages. README.md gives that limit. A rematch in the knockout can fill a gap too.
  meetings = in_groups.group_by(m => pair_in(m)).values()
  if meetings.any(its => its.size > truth.design.group_legs) { return }
  if truth.played.count(m => pair_in(m) == pair_in(lost)) > truth.design.group_legs { return }

  check_only_gap(truth, lost)
}

test "a match that's lost from the first or the second groups is the only gap" (seed: u32) {
  check_lost_group_match(seed)
}

test "a match that's lost from a group of three, beside groups of four, is the only gap" (
  seed: u32,
) {
  truth = Simulation.with_uneven_groups(seed)
  in_groups = truth.matches_in("Group stage")
  threes = in_groups.group_by(m => truth.place_of(m)).values().filter(it => it.size == 3)
  for lost in threes.flat_map(its => its) {
    // A rematch in the knockout can fill a gap, as README.md says.
    if truth.played.count(m => pair_in(m) == pair_in(lost)) > 1 { continue }
    check_only_gap(truth, lost)
  }
}

test "a friendly between two outsiders changes nothing else" {
  truth = Simulation(each(0..300))
  friendly = Match {
    ..truth.played[truth.played.size * each(0..4) / 4],
    line: truth.played.size,
    home: "P",
    away: "Q",
  }

  plain = recover_one(truth.played)
  found = recover_one(truth.played + [friendly])
  expect found
    == Tournament { ..plain, leftovers: [Leftover { reason: :no_structure, played: friendly }] }
}

test "a later friendly with an outsider changes nothing else, however the groups were ranked" {
  truth = Simulation.with_places(each(0..100))
  if truth.design.group_count == 0 or truth.design.group_count > 2 { return }
  plain = recover_one(truth.played)
  date = plain.last_date.plus_days(20) else panic("the day is in the calendar")
  (home_score, away_score) = each((1, 0), (0, 0), (0, 1))
  for home in tables_in(plain).flat_map(rows => rows.map(row => row.entrant)) + ["P"] {
    friendly = Match {
      line: truth.played.size,
      date,
      home,
      away: "Q",
      home_score: u32(home_score),
      away_score: u32(away_score),
    }

    found = recover_one(truth.played + [friendly])
    expect helpers.outline(found) == "{helpers.outline(plain)}; left: {home}vQ"
  }
}

// Whether no tie has a gap, and nothing is left over.
fn is_whole(found: Tournament) -> Bool {
  found.leftovers.is_empty() and found.places.all(place => match place.shape {
    :group(_) => true
    :tie(tie) => tie.gaps.is_empty()
    :missing(_) => false
  })
}

// Whether the matches for the title are in their true rounds, and no others are.
fn title_agrees(found: Tournament, truth: Simulation) -> Bool {
  found.places.all(place => place.matches.all(m => {
    (stage, expected) = (found.stages[place.stage], truth.stage_of(m))
    is_for_a_place = expected.starts_with("Places") or expected.ends_with("place")
    if is_for_a_place { stage.kind == :placement } else { stage.name == expected }
  }))
}

test "however many ties are level, the later matches show who went on for the title" (seed: u32) {
  truth = Simulation.with_places(seed, is_one_sided: true)
  found = recover_one(truth.played)
  expect title_agrees(found, truth) and is_whole(found)
}

test "later matches show who went on for each lower place, unless a whole round is level" (
  seed: u32,
) {
  truth = Simulation.with_places(seed, is_one_sided: true)
  if truth.level_rounds.any(stage => stage.starts_with("Places")) { return }
  expect agrees(recover_one(truth.played), truth)
}

// The best place that each entrant played for. Those who didn't play after the groups have none.
fn stakes(played: [Match], stage_of: fn(Match) -> Text) -> Map<Text, Int> {
  var found = Map<Text, Int>()
  for m in played.filter(it => stage_of(it) != "Group stage") {
    for name in [m.home, m.away] { _ = found.get_or_insert(name, best_place_in(stage_of(m))) }
  }

  found
}

fn tables_in(found: Tournament) -> List<List<report.Row>> {
  found.places.filter_map(place => if place.shape is :group(group) {
    copy group.rows
  } else {
    none
  })
}

// Whether nobody played for a lower place than someone with fewer points in its group did.
fn goes_by_points(
  rows: [report.Row],
  staked: Map<Text, Int>,
  points_of: fn(report.Row) -> Int,
) -> Bool {
  rows.all(
    a => rows.all(
      b => points_of(a) <= points_of(b)
        or (staked.get(a.entrant) else Int.max_value())
          <= (staked.get(b.entrant) else Int.max_value())
    )
  )
}

// Checks that the reading is the true one, or else differs only in which of the sets of entrants
// who played each other was ranked above which. Returns what each entrant is read as playing for.
fn check_places(found: Tournament, truth: Simulation, played: [Match]) -> Map<Text, Int> {
  expect is_whole(found)
  stage_names = Map.of_pairs(
    found.places.flat_map(
      place => place.matches.map(m => (m.line, copy found.stages[place.stage].name))
    )
  )
  staked = stakes(played, m => stage_names[m.line])
  truly = stakes(played, m => truth.stage_of(m))
  if staked == truly and not truth.level_rounds.any(stage => stage.starts_with("Places")) {
    expect agrees(found, truth)
  }

  for name, place in staked {
    expect place == 1 + staked.count((_, other) => other < place)
    expect staked.all((other, its_place) => (its_place == place) == (truly[other] == truly[name]))
  }

  for rows in tables_in(found) {
    expect rows
      .map(row => {
        (
          -row.points,
          staked.get(row.entrant) else Int.max_value(),
          row.conceded - row.scored,
          -row.scored,
        )
      })
      .is_sorted()
  }

  staked
}

test "entrants who are level on points may have been ranked in any order" (seed: u32) {
  truth = Simulation.with_places(seed)
  found = recover_one(truth.played)
  staked = check_places(found, truth, truth.played)
  expect tables_in(found).all(rows => goes_by_points(rows, staked, row => row.points))
}

test "a missing group match may have had any result" (seed: u32) {
  truth = Simulation.with_places(seed)

  // What's left of a smaller group can be taken for a knockout, or be filled by a later match.
  if truth.design.group_count < 2 or truth.design.group_size < 4 { return }
  in_groups = truth.matches_in("Group stage")
  lost = in_groups[seed % in_groups.size]
  played = truth.played.filter(m => m != lost)
  found = recover_one(played)
  staked = check_places(found, truth, played)
  expect found.places.sum(it => if it.shape is :group(group) { group.gaps.size } else { 0 }) == 1

  // The known points will do too, since the match may never have been played.
  for rows in tables_in(found) {
    expect [(3, 0), (1, 1), (0, 3), (0, 0)].any(
      ((home, away)) => goes_by_points(
        rows,
        staked,
        row => row.points
          + Int(row.entrant == lost.home) * home
          + Int(row.entrant == lost.away) * away,
      )
    )
  }
}

// Whether every tie has its true winner.
fn winners_agree(found: Tournament, truth: Simulation) -> Bool {
  found.places.all(place => {
    :tie(tie) = place.shape else return true
    tie.winner == truth.winners[truth.place_of(place.matches[0])]
  })
}

test "a best of three that lost a row goes to its winner, whoever else plays on" (seed: u32) {
  truth = Simulation.with_play_offs(seed)
  for tie in truth.played.group_by(m => truth.place_of(m)).values() {
    stage = truth.stage_of(tie[0])
    if tie.size != 3 or stage is "Group stage" | "Final" or best_place_in(stage) > 1 { continue }
    winner = truth.winners[truth.place_of(tie[0])]
    for lost in tie {
      found = recover_without(truth, lost)
      expect agrees(found, truth) and winners_agree(found, truth)

      // Nothing shows the loss if the winner is ahead without it.
      lead = tie
        .filter(m => m != lost)
        .sum(m => (Int(m.home_score) - m.away_score) * (if m.home == winner { 1 } else { -1 }))
      expect gap_count(found) == Int(lead < 0)
    }
  }
}

fn recover_noted(truth: Simulation, played: [Match]) -> Tournament {
  found = recover_one(played.map(m => truth.with_notes(m)))
  expect found.unfollowed.is_empty() and winners_agree(found, truth)
  found
}

test "true notes on every row are all followed, and give every tie its winner" (seed: u32) {
  truth = match seed % 3 {
    0 => Simulation(seed)
    1 => Simulation.with_places(seed, is_one_sided: true)
    else => Simulation.with_placement_group(seed)
  }

  expect agrees(recover_noted(truth, truth.played), truth)
}

test "with true notes, no rematch fills a group's gap, even straight after the group" {
  truth = Simulation.with_rematches(each(0..60))
  for rematch in truth.later_matches() {
    lost = truth.played.first_where(m => pair_in(m) == pair_in(rematch)) else panic("they met")
    if truth.stage_of(lost) != "Group stage" { continue }
    found = recover_noted(truth, truth.played.filter(m => m != lost))
    expect agrees(found, truth) and gap_count(found) == 1
  }
}

test "with true notes, a lost final names both of its entrants if third place was played for" {
  truth = Simulation(each(0..300))
  if truth.matches_in("Third place").is_empty() { return }
  final = truth.matches_in("Final")
  found = recover_noted(truth, truth.played.filter(m => not final.has(m)))
  expect agrees(found, truth) and gap_count(found) == 1
  expect found.places.any(
    place => place.name == "Final"
      and place.shape is :missing(tie)
      and tie.entrants.filter_map(name => name).sorted() == pair_in(final[0])
  )
}

test "one note for a side that lost on full scores changes nothing, beside true ones" (seed: u32) {
  truth = Simulation(seed)
  right = recover_noted(truth, truth.played)
  decided = right.places.filter(it => it.shape is :tie(tie) and tie.decided_by == :scores)
  if decided.is_empty() { return }
  line = decided[seed % decided.size].matches[0].line
  var played = truth.played.map(m => truth.with_notes(m))
  played[line].known_winner = if played[line].known_winner == :home { :away } else { :home }
  found = recover_one(played)
  expect found.unfollowed.map(it => (it.line, it.column.name)) == [(line, "known_winner")]
  expect found.places.map(it => it.shape) == right.places.map(it => it.shape)
}
