// Plays out random tournaments, and remembers their true structure. It uses none of the inference.
//
// Tests keep seeds that once found bugs, so a change here mustn't alter what any seed draws.
import random
import ./helpers { on_day }
import ./matches { Match }
import ./ordinals { ordinal }

pub type Decider = shoot_out | replay | two_legs | best_of_three

pub data Design {
  group_count: Int,  // In the first group stage
  group_size: Int,
  group_legs: Int,
  field: Int,  // How many are in the knockout
  decider: Decider,
  has_third_place: Bool,
  has_lower_places: Bool = false,  // Whether the losers before the semi-finals play on too
  is_one_a_day: Bool,  // Otherwise a round's matches share a day.
  top_score: Int = 3,  // The lower it is, the more matches are drawn.
  is_one_sided: Bool = false,  // Whether each group goes to form, so that nobody is level on points
}

// Where a match truly belongs. Matches with the same `place` are in one group or tie.
pub data Truth { stage: Text, place: Int }

pub type Simulation {
  rng: random.Rng,
  pub design: Design,
  pub played: List<Match> = [],
  pub truths: List<Truth> = [],  // There's one for each match, whose line is its position here.
  pub byes: Int = 0,
  pub level_rounds: Set<Text> = Set(),  // The stages in which every tie was level
  pub winners: Map<Int, Text> = Map(),  // Who won each tie, by its place
  day: Int = 1,
  place_count: Int = 0,
  tables: List<List<Text>> = [],   // The latest groups' entrants, from first to last
  points: Map<Text, Int> = Map(),  // From the same groups
}

pub fn Simulation.truth_of(self, m: Match) -> Truth { @truths[m.line] }

pub fn Simulation.stage_of(self, m: Match) -> Text { @truths[m.line].stage }

pub fn Simulation.place_of(self, m: Match) -> Int { @truths[m.line].place }

pub fn Simulation.matches_in(self, stage: Str) -> List<Match> {
  @played.filter(m => @stage_of(m) == stage)
}

// The matches after a tournament's one group stage, which in a cup are all of them.
pub fn Simulation.later_matches(self) -> List<Match> {
  @played.filter(m => @stage_of(m) != "Group stage")
}

pub fn Simulation.first_round(self) -> Text { @stage_of(@later_matches()[0]) }

fn Simulation.play(edit self, home: Str, away: Str, truth: Truth) -> Int {
  (home_score, away_score) = if @design.is_one_sided and truth.stage.starts_with("Group stage") {
    (Int(home < away), Int(away < home))
  } else if @design.decider == :best_of_three {
    (2 * @rng.below(@design.top_score), 2 * @rng.below(@design.top_score) + 1)  // Never a draw
  } else {
    (@rng.below(@design.top_score + 1), @rng.below(@design.top_score + 1))
  }

  @played.push(Match {
    line: @played.size,
    date: on_day(@day),
    home,
    away,
    home_score: u32(home_score),
    away_score: u32(away_score),
  })

  @truths.push(truth)
  if @design.is_one_a_day { @day += 1 }
  home_score - away_score
}

fn Simulation.draw_groups(edit self) -> List<List<Text>> {
  List.filled_by(
    @design.group_count,
    group => List.filled_by(@design.group_size, at => "{@rng.below(100)}-{group}-{at}"),
  )
}

// Those who end level on points are ranked at random.
fn Simulation.play_groups(edit self, stage: Str, take tables: List<List<Text>>) {
  size = tables.first()?.size else @design.group_size
  var points = Map<Text, Int>()

  // Members whose numbers have the same sum can all play on one day.
  for turn in 0..@design.group_legs * size {
    for group, names in tables {
      for a in 0..size {
        b = (turn - a).floor_mod(size)
        if if turn < size { a >= b } else { a <= b } { continue }
        lead = @play(names[a], names[b], Truth { stage, place: @place_count + group })
        points.get_or_insert(names[a], 0) += if lead > 0 { 3 } else { Int(lead == 0) }
        points.get_or_insert(names[b], 0) += if lead < 0 { 3 } else { Int(lead == 0) }
      }
    }

    @day += 3
  }

  @place_count += tables.size
  for edit names in tables {
    @rng.shuffle(edit names)
    names.sort_by(name => -points[name])
  }

  @points = points
  @tables = tables
}

// Returns the winner and the loser of each tie.
fn Simulation.play_round(
  edit self,
  stage: Str,
  pairs: [(Text, Text)],
  decider: Decider,
) -> List<(Text, Text)> {
  first_place = @place_count
  @place_count += pairs.size
  var leads = List.filled(pairs.size, 0)
  for at, (a, b) in pairs {
    leads[at] = @play(a, b, Truth { stage, place: first_place + at })
  }

  @day += 3
  var is_split = List.filled(pairs.size, false)  // Whether each side has won a match
  for at, (a, b) in pairs {
    if decider is :two_legs | :best_of_three or (decider == :replay and leads[at] == 0) {
      second = @play(b, a, Truth { stage, place: first_place + at })
      is_split[at] = second.sign() * leads[at].sign() > 0
      leads[at] -= second
    }
  }

  @day += 3
  if decider == :best_of_three {
    for at, (a, b) in pairs {
      if is_split[at] {
        leads[at] = @play(a, b, Truth { stage, place: first_place + at })
      }
    }

    @day += 3
  }

  if leads.all(lead => lead == 0) { _ = @level_rounds.add(stage) }
  outcomes = List.filled_by(pairs.size, at => {
    (a, b) = pairs[at]
    if leads[at] > 0 or (leads[at] == 0 and @rng.chance(0.5)) { (a, b) } else { (b, a) }
  })

  for at, (winner, _) in outcomes { @winners[first_place + at] = winner }
  outcomes
}

// The match with all that its organizers could note on it.
pub fn Simulation.with_notes(self, m: Match) -> Match {
  truth = @truth_of(m)
  winner = @winners.get(truth.place) else {
    if m.home_score == m.away_score { return m }
    return Match { ..m, known_winner: if m.home_score > m.away_score { :home } else { :away } }
  }

  Match {
    ..m,
    known_winner: if winner == m.home { :home } else { :away },
    known_stage: match truth.stage {
      "Final" => :final
      "Third place" => :third_place
      else => :knockout
    },
  }
}

fn round_name(field: Int) -> Text {
  match field {
    2 => "Final"
    4 => "Semi-finals"
    8 => "Quarter-finals"
    else => "Round of {field}"
  }
}

// The best seed meets the worst in each round, and the best have the byes.
fn Simulation.play_knockout(edit self, take seeds: List<Text>) {
  var size = 2, losers = List<Text>()
  while size < seeds.size { size *= 2 }
  @byes = size - seeds.size
  while size >= 2 {
    if size == 2 and @design.has_third_place and losers is [a, b] {
      _ = @play_round("Third place", [(a, b)], :shoot_out)
    }

    byes = size - seeds.size
    pairs = List.filled_by(
      size / 2 - byes,
      at => (copy seeds[byes + at], copy seeds[seeds.size - 1 - at]),
    )
    outcomes = @play_round(round_name(size), pairs, @design.decider)
    seeds = seeds[..byes] + outcomes.map(outcome => outcome.0)
    losers = outcomes.map(outcome => outcome.1)
    if size > 4 and @design.has_lower_places {
      @play_for_places([Pool { first: seeds.size + 1, entrants: losers }])
    }

    size /= 2
  }
}

// The groups' winners, then their runners-up, and so on down to this position.
fn top_of(tables: [List<Text>], depth: Int) -> List<Text> {
  List.filled_by(depth, at => tables.map(names => names[at])).flat_map(names => names)
}

// With no field, it's a cup of any size.
fn random_design(edit rng: random.Rng, group_count: Int, field: Int?) -> Design {
  Design {
    group_count,
    group_size: 3 + rng.below(4),
    group_legs: 1 + rng.below(2),
    field: field else (3 + rng.below(30)),
    decider: Decider.all[rng.below(3)],
    has_third_place: rng.chance(0.5),
    is_one_a_day: rng.chance(0.5),
  }
}

// Begins a tournament, and plays any groups that its design has. It goes on with a copy of `rng`.
fn after_groups(rng: random.Rng, design: Design, stage: Str = "Group stage") -> Simulation {
  var simulation = Simulation { rng, design }
  drawn = simulation.draw_groups()
  simulation.play_groups(stage, drawn)
  simulation
}

// The knockout's entrants, best first: as many from the top of each group, or else new ones.
fn Simulation.seeds(self, edit rng: random.Rng) -> List<Text> {
  if @tables.is_empty() {
    return List.filled_by(@design.field, at => "{rng.below(100)}-{at}")
  }

  top_of(@tables, @design.field / @tables.size)
}

fn groups_and_knockout(take rng: random.Rng, design: Design) -> Simulation {
  var simulation = after_groups(rng, design)
  seeds = simulation.seeds(edit rng)
  simulation.play_knockout(seeds)
  simulation
}

pub fn Simulation.new(seed: Int) -> Simulation {
  var rng = random.new(seed)
  group_count = [0, 0, 1, 2, 4, 8][rng.below(6)]
  design =
    random_design(edit rng, group_count, if group_count == 0 { none } else { group_count * 2 })
  groups_and_knockout(rng, design)
}

// One group whose top four or eight go on, or two whose top three do, with byes for their winners.
// The groups go to form, and the knockout has single matches.
pub fn Simulation.with_rematches(seed: Int) -> Simulation {
  var rng = random.new(seed)
  (group_count, depth) = [(1, 4), (1, 8), (2, 3)][rng.below(3)]
  design = Design {
    ..random_design(edit rng, group_count, group_count * depth),
    group_size: max(depth, 4) + rng.below(3),
    decider: :shoot_out,
    is_one_sided: true,
  }

  groups_and_knockout(rng, design)
}

// The best in the groups skip the first round. The groups go to form, and ties are hardly ever
// level.
pub fn Simulation.with_byes(seed: Int) -> Simulation {
  var rng = random.new(seed)
  (group_count, depth) = [(1, 6), (2, 3), (2, 3), (2, 6), (4, 3), (8, 3)][rng.below(6)]
  design = Design {
    ..random_design(edit rng, group_count, group_count * depth),
    group_size: max(depth, 4) + rng.below(2),
    top_score: 1_000_000,
    is_one_sided: true,
  }

  groups_and_knockout(rng, design)
}

// The losers of every round play for places. Any groups go to form, and no tie is level. Where
// there are byes, the first round has four ties or eight.
pub fn Simulation.with_losers_playing_on(seed: Int) -> Simulation {
  var rng = random.new(seed)
  (group_count, field) = [
    (0, 8),
    (0, 16),
    (0, 32),
    (1, 8),
    (2, 8),
    (4, 8),
    (4, 16),
    (2, 12),
    (4, 12),
    (8, 24),
  ][seed % 10]
  depth = field / max(group_count, 1)
  design = Design {
    ..random_design(edit rng, group_count, field),
    group_size: max(depth, 4) + rng.below(2),
    has_third_place: true,
    has_lower_places: true,
    top_score: 1_000_000,
    is_one_sided: true,
  }

  groups_and_knockout(rng, design)
}

// Each round is the best of three matches, and the losers may play on. Any groups go to form.
pub fn Simulation.with_play_offs(seed: Int) -> Simulation {
  var rng = random.new(seed)
  (group_count, field) = [(0, 4), (0, 8), (0, 16), (2, 4), (4, 8)][rng.below(5)]
  design = Design {
    ..random_design(edit rng, group_count, field),
    decider: :best_of_three,
    has_lower_places: rng.chance(0.5),
    top_score: 1_000_000,
    is_one_sided: true,
  }

  groups_and_knockout(rng, design)
}

// Groups of four and of three that begin on one day, and whose top one or two go on.
pub fn Simulation.with_uneven_groups(seed: Int) -> Simulation {
  var rng = random.new(seed)
  (fours, threes) = [(1, 1), (1, 1), (3, 1), (2, 2)][rng.below(4)]
  depth = 1 + rng.below(2)
  design = Design {
    ..random_design(edit rng, fours + threes, (fours + threes) * depth),
    group_size: 4,
    group_legs: 1,
    is_one_a_day: false,
  }

  var simulation = Simulation { rng, design }
  drawn = simulation.draw_groups()
  simulation.play_groups("Group stage", drawn[fours..].map(names => copy names[..3]))
  small = copy simulation.tables
  simulation.day = 1
  simulation.play_groups("Group stage", copy drawn[..fours])
  simulation.play_knockout(top_of(simulation.tables + small, depth))
  simulation
}

// Groups whose top two go on, with the best of the third-placed to fill the bracket.
pub fn Simulation.with_best_thirds(seed: Int) -> Simulation {
  var rng = random.new(seed)
  (group_count, field) = [(3, 8), (6, 16), (7, 16), (12, 32)][rng.below(4)]
  design = random_design(edit rng, group_count, field)
  var simulation = after_groups(rng, design)
  thirds = simulation.tables.map(names => names[2]).sorted_by(name => -simulation.points[name])
  simulation.play_knockout(top_of(simulation.tables, 2) + thirds[..field - 2 * group_count])
  simulation
}

// The first groups lead to more groups, as in the World Cups of 1950, 1974 and 1982. Each row has
// how many groups there are and how many go on from each, for the first stage and then the second.
const two_stage_formats: List<(Int, Int, Int, Int)> = [
  (4, 1, 1, 0),
  (2, 2, 1, 2),
  (3, 2, 1, 0),
  (4, 2, 2, 1),
  (4, 2, 2, 2),
  (6, 2, 4, 1),
  (8, 2, 4, 2),
]

pub fn Simulation.with_second_groups(seed: Int) -> Simulation {
  var rng = random.new(seed)
  (group_count, depth, second_count, second_depth) =
    two_stage_formats[rng.below(two_stage_formats.size)]
  design = random_design(edit rng, group_count, second_count * second_depth)
  var simulation = after_groups(rng, design, "Group stage 1")

  // Two from one group only meet again if there's just one group to go to.
  var redrawn = List.filled(second_count, List<Text>())
  for group, names in simulation.tables {
    for at in 0..depth {
      redrawn[(group * depth + at) % second_count].push(names[(group + at) % depth])
    }
  }

  simulation.play_groups("Group stage 2", redrawn)
  if second_depth > 0 {
    simulation.play_knockout(top_of(simulation.tables, second_depth))
  }

  simulation
}

// Some who are out play a group, while the others play for the title. They came last in the groups,
// or lost in the first round.
pub fn Simulation.with_placement_group(seed: Int) -> Simulation {
  var rng = random.new(seed)
  group_count = [0, 4, 8][rng.below(3)]
  design = random_design(edit rng, group_count, max(8, 2 * group_count))
  var simulation = after_groups(rng, design)
  var seeds = simulation.seeds(edit rng)
  var out = simulation.tables.map(names => names[names.size - 1])
  if group_count == 0 or rng.chance(0.5) {
    pairs = List.filled_by(seeds.size / 2, at => (copy seeds[at], copy seeds[seeds.size - 1 - at]))
    outcomes = simulation.play_round(round_name(seeds.size), pairs, design.decider)
    seeds = outcomes.map(outcome => outcome.0)
    out = outcomes.map(outcome => outcome.1)
  }

  start = simulation.day
  simulation.day += rng.below(5)
  simulation.play_knockout(seeds)
  simulation.day = start + rng.below(20)
  simulation.play_groups("Placement groups", [out])
  simulation
}

// Entrants who play each other for the places from `first` on, in the order of their seeding.
data Pool { first: Int, entrants: List<Text> }

fn Pool.stage(self) -> Text {
  if @first == 1 { return round_name(@entrants.size) }
  if @entrants.size > 2 { return "Places {@first}-{@first + @entrants.size - 1}" }
  if @first == 3 { "Third place" } else { "{ordinal(@first)} place" }
}

// Plays a pool's next round, and returns its winners and its losers.
fn Simulation.divide(edit self, pool: Pool, decider: Decider) -> [Pool; 2] {
  size = pool.entrants.size
  pairs =
    List.filled_by(size / 2, at => (copy pool.entrants[at], copy pool.entrants[size - 1 - at]))
  outcomes = @play_round(pool.stage(), pairs, decider)
  [
    Pool { first: pool.first, entrants: outcomes.map(outcome => outcome.0) },
    Pool { first: pool.first + size / 2, entrants: outcomes.map(outcome => outcome.1) },
  ]
}

// Each round divides a pool into its winners and its losers, until everyone has a place. The lower
// places are played for first, so the final is the last match.
fn Simulation.play_for_places(edit self, take pools: List<Pool>) {
  while pools.map(pool => pool.entrants.size).max() is some(size) and size >= 2 {
    playing = pools.filter(pool => pool.entrants.size == size).sorted_by(pool => -pool.first)
    pools.retain(pool => pool.entrants.size < size)
    for pool in playing { pools.extend(@divide(pool, @design.decider)) }
  }
}

// Each pool takes the next position or two from every group. The last few may not play on.
fn Simulation.pools_after_groups(edit self) -> List<Pool> {
  var pools = List<Pool>(), taken = 0
  while pools.is_empty() or @rng.chance(0.9) {
    depth = if @tables.size == 1 { 2 } else { 1 + @rng.below(2) }
    if taken + depth > @design.group_size { break }
    var entrants = List<Text>()
    for position in taken..taken + depth { entrants.extend(@tables.map(names => names[position])) }
    pools.push(Pool { first: taken * @tables.size + 1, entrants })
    taken += depth
  }

  pools
}

// A tournament that plays for the lower places too.
pub fn Simulation.with_places(seed: Int, is_one_sided: Bool = false) -> Simulation {
  var rng = random.new(seed)
  design = Design {
    group_count: [0, 1, 2, 2, 4][rng.below(5)],
    group_size: 3 + rng.below(4),
    group_legs: 1 + rng.below(2),
    field: [4, 8, 16, 32][rng.below(4)],
    decider: if rng.chance(0.5) { :shoot_out } else { Decider.all[rng.below(3)] },
    has_third_place: true,
    is_one_a_day: rng.chance(0.5),
    top_score: 1 + rng.below(3),
    is_one_sided,
  }

  var simulation = after_groups(rng, design)
  simulation.play_for_places(
    if design.group_count == 0 {
      [Pool { first: 1, entrants: simulation.seeds(edit rng) }]
    } else {
      simulation.pools_after_groups()
    }
  )
  simulation
}

fn Simulation.last_day(self) -> Int {
  @played.map(m => m.date.day_number() - on_day(0).day_number()).max() else 0
}

// A cup in which each round has its own number of legs, and may begin the day after the last. The
// matches for places come before, between or after those for the title. Any groups go to form.
pub fn Simulation.with_mixed_rounds(seed: Int, top_score: Int) -> Simulation {
  var rng = random.new(seed)
  (group_count, field) = [(0, 4), (0, 4), (0, 8), (0, 16), (2, 4), (4, 8)][rng.below(6)]
  design = Design {
    ..random_design(edit rng, group_count, field),
    has_third_place: true,
    has_lower_places: rng.chance(0.5),
    top_score,
    is_one_sided: true,
  }

  var simulation = after_groups(rng, design)
  var pools: List<Pool> = [Pool { first: 1, entrants: simulation.seeds(edit rng) }]
  while pools[0].entrants.size >= 2 {
    end = simulation.last_day()
    pools = pools.flat_map(pool => {
      simulation.day = end + 1 + simulation.rng.below(if pool.first == 1 { 4 } else { 10 })
      decider: Decider = if simulation.rng.chance(0.5) { :two_legs } else { :shoot_out }
      simulation.divide(pool, decider).filter(it => it.first <= 3 or design.has_lower_places)
    })
  }

  simulation
}
