// Chooses the best group that begins with a given game, the seed. Each suggested set of members is
// scored by how many of its games were found, how many are missing, and how many others interrupt
// them.
import ./group_members
import ./groups { Group, max_legs }
import ./schedule { Entrant, GameId, Schedule }

// A possible group. An interruption is any other game that a member plays before its last one here.
data Candidate { group: Group, interruptions: List<GameId> }

fn Candidate.flaws(self) -> Int { @group.missing_count() + @interruptions.size }

// Two groups and the playoffs between them have more flaws than this, if they're read as one.
fn Candidate.is_nearly_flawless(self) -> Bool { 8 * @flaws() <= @group.games.size }

fn Candidate.merit(self) -> Int {
  @group.games.size - @group.missing_count() - 2 * @interruptions.size
}

// With more flaws than this, two groups and the playoffs between them could pass for one group.
fn tolerated_flaws(group: Group) -> Int { max(2, min(group.legs, 2) * group.pair_count() / 4) }

// The members' games from `seed` on, in order, as far as any group of theirs could reach.
fn games_ahead(schedule: Schedule, members: [Entrant], seed: GameId) -> List<GameId> {
  reach = (max_legs + 1) * members.size
  var games = List<GameId>()
  for member in members {
    games.extend(schedule.games_from(member, seed).first_items(reach))
  }

  games.sort()
  games.dedup()
  games
}

// Whether an entrant could have reached the game `next` by way of the game `id`, in a knockout
// after a group that ended with `last`. A friendly against an outsider is no such way.
fn could_lead_to(schedule: Schedule, last: GameId, id: GameId, next: GameId) -> Bool {
  (game, later) = (schedule.games[id], schedule.games[next])
  schedule.games[last].day < game.day
    and [game.home, game.away].all(entrant => schedule.games_of[entrant].size > 1)
    and (game.winner().map(it => it == later.home or it == later.away) else true)
}

// Fills the group with the first meetings of each pair. It ends where its merit is highest, so that
// a later rematch doesn't stand in for a missing game.
fn fill(schedule: Schedule, is_taken: [Bool], ahead: [GameId], take group: Group) -> Candidate {
  var meetings = Map<(Entrant, Entrant), Int>(), interruptions = Set<GameId>()
  var other_games = Map.of(group.members, member => (member, List<GameId>()))
  var best: (Size, Size) = (0, 0)  // How many games and interruptions to keep
  for id in ahead {
    game = schedule.games[id]
    is_fixture = not is_taken[id]
      and other_games.has(game.home)
      and other_games.has(game.away)
      and (meetings.get(game.pair()) else 0) < group.legs
    for entrant in [game.home, game.away] {
      edit pending = other_games.get(entrant) else continue
      if is_fixture { interruptions.extend(replace(edit pending, [])) } else { pending.push(id) }
    }

    if interruptions.size > tolerated_flaws(group) { break }
    if not is_fixture { continue }
    meetings.increment(game.pair())
    group.games.push(id)

    // A game that only makes up for an interruption is kept, unless the two look like a knockout.
    // A group of three is too small to do without it.
    gain = group.games.size - interruptions.size - (best.0 - best.1)
    if gain < 0 { continue }
    is_rematch = gain == 0
      and group.members.size > 3
      and group.games.get(best.0 - 1) is some(last)
      and interruptions.keys()[best.1..].all(other => could_lead_to(schedule, last, other, id))
    if not is_rematch { best = (group.games.size, interruptions.size) }
  }

  group.games.truncate(best.0)
  Candidate { group, interruptions: interruptions.keys().first_items(best.1) }
}

// Whether each member played at least half of its games, including one of the last leg.
fn everyone_took_part(schedule: Schedule, group: Group) -> Bool {
  var played = Map.of(group.members, member => (member, 0))
  for id in group.games {
    for entrant in [schedule.games[id].home, schedule.games[id].away] { played.increment(entrant) }
  }

  opponents = group.members.size - 1
  played.all(
    (_, count) => count >= 2
      and 2 * count >= group.legs * opponents
      and count > (group.legs - 1) * opponents
  )
}

// Whether the same two meet again just before or after this game, as in a tie with legs.
fn has_twin(schedule: Schedule, id: GameId) -> Bool {
  game = schedule.games[id]
  own = schedule.games_of[game.home]
  at = own.partition_point(other => other < id)
  [at - 1, at + 1].any(
    near => own.get(near) is some(other) and schedule.games[other].pair() == game.pair()
  )
}

// Whether these games could be a knockout, in which losers only meet other losers.
fn could_be_knockout(schedule: Schedule, games: [GameId]) -> Bool {
  var has_lost = Map<Entrant, Bool?>()  // After a draw or a single leg, it could be either.
  for id in games {
    game = schedule.games[id]
    (home, away) =
      (has_lost.get_or_insert(game.home, false), has_lost.get_or_insert(game.away, false))
    if home is not none and away is not none and home != away { return false }
    winner = if has_twin(schedule, id) { none } else { game.winner() }
    for entrant in [game.home, game.away] { has_lost[entrant] = winner.map(it => it != entrant) }
  }

  true
}

// The games in which a pair meets for the last time that it should.
fn last_leg(schedule: Schedule, group: Group) -> List<GameId> {
  var meetings = Map<(Entrant, Entrant), Int>(), games = List<GameId>()
  for id in group.games {
    pair = schedule.games[id].pair()
    meetings.increment(pair)
    if meetings[pair] == group.legs { games.push(id) }
  }

  games
}

// Two semi-finals, a final and a third-place match look like a group of four with two gaps, or like
// most of its second leg. Without the third-place match, one friendly makes them a group of three.
fn is_disguised_knockout(schedule: Schedule, candidate: Candidate) -> Bool {
  group = candidate.group
  if group.missing_count() > 0 {
    rematches = last_leg(schedule, group)
    start = rematches.first() else return false

    // If a group's game was lost, the same two seem to meet in the knockout for the first time.
    return [rematches, group.games.filter(id => id >= start)].any(
      games => 4 <= games.size <= group.members.size and could_be_knockout(schedule, games)
    )
  }

  if group.games.size != 3 { return false }
  [other] = candidate.interruptions else return false
  (a, b) = schedule.games[group.games[0]].pair()
  (c, d) = schedule.games[other].pair()
  Set.of([a, b, c, d]).size == 4
    and could_be_knockout(schedule, (group.games[..2] + [other]).sorted())
}

// A group can't rest on gaps or on just three games, and also mix those who have played a group
// with those who haven't. That would be one game from a group that wasn't recognized, and later
// playoffs.
fn mixes_stages(candidate: Candidate, veterans: Set<Entrant>) -> Bool {
  group = candidate.group
  is_weak = group.missing_count() > 0 or (group.games.size == 3 and candidate.flaws() > 0)
  is_weak and 0 < group.members.count(member => veterans.has(member)) < group.members.size
}

fn is_credible(schedule: Schedule, candidate: Candidate) -> Bool {
  candidate.merit() > 0
    and candidate.flaws() <= tolerated_flaws(candidate.group)
    and everyone_took_part(schedule, candidate.group)
    and not is_disguised_knockout(schedule, candidate)
}

// `veterans` are the members of the groups that were found before.
pub fn best_starting_at(
  schedule: Schedule,
  is_taken: [Bool],
  veterans: Set<Entrant>,
  seed: GameId,
) -> Group? {
  var candidates = List<Candidate>()
  for members in group_members.suggest(schedule, seed) {
    ahead = games_ahead(schedule, members, seed)
    for legs in 1..=max_legs {
      candidate = fill(schedule, is_taken, ahead, Group { members, games: [], legs })
      if is_credible(schedule, candidate) and not mixes_stages(candidate, veterans) {
        candidates.push(candidate)
      }
    }
  }

  // A flawless group isn't given up for a much larger one that needs many excuses.
  if candidates.filter(it => it.flaws() == 0).map(it => it.group.members.size).max() is some(size) {
    candidates.retain(it => it.is_nearly_flawless() or it.group.members.size <= size + 1)
  }

  candidates.max_by(it => (it.merit(), -it.flaws()))?.group
}
