// Finds placement matches, which are played by entrants who went out at the same point.
import ./bracket { Bracket, exit }
import ./company
import ./ordinals { ordinal }
import ./phases { Phase, TieId }
import ./rounds { Round }
import ./runs { Role }
import ./schedule { Entrant }
import ./ties { Tie }

// The final positions that someone can still finish in, such as 5th to 8th.
pub data Band { first: Int, size: Int }

fn Band.end(self) -> Int { @first + @size }

fn Band.contains(self, other: Band) -> Bool { @first <= other.first and other.end() <= @end() }

fn Band.joined_to(self, other: Band) -> Band {
  first = min(@first, other.first)
  Band { first, size: max(@end(), other.end()) - first }
}

fn Band.upper_half(self) -> Band { Band { first: @first, size: @size - @size / 2 } }

fn Band.lower_half(self) -> Band { Band { first: @upper_half().end(), size: @size / 2 } }

pub fn Band.name(self) -> Text {
  if @size > 2 { return "Places {@first}-{@end() - 1}" }
  if @first == 3 { "Third place" } else { "{ordinal(@first)} place" }
}

pub data Placement { tie: TieId, band: Band, went_on: Entrant? = none }

data Standing {
  band: Band,
  after: TieId?,  // The entrant's last tie, or none if it comes straight from a group
}

// Those who went out in the groups, by their positions there. A missing tie's unknown loser has a
// place in the bracket already, and is taken to be the best of those who weren't seen again.
fn out_in_groups(phase: Phase, tree: Bracket) -> List<Entrant> {
  inside = tree.entrants_at(exit)
  var out = phase.origins.keys().filter(entrant => not inside.has(entrant))
  out.sort_by(entrant => phase.origins[entrant].position)

  unknown = tree.tree_at(exit)
    .sum(id => tree.nodes[id].slots.count(slot => slot.entrant is none and slot.feeder is none))
  lowest = inside.filter_map(entrant => phase.origins.get(entrant)?.position).max() else 0
  seen = Set.of(phase.ties.flat_map(tie => [tie.sides[0], tie.sides[1]]))
  unseen = out.filter(it => not seen.has(it) and phase.origins[it].position <= lowest)
  losers = Set.of(unseen.first_items(unknown))
  out.filter(entrant => not losers.has(entrant))
}

fn standings_after_bracket(phase: Phase, tree: Bracket, rounds: [Round]) -> Map<Entrant, Standing> {
  var last_ties = Map<Entrant, TieId>(), bands = Map<Entrant, Band>(), first = 2
  for to_go, round in rounds {
    for id in round.nodes {
      node = tree.nodes[id]
      for entrant in node.slots.filter_map(slot => slot.entrant) {
        _ = bands.get_or_insert(entrant, Band {
          first,
          size: if to_go == 0 { 0 } else { round.nodes.size },
        })

        if node.tie is some(tie) { _ = last_ties.get_or_insert(entrant, tie) }
      }
    }

    first += round.nodes.size
  }

  // Those who went out in the groups come next.
  if rounds.is_empty() { first = 1 }
  for equals in out_in_groups(phase, tree).chunks_by(entrant => phase.origins[entrant].position) {
    for entrant in equals { bands[entrant] = Band { first, size: equals.size } }
    first += equals.size
  }

  // A note puts its two entrants in the tournament, even if they have no other match.
  if phase.noted(:third_place) is some(id) {
    for side in phase.ties[id].sides { _ = bands.get_or_insert(side, third_place) }
  }

  Map.of_pairs(
    bands.map((entrant, band) => (entrant, Standing { band, after: last_ties.get(entrant) }))
  )
}

// The positions that two entrants can play for.
fn band_at_stake(a: Standing, b: Standing, has_final: Bool) -> Band? {
  if a.band.contains(b.band) { return b.band }
  if b.band.contains(a.band) { return a.band }

  // Groups also cross over, with the third in one against the fourth in another.
  first = min(a.band.first, b.band.first)
  size = a.band.size + b.band.size
  are_adjacent = first + size == max(a.band.end(), b.band.end())
  if has_final and are_adjacent and a.after is none and b.after is none {
    Band { first, size }
  } else {
    none
  }
}

const third_place = Band { first: 3, size: 2 }

// A note gives a tie a band wherever its sides went out, unless one is a finalist.
fn band_of(tie: Tie, a: Standing, b: Standing, has_final: Bool) -> Band? {
  if not tie.is_vouched_for() { return band_at_stake(a, b, has_final) }
  either = a.band.joined_to(b.band)
  if tie.noted_stage == :third_place and either.first >= 3 { return third_place }
  band_at_stake(a, b, has_final) else either
}

fn follow_losers(phase: Phase, roles: [Role], tree: Bracket, rounds: [Round]) -> List<Placement> {
  var standings = standings_after_bracket(phase, tree, rounds), found = List<Placement>()
  between_losers = List
    .filled_by(phase.ties.size, id => TieId(id))
    .filter(
      id => roles[id] is not :stray
        and phase.ties[id].sides.all(
          side => standings.get(side) is some(it) and (it.after else -1) < id
        )
    )
  noted_third = phase.noted(:third_place)
  winners = company.winners(phase, between_losers)
  for id in between_losers {
    tie = phase.ties[id]
    (a, b) = (standings[tie.sides[0]], standings[tie.sides[1]])
    band = band_of(tie, a, b, not rounds.is_empty()) else continue
    if band.size < 2 or band.first < 3 { continue }
    if band == third_place and noted_third is some(noted) and noted != id { continue }

    for side in tie.sides {
      standings[side] = match winners.get(id) {
        some(winner) => Standing {
          band: if winner == side { band.upper_half() } else { band.lower_half() },
          after: id,
        }
        none => Standing { band, after: id }
      }
    }

    found.push(Placement { tie: id, band })
  }

  found
}

// Two entrants who are out may also just play a friendly. So without a note, either everyone in
// the band takes part, or at least half do and they begin no later than the final.
fn is_organized(phase: Phase, round: [Placement], final_day: Int?) -> Bool {
  size = round[0].band.size
  if round.size >= size / 2 or round.any(it => phase.ties[it.tie].is_vouched_for()) { return true }
  4 * round.size >= size and final_day is some(day) and phase.ties[round[0].tie].first_day() <= day
}

// The side that went on to play for the upper half of the band, which shows who won a level tie.
fn who_went_up(phase: Phase, placement: Placement, found: [List<Placement>]) -> Entrant? {
  upper = try found.first_where(round => round[0].band == placement.band.upper_half())
  [side] = phase.ties[placement.tie].sides.filter(
    side => upper.any(next => next.tie > placement.tie and phase.ties[next.tie].sides.has(side))
  ) else return none
  side
}

// Returns the ties for each band, with the wider bands first, since they lead to the narrower.
pub fn find(phase: Phase, roles: [Role], tree: Bracket, rounds: [Round]) -> List<List<Placement>> {
  if not phase.is_closing() { return [] }
  final_day = rounds.first().map(round => tree.nodes[round.nodes[0]].day)
  found = follow_losers(phase, roles, tree, rounds)
    .group_by(placement => placement.band)
    .values()
    .filter(round => is_organized(phase, round, final_day))
    .sorted_by(round => (-round[0].band.size, round[0].band.first))
  found.map(round => round.map(it => Placement { ..it, went_on: who_went_up(phase, it, found) }))
}

// The best place that each entrant plays for in a tie that a note vouches for.
pub fn noted_places(phase: Phase, found: [List<Placement>]) -> Map<Entrant, Int> {
  var places = Map<Entrant, Int>()
  for round in found {
    for placement in round.filter(it => phase.ties[it.tie].is_vouched_for()) {
      for side in phase.ties[placement.tie].sides {
        places[side] = min(placement.band.first, places.get(side) else placement.band.first)
      }
    }
  }

  places
}
