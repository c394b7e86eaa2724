// Gathers the organizers' notes from a tournament's rows. Duplicate rows share theirs.
import ./matches { Match }
import ./schedule { GameId }

// Every copy of a match that's noted as a friendly, unless another copy is noted as a tie.
pub fn friendlies_in(played: [Match]) -> Set<GameId> {
  var agreed = Set.of(played.filter(m => m.known_stage == :friendly).map(m => m.key()))
  if agreed.is_empty() { return Set() }
  for m in played {
    if m.known_stage is some(stage) and stage != :friendly { _ = agreed.swap_remove(m.key()) }
  }

  var found = Set<GameId>()
  for id, m in played {
    if agreed.has(m.key()) { _ = found.add(id) }
  }

  found
}
