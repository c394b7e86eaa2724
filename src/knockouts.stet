// Reads one phase's knockout in one way, and describes it as named stages and places.
import ./bracket { Bracket, NodeId }
import ./false_byes
import ./formats
import ./friendlies
import ./leftover_ties
import ./lost_finals
import ./missing_ties
import ./phases { Phase }
import ./placements { Placement }
import ./plan { Plan }
import ./play_offs { PlayOff }
import ./report { MissingTie, StageKind }
import ./rounds { Round }
import ./runs { Role }
import ./schedule { Entrant, Game, Schedule }
import ./shapes { Sketch }
import ./standings { Stakes }
import ./ties { Tie }

pub type Knockout {
  schedule: read Schedule,
  phase: Phase,
  play_offs: List<PlayOff>,
  tree: Bracket,
  rounds: List<Round>,
  placements: List<List<Placement>>,
}

// The names of a round, and of one tie in it. `to_go` is how many rounds come after it.
fn Knockout.names_of(self, to_go: Size) -> (Text, Text) {
  number = @rounds.size - to_go
  if not @phase.is_closing() {
    kind = if @phase.origins.is_empty() { "Qualifying" } else { "Intermediate" }
    name = if @rounds.size == 1 { "{kind} round" } else { "{kind} round {number}" }
    return (name, "{name} tie")
  }

  if to_go == 0 { return ("Final", "Final") }
  if to_go == 1 { return ("Semi-finals", "Semi-final") }
  if to_go == 2 { return ("Quarter-finals", "Quarter-final") }
  field = 2 * (@rounds[to_go].nodes.size + @rounds[to_go].byes.size)
  name = if 2.checked_pow(to_go + 1) == field { "Round of {field}" } else { "Round {number}" }
  (name, "{name} tie")
}

// With several ties missing from a round, only the dates hint at who met whom.
fn Knockout.missing_tie(self, id: NodeId, round: Round) -> MissingTie {
  names =
    @tree.nodes[id].slots.map(slot => slot.entrant.map(entrant => copy @schedule.names[entrant]))
  MissingTie {
    entrants: [names[0], names[1]],
    is_pairing_guessed: not names.has(none)
      and round.nodes.any(other => other != id and @tree.nodes[other].tie is none),
  }
}

fn Knockout.ties_at(self, nodes: [NodeId]) -> List<Tie> {
  nodes.filter_map(id => @tree.tie_at(@phase, id).map(tie => copy tie))
}

fn numbered(name: Str, at: Size, count: Size) -> Text {
  if count == 1 { name } else { "{name} {at + 1}" }
}

fn Knockout.add_rounds(self, edit plan: Plan) {
  are_two_legs_customary = formats.favor_two_legs(@ties_at(@tree.tree_at(bracket.exit)))
  var place_of = Map<NodeId, Size>()
  for to_go, round in reverse @rounds {
    (round_name, tie_name) = @names_of(to_go)
    plan.add_stage(round_name, :knockout, round.byes.map(bye => @schedule.names[bye.entrant]))
    played = @ties_at(round.nodes)
    is_two_legged = formats.is_two_legged(played, are_two_legs_customary)
    for at, id in round.nodes {
      name = numbered(tie_name, at, round.nodes.size)
      place_of[id] = if @tree.tie_at(@phase, id) is some(tie) {
        plan.add_tie(name, tie, @tree.who_went_on(@phase, id), is_two_legged)
      } else {
        plan.add_place(name, Sketch.missing(@missing_tie(id, round)), [])
      }

      for feeder in @tree.feeders_of(id) { plan.join(place_of[feeder], place_of[id]) }
    }
  }
}

// Adds a stage of ties that are outside the bracket, each with the side that went on from it.
fn Knockout.add_side_stage(
  self,
  edit plan: Plan,
  name: Str,
  kind: StageKind,
  played: [(Tie, Entrant?)],
) {
  if played.is_empty() { return }
  plan.add_stage(name, kind)
  round = played.map(it => it.0)
  is_two_legged = formats.is_two_legged(
    round,
    formats.favor_two_legs(@ties_at(@tree.tree_at(bracket.exit)) + round),
  )
  for at, (tie, went_on) in played {
    tie_name = if played.size == 1 { name } else { "{name} tie {at + 1}" }
    _ = plan.add_tie(tie_name, tie, went_on, is_two_legged)
  }
}

// With no groups or note to vouch for it, a bracket needs more than one match. It also has to
// explain at least half of its entrants' ties, since any list of results has a few chains of
// winners in it.
fn Knockout.is_credible(self) -> Bool {
  if not @phase.is_closing() or not @phase.origins.is_empty() { return true }
  if @placed_ties().any(tie => tie.is_vouched_for()) { return true }
  played = @ties_at(@tree.tree_at(bracket.exit))
  entrants = @tree.entrants_at(bracket.exit)
  explained = played.size + @placements.sum(round => round.size)
  played.sum(tie => tie.games.size) > 1
    and 2 * explained >= @phase.ties.count(tie => tie.sides.any(side => entrants.has(side)))
}

// Joins the ties into a bracket, and then corrects its shape.
fn shaped_bracket(phase: Phase, roles: [Role]) -> Bracket {
  var tree = bracket.build(phase, roles)

  // A note outranks a guess, so it places the semi-finals before either is taken for an orphan.
  lost_finals.add_after_semi_finals(edit tree, phase)

  // Friendlies are told by the bracket's feeders and rounds, so it needs its orphans back first.
  missing_ties.join_orphans(edit tree, phase, roles)
  friendlies.remove_between_rounds(edit tree, phase)
  friendlies.remove_after_final(edit tree, phase)

  // This is only for an empty bracket, as one may be without its friendlies.
  lost_finals.add_after_groups(edit tree, phase)

  // Orphans and friendlies also make false byes, so this waits until both are dealt with.
  false_byes.replace_with_gaps(edit tree, phase, roles)
  tree
}

pub fn Knockout.new(schedule: Schedule, take phase: Phase) -> Knockout {
  // Play-offs go first, since taking them out renumbers the ties and changes the groups' positions.
  its_play_offs = play_offs.take_from(edit phase)
  roles = runs.roles_in(phase)
  var tree = shaped_bracket(phase, roles)

  // The shape is now fixed. The round in which someone went out says which places it can play for.
  its_rounds = rounds.from_last(tree)
  its_placements = placements.find(phase, roles, tree, its_rounds)

  // Only now is it known which games have no place, and so may fill a missing tie.
  before = its_play_offs.map(it => it.tie)
  after = its_placements.flat_map(round => round.map(it => phase.ties[it.tie]))
  noted = placements.noted_places(phase, its_placements)
  leftover_ties.fill_gaps(schedule, edit phase, edit tree, its_rounds, before, after, noted)
  Knockout {
    schedule,
    play_offs: its_play_offs,
    placements: its_placements,
    rounds: its_rounds,
    tree,
    phase,
  }
}

// Those who are still competing, in this knockout or in a later group.
fn Knockout.contenders(self) -> Set<Text> {
  Set.of(
    @tree.entrants_at(bracket.exit)
      .union(@phase.qualified)
      .map(entrant => copy @schedule.names[entrant])
  )
}

// Everyone in the bracket, unless there's no credible one.
pub fn Knockout.title_entrants(self) -> Set<Entrant> {
  if @is_credible() { @tree.entrants_at(bracket.exit) } else { Set() }
}

// Those who went out of the bracket before its last round.
pub fn Knockout.beaten_before_final(self) -> Set<Entrant> {
  var beaten = Set<Entrant>()
  for to_go in 1..@rounds.size {
    for id in @rounds[to_go].nodes {
      node = @tree.nodes[id]
      winner = node.winner else continue
      beaten.extend(node.slots.filter_map(slot => slot.entrant).filter(it => it != winner))
    }
  }

  beaten
}

pub fn Knockout.has_missing_tie(self) -> Bool {
  @rounds.any(round => round.nodes.any(id => @tree.nodes[id].tie is none))
}

pub fn Knockout.has_byes(self) -> Bool { @rounds.any(round => not round.byes.is_empty()) }

// The ties that have a place after the play-offs, for the title or for the lower places.
fn Knockout.main_ties(self) -> List<Tie> {
  @ties_at(@tree.tree_at(bracket.exit))
    + @placements.flat_map(round => round.map(it => @phase.ties[it.tie]))
}

pub fn Knockout.placed_ties(self) -> List<Tie> { @main_ties() + @play_offs.map(it => it.tie) }

// The games after the groups that it has no place for.
pub fn Knockout.leftovers(self) -> List<Game> {
  used = Set.of(@placed_ties().flat_map(tie => tie.game_ids))
  @phase.games
    .filter(id => not used.has(id))
    .map(id => @schedule.games[id])
    .filter(game => @phase.is_after_groups(game))
}

// The leftovers that count against this reading. After groups, one with an entrant who was in no
// group is just a friendly.
pub fn Knockout.unexplained(self) -> List<Game> {
  @leftovers().filter(
    game => @phase.origins.is_empty() or [game.home, game.away].all(it => @phase.grouped.has(it))
  )
}

pub fn Knockout.is_complete(self) -> Bool { not @has_missing_tie() and @unexplained().is_empty() }

// How much it has to excuse: the leftovers that count, and the bracket's missing ties and legs. A
// missing leg counts twice if no tie of its round suggests two.
pub fn Knockout.flaws(self) -> Int {
  @unexplained().size + @rounds.sum(round => {
    may_have_legs = formats.is_two_legged(@ties_at(round.nodes), are_two_legs_customary: true)
    round.nodes.sum(id => {
      tie = @tree.tie_at(@phase, id) else return 1
      verdict = formats.judge(tie, @tree.who_went_on(@phase, id), may_have_legs)
      if not verdict.is_unfinished { 0 } else if may_have_legs { 1 } else { 2 }
    })
  })
}

pub fn Knockout.games_in_last_round(self) -> Int {
  @ties_at(@tree.feeders_of(bracket.exit)).sum(tie => tie.games.size)
}

// An entrant's first placement tie says what it played for, and the wider bands come first.
pub fn Knockout.stakes(self) -> Stakes {
  var found = Map.of(@contenders().keys(), name => (copy name, 1))
  for round in @placements {
    for placement in round {
      for side in @phase.ties[placement.tie].sides {
        _ = found.get_or_insert(@schedule.names[side], placement.band.first)
      }
    }
  }

  found
}

// Each play-off, with the side that's seen to go on from it. Being in a missing tie isn't enough.
fn Knockout.settled_play_offs(self) -> List<(Tie, Entrant?)> {
  if @play_offs.is_empty() { return [] }
  contenders = @contenders()
  seen = Set.of(@main_ties().flat_map(tie => [tie.sides[0], tie.sides[1]])).union(@phase.qualified)
  @play_offs.map(it => {
    is_shown = contenders.has(@schedule.names[it.went_on]) and seen.has(it.went_on)
    (it.tie, if is_shown { some(it.went_on) } else { none })
  })
}

pub fn Knockout.add_to(self, edit plan: Plan) {
  if not @is_credible() { return }
  @add_side_stage(edit plan, "Group play-off", :play_off, @settled_play_offs())
  @add_rounds(edit plan)
  for round in @placements {
    played = round.map(it => (@phase.ties[it.tie], it.went_on))
    @add_side_stage(edit plan, round[0].band.name(), :placement, played)
  }
}
