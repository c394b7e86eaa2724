// Finds groups that have too many gaps to be recognized alone, from the groups beside them.
import graph
import ./groups { Group }
import ./rematches
import ./schedule { Entrant, GameId, Schedule, stagger_days }

// Entrants who are connected by games that no group has. It may take in groups that are short.
data Cluster { members: Set<Entrant> = Set(), games: List<GameId> = [], groups: List<Size> = [] }

fn usual_size(stage: [Group]) -> Size {
  stage.map(group => group.members.size).sorted()[stage.size / 2]
}

// This looks at the stage's days, and `extra_days` more.
fn clusters_beside(
  schedule: Schedule,
  stage: [Group],
  loose: Set<GameId>,
  extra_days: Int,
) -> List<Cluster> {
  days = stage.flat_map(group => group.games.map(id => schedule.games[id].day)).sorted()
  first = schedule.first_from(days[0] - stagger_days)
  end = schedule.first_after(days[days.size - 1] + extra_days)
  usual = usual_size(stage)
  settled =
    Set.of(stage.filter(group => group.members.size >= usual).flat_map(group => group.members))
  games = List.filled_by(end - first, at => GameId(first + at)).filter(id => {
    game = schedule.games[id]
    loose.has(id) and not settled.has(game.home) and not settled.has(game.away)
  })

  var linked = graph.UnionFind.new(), clusters = Map<Size, Cluster>()
  for id in games + stage.flat_map(group => group.games) {
    _ = linked.union(schedule.games[id].home, schedule.games[id].away)
  }

  for id in games {
    game = schedule.games[id]
    edit cluster = clusters.get_or_insert(linked.find(game.home), Cluster {})
    cluster.members.extend([game.home, game.away])
    cluster.games.push(id)
  }

  for at, group in stage {
    edit cluster = clusters.get(linked.find(group.members[0])) else continue
    cluster.members.extend(group.members)
    cluster.games.extend(group.games)
    cluster.groups.push(at)
  }

  clusters.values()
}

// Makes a group of the cluster, leaving out any meetings after the last leg.
fn as_group(schedule: Schedule, cluster: Cluster, legs: Size) -> Group {
  var meetings = Map<(Entrant, Entrant), Int>(), games = List<GameId>()
  for id in cluster.games.sorted() {
    pair = schedule.games[id].pair()
    meetings.increment(pair)
    if meetings[pair] <= legs { games.push(id) }
  }

  rematches.without_stand_ins(schedule, Group {
    members: cluster.members.keys().sorted(),
    games,
    legs,
  })
}

fn sends_someone_on(schedule: Schedule, group: Group) -> Bool {
  after = group.games[group.games.size - 1] + 1
  group.members.any(member => not schedule.games_from(member, after).is_empty())
}

// Whether it's like the stage's other groups, and has at least half of its games.
fn belongs(schedule: Schedule, group: Group, stage: [Group]) -> Bool {
  size = group.members.size
  stage.any(other => other.members.size == size)
    and group.missing_count() <= group.games.size
    and (sends_someone_on(schedule, group)
      or not stage.any(other => sends_someone_on(schedule, other)))
}

fn complete_stage(
  schedule: Schedule,
  edit stage: List<Group>,
  edit loose: Set<GameId>,
  extra_days: Int,
) {
  known = copy stage
  for cluster in clusters_beside(schedule, known, loose, extra_days) {
    if cluster.groups.size > 1 or (extra_days == 0 and not cluster.groups.is_empty()) { continue }
    short = cluster.groups.first()
    group = as_group(schedule, cluster, known[short else 0].legs)
    if not belongs(schedule, group, known) { continue }
    match short {
      some(position) => if group.members.size > known[position].members.size {
        stage[position] = group
      }
      none => stage.push(group)
    }
  }

  loose.extend(known.flat_map(group => group.games))
  for id in stage.flat_map(group => group.games) { _ = loose.swap_remove(id) }
  stage.sort_by(group => group.games[0])
}

// Adds the sparse groups to each stage, and gives a short group the member that it lacks.
pub fn complete(schedule: Schedule, take stages: List<List<Group>>) -> List<List<Group>> {
  var loose =
    Set.of(groups.games_outside(schedule, stages).filter(id => not schedule.noted_stages.has(id)))
  for edit stage in stages {
    // A sparse group may end after the others. But those days may also hold the next round, which
    // joins it to another group, so a second try leaves them out. That one only adds whole groups.
    for extra_days in [stagger_days, 0] {
      complete_stage(schedule, edit stage, edit loose, extra_days)
    }
  }

  stages
}
