import ./simulated { Simulation }

// Whether each match is in its true stage, with just the others of its true group or tie.
fn agrees(found: Tournament, truth: Simulation) -> Bool {
  var seen = Set<Int>()
  found.leftovers.is_empty() and found.places.all(place => {
    first = place.matches.first() else return true
    expected = truth.truths[first.line]
    seen.add(expected.place)
      and expected.stage == found.stages[place.stage].name
      and place.matches.all(m => truth.truths[m.line] == expected)
  })
}

fn gap_count(found: Tournament) -> Int {
  found.places.sum(place => match place.shape {
    :group(group) => group.gaps.size
    :tie(tie) => tie.gaps.size
    :missing(_) => 1
  })
}

test "a complete tournament is recovered exactly" (seed: u32) {
  truth = Simulation(seed)
  [found] = recover(truth.played, Rules {}).tournaments else panic("it's one tournament")
  expect agrees(found, truth) and gap_count(found) == 0
  expect found.stages.sum(stage => stage.byes.size) == truth.byes

  // Each visit to a place has a link, apart from an entrant's first.
  var visits = Set<(Text, Int)>(), entrants = Set<Text>()
  for m in truth.played {
    entrants.extend([m.home, m.away])
    for name in [m.home, m.away] { visits.add((name, truth.truths[m.line].place)) }
  }

  expect found.links.size == visits.size - entrants.size
}
