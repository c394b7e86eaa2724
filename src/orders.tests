import random

// Whether some results of the games put the entrants in this order.
fn is_reachable(order: [Entrant], points: [Int], gaps: [[Entrant; 2]], win_points: Int) -> Bool {
  [gap, ..] = gaps else return order.map(it => -points[it]).is_sorted()
  [(win_points, 0), (1, 1), (0, win_points)].any(((home, away)) => {
    var after = copy points
    after[gap[0]] += home
    after[gap[1]] += away
    is_reachable(order, after, gaps[1..], win_points)
  })
}

test "an order is allowed just if it goes by the points, with or without the missing games" (
  seed: u32,
) {
  var rng = random.new(seed)
  (size, win_points) = (3 + rng.below(3), 1 + rng.below(4))
  points = List.filled_by(size, _ => rng.below(7)).sorted().reversed()
  gaps = List.filled_by(rng.below(6), _ => {
    first = rng.below(size)
    gap: [Entrant; 2] = [first, (first + 1 + rng.below(size - 1)) % size]
    gap
  })

  var wanted = List.filled_by(size, at => Entrant(at))
  var order = Order { points: Map.of(wanted, it => (it, points[it])), gaps, win_points }
  var budget = Budget { steps: Int.max_value() }
  rng.shuffle(edit wanted)
  is_allowed = List
    .filled_by(size, at => Block { first: at + 1, members: [wanted[at]] })
    .all(block => order.try_add(block, edit budget))
  expect is_allowed
    == (is_reachable(wanted, points, [], win_points)
      or is_reachable(wanted, points, gaps, win_points))
}
