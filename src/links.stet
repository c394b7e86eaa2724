// Advancement links, which say where each participant came from.
import ./promises { plays_in }
import ./report { Finish, Link, Place, PlaceId }
import ./routes { Visit, is_route, plays_at }

// The entrant played in both places, and finished in one before it began in the other.
pub spec fn can_link(places: [Place], entrant: Text, from: PlaceId, to: PlaceId) -> Bool {
  from < places.size
    and to < places.size
    and (any earlier in places[from].matches { plays_in(earlier, entrant) })
    and (any later in places[to].matches { plays_in(later, entrant) })
    and every earlier in places[from].matches {
      every later in places[to].matches {
        if plays_in(earlier, entrant) and plays_in(later, entrant) { earlier.date < later.date }
      }
    }
}

// The link says what the place that it comes from says of the entrant.
spec fn reports_finish(link: Link, place: Place) -> Bool {
  match place.shape {
    :group(group) => link.finish == :group_position and any row in group.rows {
      row.entrant == link.entrant and link.position == row.position
    }
    :tie(tie) => link.position is none
      and link.finish != :group_position
      and (link.finish == :winner) == (tie.winner == link.entrant)
      and (link.finish == :undecided) == (tie.winner is none)
    :missing(_) => false
  }
}

// The entrant's first match in one place is on an earlier day than its first in the other.
spec fn begins_before(one: Place, other: Place, entrant: Text) -> Bool {
  any first in one.matches {
    plays_in(first, entrant) and every m in other.matches {
      if plays_in(m, entrant) { first.date < m.date }
    }
  }
}

// The entrant didn't begin in any other place between the link's two.
spec fn skips_nothing(places: [Place], link: Link) -> Bool {
  every other in places {
    not (begins_before(places[link.from], other, link.entrant)
      and begins_before(other, places[link.to], link.entrant))
  }
}

pub spec fn are_sound(places: [Place], links: [Link]) -> Bool {
  every link in links {
    can_link(places, link.entrant, link.from, link.to)
      and reports_finish(link, places[link.from])
      and skips_nothing(places, link)
  }
}

// The entrant went straight from one place to the other, and began nowhere else in the meantime.
spec fn goes_straight(places: [Place], entrant: Text, from: PlaceId, to: PlaceId) -> Bool {
  can_link(places, entrant, from, to) and every id, other in places {
    id == from
      or id == to
      or not plays_at(other, entrant)
      or begins_before(other, places[from], entrant)
      or begins_before(places[to], other, entrant)
  }
}

spec fn has_link(links: [Link], entrant: Text, from: Int, to: Int) -> Bool {
  any link in links {
    link.entrant == entrant and link.from == from and link.to == to
  }
}

spec fn follow_entrant(places: [Place], links: [Link], entrant: Text) -> Bool {
  every from in 0..places.size {
    every to in 0..places.size {
      if goes_straight(places, entrant, from, to) { has_link(links, entrant, from, to) }
    }
  }
}

// No link is left out.
pub spec fn are_complete(places: [Place], links: [Link]) -> Bool {
  every entrant: Text { follow_entrant(places, links, entrant) }
}

fn finish_in(place: Place, entrant: Text) -> (Finish, Int?) {
  match place.shape {
    :group(group) => {
      row = group.rows.first_where(it => it.entrant == entrant) else panic("it played in the group")
      (:group_position, row.position)
    }
    :missing(_) => panic("nobody played in a missing tie")
    :tie(tie) => {
      winner = tie.winner else return (:undecided, none)
      (if winner == entrant { :winner } else { :loser }, none)
    }
  }
}

fn link_between(places: [Place], entrant: Text, from: PlaceId, to: PlaceId) -> Link? {
  require from < places.size, to < places.size
  claim (result is not none) == can_link(places, entrant, from, to)
  claim if result is some(link) {
    link.entrant == entrant
      and link.from == from
      and link.to == to
      and reports_finish(link, places[from])
  }

  earlier = places[from].matches.filter(m => m.home == entrant or m.away == entrant)
  later = places[to].matches.filter(m => m.home == entrant or m.away == entrant)
  if earlier.is_empty() or later.is_empty() { return none }
  if not earlier.all(a => later.all(b => a.date < b.date)) { return none }
  (finish, position) = finish_in(places[from], entrant)
  Link { entrant, from, to, finish, position }
}

proof fn straight_stops_are_adjacent(
  places: [Place],
  entrant: Text,
  route: [Visit],
  from: PlaceId,
  to: PlaceId,
) {
  require is_route(places, entrant, route), goes_straight(places, entrant, from, to)
  claim any at in 1..route.size { route[at - 1].place == from and route[at].place == to }

  a = route.find_where(stop => stop.place == from) else return
  b = route.find_where(stop => stop.place == to) else return

  // A stop between the two would have begun in the meantime.
  if b > a + 1 {
    between = places[route[a + 1].place]
    prove not begins_before(between, places[from], entrant)
    prove not begins_before(places[to], between, entrant)
  }
}

fn links_along(places: [Place], entrant: Text, route: [Visit]) -> List<Link> {
  proved require is_route(places, entrant, route)
  claim are_sound(places, result)
  claim follow_entrant(places, result, entrant)

  var links = List<Link>()
  for at in 1..route.size {
    invariant are_sound(places, links)
    invariant every done in 1..at {
      if can_link(places, entrant, route[done - 1].place, route[done].place) {
        has_link(links, entrant, route[done - 1].place, route[done].place)
      }
    }

    if link_between(places, entrant, route[at - 1].place, route[at].place) is some(link) {
      links.push(link)
    }
  }

  prove every from in 0..places.size {
    every to in 0..places.size {
      if goes_straight(places, entrant, from, to) { has_link(links, entrant, from, to) }
    }
  } by {
    straight_stops_are_adjacent(places, entrant, route, from, to)
  }

  links
}

// Links each place that an entrant played in to its next one, where the dates show their order.
pub fn trace_all(places: [Place]) -> List<Link> {
  claim are_sound(places, result)
  claim are_complete(places, result)

  all_routes = routes.through(places)
  var links = List<Link>()
  for entrant, route in all_routes {
    invariant every done, _ in all_routes { _rest.has(done) or follow_entrant(places, links, done) }

    links.append(links_along(places, entrant, route))
  }

  links.sort_by(link => (link.to, link.from))
  links
}
