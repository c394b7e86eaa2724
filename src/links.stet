// Advancement links, which say where each participant came from.
import ./promises { plays_in }
import ./report { Finish, Link, Place, PlaceId }

// The entrant played in both places, and finished in one before it began in the other.
pub spec fn can_link(places: [Place], entrant: Text, from: PlaceId, to: PlaceId) -> Bool {
  from < places.size
    and to < places.size
    and (any earlier in places[from].matches { plays_in(earlier, entrant) })
    and (any later in places[to].matches { plays_in(later, entrant) })
    and every earlier in places[from].matches {
      every later in places[to].matches {
        if plays_in(earlier, entrant) and plays_in(later, entrant) { earlier.date < later.date }
      }
    }
}

// The link says what the place that it comes from says of the entrant.
spec fn reports_finish(link: Link, place: Place) -> Bool {
  match place.shape {
    :group(group) => link.finish == :group_position and any row in group.rows {
      row.entrant == link.entrant and link.position == row.position
    }
    :tie(tie) => link.position is none
      and link.finish != :group_position
      and (link.finish == :winner) == (tie.winner == link.entrant)
      and (link.finish == :undecided) == (tie.winner is none)
    :missing(_) => false
  }
}

pub spec fn are_sound(places: [Place], links: [Link]) -> Bool {
  every link in links {
    can_link(places, link.entrant, link.from, link.to) and reports_finish(link, places[link.from])
  }
}

fn finish_in(place: Place, entrant: Text) -> (Finish, Int?) {
  match place.shape {
    :group(group) => {
      row = group.rows.first_where(it => it.entrant == entrant) else panic("it played in the group")
      (:group_position, row.position)
    }
    :missing(_) => panic("nobody played in a missing tie")
    :tie(tie) => {
      winner = tie.winner else return (:undecided, none)
      (if winner == entrant { :winner } else { :loser }, none)
    }
  }
}

fn link_between(places: [Place], entrant: Text, from: PlaceId, to: PlaceId) -> Link? {
  require from < places.size, to < places.size
  claim (result is not none) == can_link(places, entrant, from, to)
  claim if result is some(link) {
    link.entrant == entrant
      and link.from == from
      and link.to == to
      and reports_finish(link, places[from])
  }

  earlier = places[from].matches.filter(m => m.home == entrant or m.away == entrant)
  later = places[to].matches.filter(m => m.home == entrant or m.away == entrant)
  if earlier.is_empty() or later.is_empty() { return none }
  if not earlier.all(a => later.all(b => a.date < b.date)) { return none }
  (finish, position) = finish_in(places[from], entrant)
  Link { entrant, from, to, finish, position }
}

// Each entrant's places, in the order that it played in them.
fn routes_through(places: [Place]) -> Map<Text, List<PlaceId>> {
  var visits =
    places.flat_map(place => place.matches.map(m => (m.date, place.id, copy m.home, copy m.away)))
  visits.sort()

  var routes = Map<Text, List<PlaceId>>()
  for (_, id, home, away) in visits {
    for entrant in [home, away] { _ = routes.get_or_insert(entrant, []).push_unique(id) }
  }

  routes
}

// Links each place that an entrant played in to its next one, where the dates show their order.
pub fn trace_all(places: [Place]) -> List<Link> {
  claim are_sound(places, result)

  var links = List<Link>()
  for entrant, route in routes_through(places) {
    for at in 1..route.size {
      if link_between(places, entrant, route[at - 1], route[at]) is some(link) { links.push(link) }
    }
  }

  links.sort_by(link => (link.to, link.from))
  links
}
