// The places that each entrant played in, in the order that it began in them.
import time
import ./promises { plays_in }
import ./report { Place, PlaceId }

// A day on which an entrant played in a place.
pub data Visit { date: time.Date, place: PlaceId }

pub spec fn plays_at(place: Place, entrant: Text) -> Bool {
  any m in place.matches { plays_in(m, entrant) }
}

pub spec fn is_visit(places: [Place], entrant: Text, visit: Visit) -> Bool {
  visit.place < places.size
    and any m in places[visit.place].matches { plays_in(m, entrant) and m.date == visit.date }
}

// The route has been to that place, on that day or before.
pub spec fn has_reached(route: [Visit], place: Int, date: time.Date) -> Bool {
  any stop in route { stop.place == place and stop.date <= date }
}

pub spec fn is_in_order(route: [Visit]) -> Bool {
  every b in 0..route.size {
    every a in 0..b {
      route[a].place != route[b].place and route[a].date <= route[b].date
    }
  }
}

// The route is the entrant's first visit to each of its places, by date.
pub spec fn is_route(places: [Place], entrant: Text, route: [Visit]) -> Bool {
  is_in_order(route)
    and (every stop in route { is_visit(places, entrant, stop) })
    and every id, place in places {
      every m in place.matches {
        if plays_in(m, entrant) { has_reached(route, id, m.date) }
      }
    }
}

data Appearance { entrant: Text, visit: Visit }

spec fn lists(found: [Appearance], entrant: Text, place: Int, date: time.Date) -> Bool {
  any it in found {
    it.entrant == entrant and it.visit.place == place and it.visit.date == date
  }
}

fn appearances_in(places: [Place]) -> List<Appearance> {
  claim every it in result { is_visit(places, it.entrant, it.visit) }
  claim every id, place in places {
    every m in place.matches {
      lists(result, m.home, id, m.date) and lists(result, m.away, id, m.date)
    }
  }

  var found = List<Appearance>()
  for id, place in places {
    for at, next in place.matches {
      invariant every it in found { is_visit(places, it.entrant, it.visit) }
      invariant every done in 0..id {
        every m in places[done].matches {
          lists(found, m.home, done, m.date) and lists(found, m.away, done, m.date)
        }
      }

      invariant every m in place.matches[..at] {
        lists(found, m.home, id, m.date) and lists(found, m.away, id, m.date)
      }

      visit = Visit { date: next.date, place: id }
      found.push(Appearance { entrant: next.home, visit })
      found.push(Appearance { entrant: next.away, visit })
    }
  }

  found
}

// Keeps each entrant's first visit to each place.
fn first_visits(by_date: [Appearance]) -> Map<Text, List<Visit>> {
  proved require every b in 0..by_date.size {
    every a in 0..b { by_date[a].visit.date <= by_date[b].visit.date }
  }

  claim every entrant, route in result {
    is_in_order(route) and every stop in route { lists(by_date, entrant, stop.place, stop.date) }
  }

  claim every it in by_date {
    result.get(it.entrant) is some(route) and has_reached(route, it.visit.place, it.visit.date)
  }

  var routes = Map<Text, List<Visit>>()
  for at, next in by_date {
    invariant every entrant, route in routes {
      is_in_order(route)
        and every stop in route { lists(by_date[..at], entrant, stop.place, stop.date) }
    }

    invariant every it in by_date[..at] {
      routes.get(it.entrant) is some(route) and has_reached(route, it.visit.place, it.visit.date)
    }

    edit route = routes.get_or_insert(next.entrant, [])
    if not route.any(stop => stop.place == next.visit.place) { route.push(next.visit) }
  }

  routes
}

pub fn through(places: [Place]) -> Map<Text, List<Visit>> {
  claim every entrant, route in result { is_route(places, entrant, route) }
  claim every entrant: Text {
    every place in places {
      if plays_at(place, entrant) { result.has(entrant) }
    }
  }

  var found = appearances_in(places)
  found.sort_by(it => it.visit.date)
  first_visits(found)
}
