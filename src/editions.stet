// Divides decades of matches into single tournaments.
import time
import unicode { name_key }
import ./matches { Match }

pub type BreakDays = Int where it >= 1

// Whether `next` belongs to the same tournament as the match that's sorted just before it.
fn continues(previous: Match, next: Match, break_days: BreakDays) -> Bool {
  next.tournament == previous.tournament
    and time.days_between(previous.date, next.date) <= break_days
}

// Returns each tournament's matches by date, with the earliest tournament first. The order comes
// from what the rows say, so that shuffling them can't change what's inferred from it. A name's
// spelling does depend on which row is first, so its key is what's compared.
pub fn split(take played: List<Match>, break_days: BreakDays) -> List<List<Match>> {
  claim every m: Match {
    result.sum(edition => edition.count(it => it == m)) == (old played).count(it => it == m)
  }

  played.sort_by(
    m => (
      name_key(m.tournament else ""),
      m.date,
      name_key(m.home),
      name_key(m.away),
      m.home_score,
      m.away_score,
    )
  )

  var editions = List<List<Match>>(), current = List<Match>()
  for at, next in played {
    invariant every m: Match {
      editions.sum(edition => edition.count(it => it == m)) + current.count(it => it == m)
        == played[..at].count(it => it == m)
    }

    if current.last() is some(previous) and not continues(previous, next, break_days) {
      editions.push(replace(edit current, []))
    }

    current.push(next)
  }

  if not current.is_empty() { editions.push(current) }
  editions.sort_by(edition => edition[0].date)
  editions
}
