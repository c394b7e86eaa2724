// Chooses which of the organizers' notes to follow. The inference only tries to follow a note, so
// each is judged by reading the tournament with it.
import ./groups
import ./matches { Match }
import ./notes { Note }
import ./plan { Plan }
import ./readings { Reader, Reading }
import ./schedule { Entrant, GameId, Schedule }
import ./standings { WinPoints }

// Notes that are all true take one reading. But thousands of wrong ones could take one each, so a
// search has only so many.
type Search { reader: read Reader, readings_left: Int }

fn Search.new(reader: Reader) -> Search {
  Search { reader, readings_left: 30 + 5000 / reader.schedule.games.size }
}

fn Search.try_with(edit self, tried: [Note]) -> Reading? {
  if @readings_left == 0 { return none }
  @readings_left -= 1
  @reader.read_with(tried)
}

// Whether a reading follows these notes, and does no harm that the one before it didn't.
fn is_acceptable(trial: Reading, tried: [Note], before: Reading) -> Bool {
  tried.all(note => trial.follows(note))
    and trial.left_over.size <= before.left_over.size
    and not trial.overturns(before)
}

// The notes that are likeliest to have left these games over.
fn notes_near(schedule: Schedule, offered: [Note], left_over: [GameId]) -> List<Note> {
  entrants: Set<Entrant> =
    Set.of(left_over.flat_map(id => [schedule.games[id].home, schedule.games[id].away]))
  offered.filter(note => {
    game = schedule.games[note.game]
    note.says is :stage(:final | :third_place) or entrants.has_any(Set.of([game.home, game.away]))
  })
}

fn all_but(offered: [Note], others: [Note]) -> List<Note> {
  taken = Set.of(others)
  offered.filter(note => not taken.has(note))
}

// The notes that are followed so far, and the reading that they give.
type Choice { kept: List<Note> = [], reading: Reading }

// Those of a batch that are likeliest to have spoiled a trial, and never all or none of it.
fn Choice.suspects(self, schedule: Schedule, batch: [Note], trial: Reading) -> List<Note> {
  var found = batch.filter(note => not trial.follows(note))
  if found.is_empty() {
    before = Set.of(@reading.left_over)
    found = notes_near(schedule, batch, trial.left_over.filter(id => not before.has(id)))
  }

  if 0 < found.size < batch.size { found } else { copy batch[batch.size / 2..] }
}

// Keeps all of the batch if it can, and otherwise what it can of its two parts.
fn Choice.admit(edit self, edit search: Search, batch: [Note]) {
  tried = @kept + batch
  trial = search.try_with(tried) else return
  if is_acceptable(trial, tried, @reading) {
    @kept = tried
    @reading = trial
  } else if batch.size > 1 {
    suspects = @suspects(search.reader.schedule, batch, trial)
    @admit(edit search, all_but(batch, suspects))
    @admit(edit search, suspects)
  }
}

// Drops each note without which fewer matches are left over. Another's gain may have hidden that.
fn Choice.drop_harmful(edit self, reader: Reader) {
  if @kept.size < 2 or @reading.left_over == reader.plain.left_over { return }
  var search = Search(reader)
  for note in notes_near(reader.schedule, @kept, @reading.left_over) {
    if @reading.left_over.is_empty() { return }
    rest = all_but(@kept, [note])
    trial = search.try_with(rest) else return
    if trial.left_over.size < @reading.left_over.size and is_acceptable(trial, rest, reader.plain) {
      @kept = rest
      @reading = trial
    }
  }
}

// One note can make way for another, so this goes on until no more are kept.
fn choose(reader: Reader, offered: [Note]) -> Choice {
  var search = Search(reader), choice = Choice { reading: reader.plain }
  loop {
    count = choice.kept.size
    batch = choice.reading.open_to(reader.schedule, all_but(offered, choice.kept))
    if not batch.is_empty() { choice.admit(edit search, batch) }
    if choice.kept.size == count { return choice }
  }
}

// Whether these notes could be followed if there were no others.
fn Search.stand_alone(edit self, tried: [Note]) -> Bool {
  is_acceptable(@try_with(tried) else return false, tried, @reader.plain)
}

// Those of `others` that can be followed, but not together with this note.
fn Search.rivals_of(edit self, note: Note, others: [Note]) -> List<Note> {
  if others.is_empty() or @readings_left == 0 or @stand_alone(others + [note]) { return [] }
  if others.size == 1 {
    return if @stand_alone(others) { copy others } else { [] }
  }

  first = @rivals_of(note, others[..others.size / 2])
  first + @rivals_of(note, others[others.size / 2..])
}

// The notes that contradict each other. Of any two, one is among those that weren't kept.
fn contradictions(reader: Reader, kept: [Note]) -> List<Note> {
  var search = Search(reader), viable = copy kept, found = List<Note>()
  for note in reader.plain.open_to(reader.schedule, all_but(reader.all_notes, kept)) {
    if not search.stand_alone([note]) { continue }
    rivals = search.rivals_of(note, viable)
    if not rivals.is_empty() { found.extend(rivals + [note]) }
    viable.push(note)
  }

  found
}

// The matches have to be in order of their dates.
pub fn plan_for(played: [Match], win_points: WinPoints) -> Plan {
  schedule = Schedule(played, notes.friendlies_in(played))
  offered = notes.gather(schedule)
  if offered.is_empty() {
    return plan.make(schedule, groups.find_stages(schedule), win_points)
  }

  reader = Reader(schedule, offered, win_points)
  var choice = choose(reader, offered)
  blank = contradictions(reader, choice.kept)
  if not blank.is_empty() { choice = choose(reader, all_but(offered, blank)) }
  choice.drop_harmful(reader)
  choice.reading.plan
}
