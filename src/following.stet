// Chooses which of the organizers' notes to follow. The inference only tries to follow a note, so
// each is judged by reading the tournament with it.
import ./notes { Note }
import ./plan { Plan }
import ./readings { Reader, Reading }
import ./schedule { Entrant, GameId, Schedule }

// Notes that are all true take one reading. But thousands of wrong ones could take one each, so a
// search has only so many.
type Search {
  reader: read Reader,
  plain: read Reading,  // With no notes
  readings_left: Int,
}

fn Search.new(reader: Reader, plain: Reading) -> Search {
  Search { reader, plain, readings_left: 12 + 5000 / reader.schedule.games.size }
}

fn Search.try_with(edit self, tried: [Note]) -> Reading? {
  if @readings_left == 0 { return none }
  @readings_left -= 1
  @reader.read_with(tried)
}

// Whether a reading follows these notes, and does no harm that the one before it didn't.
pub fn is_acceptable(trial: Reading, tried: [Note], before: Reading) -> Bool {
  tried.all(note => trial.follows(note))
    and trial.left_over.size <= before.left_over.size
    and not trial.overturns(before)
}

// The notes that are likeliest to have left these games over.
fn notes_near(schedule: Schedule, offered: [Note], left_over: [GameId]) -> List<Note> {
  entrants: Set<Entrant> =
    Set.of(left_over.flat_map(id => [schedule.games[id].home, schedule.games[id].away]))
  offered.filter(note => {
    game = schedule.games[note.game]
    note.says is :stage(:final | :third_place) or entrants.has_any(Set.of([game.home, game.away]))
  })
}

fn all_but(offered: [Note], others: [Note]) -> List<Note> {
  taken = Set.of(others)
  offered.filter(note => not taken.has(note))
}

// The notes that are followed so far, and the reading that they give.
type Choice { kept: List<Note> = [], reading: Reading }

// Those of a batch that are likeliest to have spoiled a trial, and never all or none of it.
fn Choice.suspects(self, schedule: Schedule, batch: [Note], trial: Reading) -> List<Note> {
  var found = batch.filter(note => not trial.follows(note))
  if found.is_empty() {
    before = Set.of(@reading.left_over)
    found = notes_near(schedule, batch, trial.left_over.filter(id => not before.has(id)))
  }

  if 0 < found.size < batch.size { found } else { copy batch[batch.size / 2..] }
}

// Keeps all of the batch if it can, and otherwise what it can of its two parts.
fn Choice.admit(edit self, edit search: Search, batch: [Note]) {
  tried = @kept + batch
  trial = search.try_with(tried) else return
  if is_acceptable(trial, tried, @reading) {
    @kept = tried
    @reading = trial
  } else if batch.size > 1 {
    suspects = @suspects(search.reader.schedule, batch, trial)
    @admit(edit search, all_but(batch, suspects))
    @admit(edit search, suspects)
  }
}

// Drops each note without which fewer matches are left over. Another's gain may have hidden that.
fn Choice.drop_harmful(edit self, reader: Reader, plain: Reading) {
  if @kept.size < 2 or @reading.plan.homes == plain.plan.homes { return }
  var search = Search(reader, plain)
  for note in notes_near(reader.schedule, @kept, @reading.left_over) {
    if @reading.left_over.is_empty() { return }
    rest = all_but(@kept, [note])
    trial = search.try_with(rest) else return
    if trial.left_over.size < @reading.left_over.size and is_acceptable(trial, rest, plain) {
      @kept = rest
      @reading = trial
    }
  }
}

// A bracket that's broken in thousands of places is slow to read, so of the notes that would change
// a reading, only this many are tried at once.
const max_batch = 64

// One note can make way for another, so this goes on until no more are kept.
fn Choice.add_from(edit self, reader: Reader, plain: Reading, offered: [Note]) {
  var search = Search(reader, plain)
  loop {
    count = @kept.size
    open = @reading.open_to(reader.schedule, all_but(offered, @kept))
    denied = open.filter(note => @reading.denies(note))
    if denied.size < open.size { @admit(edit search, all_but(open, denied)) }
    for batch in denied.chunks(max_batch) { @admit(edit search, batch) }
    if @kept.size == count { return }
  }
}

// Whether no other note could change the reading, and those that it has can't have done any harm.
fn Choice.is_settled(self, reader: Reader) -> Bool {
  is_flawless = @reading.left_over.is_empty() and not @reading.goes_against_scores()
  (@kept.is_empty() or is_flawless)
    and @kept.all(note => @reading.follows(note))
    and @reading.open_to(reader.schedule, all_but(reader.all_notes, @kept))
      .all(note => note.says is :stage(_) and @reading.follows(note))
}

// Whether these notes could be followed if there were no others.
fn Search.stand_alone(edit self, tried: [Note]) -> Bool {
  is_acceptable(@try_with(tried) else return false, tried, @plain)
}

// Those of `others` that can be followed, but not together with this note.
fn Search.rivals_of(edit self, note: Note, others: [Note]) -> List<Note> {
  if others.is_empty() or @readings_left == 0 or @stand_alone(others + [note]) { return [] }
  if others.size == 1 {
    return if @stand_alone(others) { copy others } else { [] }
  }

  first = @rivals_of(note, others[..others.size / 2])
  first + @rivals_of(note, others[others.size / 2..])
}

// The notes that contradict each other. Of any two, one is among those that weren't kept.
fn contradictions(reader: Reader, plain: Reading, kept: [Note]) -> List<Note> {
  var search = Search(reader, plain), viable = copy kept, found = List<Note>()
  for note in plain.open_to(reader.schedule, all_but(reader.all_notes, kept)) {
    if not search.stand_alone([note]) { continue }
    rivals = search.rivals_of(note, viable)
    if not rivals.is_empty() { found.extend(rivals + [note]) }
    viable.push(note)
  }

  found
}

// The plan that follows those of the reader's notes that can be followed.
pub fn best_plan(reader: Reader) -> Plan {
  likely = reader.likely_winners()
  var choice = Choice { reading: reader.read_with(likely), kept: likely }
  if choice.is_settled(reader) { return choice.reading.plan }

  plain = if choice.kept.is_empty() { copy choice.reading } else { reader.read_with([]) }
  if not is_acceptable(choice.reading, choice.kept, plain) { choice = Choice { reading: plain } }
  choice.add_from(reader, plain, reader.all_notes)
  blank = contradictions(reader, plain, choice.kept)
  if not blank.is_empty() {
    choice = Choice { reading: plain }
    choice.add_from(reader, plain, all_but(reader.all_notes, blank))
  }

  choice.drop_harmful(reader, plain)
  choice.reading.plan
}
