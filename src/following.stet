// Chooses which of the organizers' notes to follow. The inference only tries to follow a note, so
// each is judged by reading the tournament with it.
import ./groups
import ./matches { Match }
import ./notes { Note }
import ./plan { Plan }
import ./readings { Reader, Reading }
import ./schedule { Schedule }
import ./standings { WinPoints }

// The notes that are followed so far, and the reading that they give.
type Choice { reader: read Reader, kept: List<Note> = [], reading: Reading }

// Whether a reading follows these notes, and does no harm that the one before it didn't.
fn is_acceptable(trial: Reading, tried: [Note], before: Reading) -> Bool {
  tried.all(note => trial.follows(note))
    and trial.left_over.size <= before.left_over.size
    and not trial.overturns(before)
}

// Keeps all of the batch if it can, and otherwise what it can of each half.
fn Choice.admit(edit self, batch: [Note]) {
  tried = @kept + batch
  trial = @reader.read_with(tried)
  if is_acceptable(trial, tried, @reading) {
    @kept = tried
    @reading = trial
  } else if batch.size > 1 {
    @admit(batch[..batch.size / 2])
    @admit(batch[batch.size / 2..])
  }
}

// Drops each note without which fewer matches are left over. Another's gain may have hidden that.
fn Choice.drop_harmful(edit self) {
  if @kept.size < 2 or @reading.left_over == @reader.plain.left_over { return }
  for note in copy @kept {
    if @reading.left_over.is_empty() { return }
    rest = @kept.filter(other => other != note)
    trial = @reader.read_with(rest)
    if trial.left_over.size < @reading.left_over.size
        and is_acceptable(trial, rest, @reader.plain) {
      @kept = rest
      @reading = trial
    }
  }
}

// One note can make way for another, so this goes on until no more are kept.
fn choose(reader: Reader, offered: [Note]) -> Choice {
  from reader

  var choice = Choice { reader, reading: reader.plain }
  loop {
    kept = Set.of(choice.kept)
    batch = choice.reading.open_to(reader.schedule, offered).filter(note => not kept.has(note))
    if not batch.is_empty() { choice.admit(batch) }
    if choice.kept.size == kept.size { return choice }
  }
}

// Whether these notes could be followed if there were no others.
fn stand_alone(reader: Reader, tried: [Note]) -> Bool {
  is_acceptable(reader.read_with(tried), tried, reader.plain)
}

// Those of `others` that can be followed, but not together with this note.
fn rivals_of(reader: Reader, note: Note, others: [Note]) -> List<Note> {
  if others.is_empty() or stand_alone(reader, others + [note]) { return [] }
  if others.size == 1 {
    return if stand_alone(reader, others) { copy others } else { [] }
  }

  rivals_of(reader, note, others[..others.size / 2])
    + rivals_of(reader, note, others[others.size / 2..])
}

// The notes that contradict each other. Of any two, one is among those that weren't kept.
fn contradictions(reader: Reader, kept: [Note]) -> Set<Note> {
  in_use = Set.of(kept)
  crowded_out = reader.plain.open_to(reader.schedule, reader.all_notes)
    .filter(note => not in_use.has(note) and stand_alone(reader, [note]))
  var found = Set<Note>()
  for at, note in crowded_out {
    rivals = rivals_of(reader, note, kept + crowded_out[..at])
    if not rivals.is_empty() { found.extend(rivals + [note]) }
  }

  found
}

// The matches have to be in order of their dates.
pub fn plan_for(played: [Match], win_points: WinPoints) -> Plan {
  schedule = Schedule(played, notes.friendlies_in(played))
  offered = notes.gather(schedule)
  if offered.is_empty() {
    return plan.make(schedule, groups.find_stages(schedule), win_points)
  }

  reader = Reader(schedule, offered, win_points)
  var choice = choose(reader, offered)
  if choice.kept.size < offered.size {
    blank = contradictions(reader, choice.kept)
    if not blank.is_empty() {
      choice = choose(reader, offered.filter(note => not blank.has(note)))
    }
  }

  choice.drop_harmful()
  choice.reading.plan
}
