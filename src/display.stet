// Writes the report for a person at a terminal.
import printf
import unicode
import ./matches { Match }
import ./ordinals { ordinal }
import ./report {
  Gap, GroupTable, Leftover, Link, MissingTie, Place, PlaceId, Report, Row, Stage, TieResult,
  Tournament, Unfollowed,
}

fn indented(text: Str) -> Text { text.lines().map(line => "  {line}\n").join("") }

// Names come from the input, so they mustn't move the cursor or begin a line. Tables see to that
// themselves.
fn safe_line(text: Str) -> Text { printf.replace_control_chars(text.replace("\n", " ")) + "\n" }

fn match_cells(played: Match) -> List<Text> {
  ["{played.date}", played.home, "{played.home_score}-{played.away_score}", played.away]
}

fn matches_text(played: [Match], gaps: [Gap]) -> Text {
  rows = played.map(m => match_cells(m))
    + gaps.map(gap => ["(missing)", gap.between[0], "v", gap.between[1]])
  unicode.format_table(rows, [])
}

fn row_cells(row: Row) -> List<Text> {
  counts = [row.played, row.won, row.drawn, row.lost].map(count => "{count}")
  ["{row.position}", row.entrant] + counts + ["{row.scored}-{row.conceded}", "{row.points}"]
}

fn group_text(place: Place, group: GroupTable, arrivals: Str) -> Text {
  heading: List<Text> = ["", "", "P", "W", "D", "L", "Score", "Pts"]
  standings = unicode.format_table([heading] + group.rows.map(row => row_cells(row)), [
    :right,
    :left,
    :right,
    :right,
    :right,
    :right,
    :right,
    :right,
  ])
  "{place.name}\n" + indented(arrivals + standings + matches_text(place.matches, group.gaps))
}

fn verdict(tie: TieResult) -> Text {
  winner = tie.winner else return "the results don't say who won"
  if tie.decided_by == :note { return "{winner} won, as noted" }
  if tie.decided_by == :away_goals { return "{winner} won on away goals" }
  if tie.decided_by == :later_play { return "{winner} went on" }
  if tie.format != :two_legs { return "{winner} won" }
  "{winner} won {max(tie.totals[0], tie.totals[1])}-{min(tie.totals[0], tie.totals[1])} on aggregate"
}

fn tie_text(place: Place, tie: TieResult, arrivals: Str) -> Text {
  format = if tie.format == :single { "" } else { " ({tie.format.label})" }
  safe_line("{place.name}{format}: {verdict(tie)}")
    + indented(arrivals + matches_text(place.matches, tie.gaps))
}

fn missing_text(place: Place, tie: MissingTie) -> Text {
  names = tie.entrants.map(name => name else "?").join(" v ")
  doubt = if tie.is_pairing_guessed { " (the pairing is a guess)" } else { "" }
  safe_line("{place.name}: missing, {names}{doubt}")
}

fn arrival_cells(tournament: Tournament, link: Link) -> List<Text> {
  from = tournament.places[link.from].name
  how = match link.finish {
    :winner => "winner of {from}"
    :loser => "loser of {from}"
    :undecided => "from {from}"
    :group_position => "{ordinal(link.position else panic("a group has positions"))} in {from}"
  }

  [link.entrant, "<- {how}"]
}

fn place_text(tournament: Tournament, id: PlaceId) -> Text {
  place = tournament.places[id]

  // The links are sorted by where they lead.
  links = tournament.links[tournament.links.partition_point(link => link.to < id)..]
  arrivals = unicode.format_table(
    links[..links.partition_point(link => link.to == id)].map(
      link => arrival_cells(tournament, link)
    ),
    [],
  )
  match place.shape {
    :group(group) => group_text(place, group, arrivals)
    :tie(tie) => tie_text(place, tie, arrivals)
    :missing(tie) => missing_text(place, tie)
  }
}

fn stage_text(tournament: Tournament, stage: Stage) -> Text {
  places = stage.places.map(id => place_text(tournament, id))
  byes = if stage.byes.is_empty() { "" } else { safe_line("Byes: {stage.byes.join(", ")}") }
  "\n{stage.name}\n" + indented(places.join("") + byes)
}

fn leftovers_text(leftovers: [Leftover]) -> Text {
  rows = leftovers.map(
    leftover => match_cells(leftover.played)
      + ["(line {leftover.played.line} {leftover.reason.explanation})"]
  )
  "\nLeftovers\n" + indented(unicode.format_table(rows, []))
}

fn unfollowed_text(notes: [Unfollowed]) -> Text {
  lines = notes.map(note => safe_line("line {note.line}: {note.column.name} is {note.value}"))
  "\nNotes not followed\n" + indented(lines.join(""))
}

fn tournament_text(tournament: Tournament) -> Text {
  var text =
    safe_line("== {tournament.name} ({tournament.first_date} to {tournament.last_date}) ==")
  for stage in tournament.stages { text += stage_text(tournament, stage) }
  if not tournament.leftovers.is_empty() { text += leftovers_text(tournament.leftovers) }
  if not tournament.unfollowed.is_empty() { text += unfollowed_text(tournament.unfollowed) }
  text
}

pub fn to_text(found: Report) -> Text {
  if found.tournaments.is_empty() { return "There are no matches.\n" }
  found.tournaments.map(tournament => tournament_text(tournament)).join("\n")
}
