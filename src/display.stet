// Writes the report for a person at a terminal.
import printf
import unicode
import ./matches { Match }
import ./report { Leftover, Report, Tournament }

fn indented(text: Str, depth: Size) -> Text {
  text.lines().map(line => "{"  ".repeat(depth)}{line}\n").join("")
}

fn match_cells(played: Match) -> List<Text> {
  ["{played.date}", played.home, "{played.home_score}-{played.away_score}", played.away]
}

fn leftovers_text(leftovers: [Leftover]) -> Text {
  rows = leftovers.map(
    leftover => match_cells(leftover.played)
      + ["(line {leftover.played.line} {leftover.reason.explanation})"]
  )
  "\nLeftovers\n" + indented(unicode.format_table(rows, []), 1)
}

fn tournament_text(tournament: Tournament) -> Text {
  name = printf.replace_control_chars(tournament.name)
  var text = "== {name} ({tournament.first_date} to {tournament.last_date}) ==\n"
  if not tournament.leftovers.is_empty() { text += leftovers_text(tournament.leftovers) }
  text
}

pub fn to_text(found: Report) -> Text {
  if found.tournaments.is_empty() { return "There are no matches.\n" }
  found.tournaments.map(tournament => tournament_text(tournament)).join("\n")
}
