// The stored results, and how they're read from CSV.
import csv
import json { Json }
import time
import unicode

pub data Match {
  line: Size,  // This is the match's line in the input, which also tells identical rows apart.
  date: time.Date,
  home: Text,
  away: Text,
  home_score: u32,
  away_score: u32,
  tournament: Text? = none,
}

pub Match is Json { skip tournament }

// Everything that's wrong with an input, so that it can be mended in one go.
pub data Unreadable { problems: List<Text> }

type BadCell { problem: Text }

const required_columns: List<Text> = ["date", "home", "away", "home_score", "away_score"]

fn column_name(heading: Str) -> Text {
  name = heading.trim().lower_ascii().replace(" ", "_")
  match name {
    "home_team" => "home"
    "away_team" => "away"
    else => name
  }
}

// Gives every spelling of a name the form in which it first appeared.
type Spellings { by_key: Map<Text, Text> = Map() }

fn Spellings.settle(edit self, name: Str) -> Text {
  @by_key.get_or_insert(unicode.name_key(name), name)
}

fn cell(row: csv.Reader, column: Str) -> Text { unicode.trim(row.get(column) else "") }

fn read_date(row: csv.Reader) -> time.Date {
  text = cell(row, "date")
  time.Date.parse(text)
    else fail BadCell { problem: "date is \"{text}\", but must be a real day such as 1930-07-13" }
}

fn read_name(row: csv.Reader, column: Str) -> Text {
  name = cell(row, column)
  if name.is_empty() { fail BadCell { problem: "{column} is blank" } }
  name
}

fn read_score(row: csv.Reader, column: Str) -> u32 {
  text = cell(row, column)
  if text.to_u64() is some(number) and u32.of(number) is some(score) { return score }
  fail BadCell {
    problem: "{column} is \"{text}\", but must be a whole number from 0 to {u32.max_value()}",
  }
}

fn read_match(row: csv.Reader, edit entrants: Spellings, edit tournaments: Spellings) -> Match {
  label = cell(row, "tournament")
  Match {
    line: row.line,
    date: read_date(row),
    home: entrants.settle(read_name(row, "home")),
    away: entrants.settle(read_name(row, "away")),
    home_score: read_score(row, "home_score"),
    away_score: read_score(row, "away_score"),
    tournament: if label.is_empty() { none } else { tournaments.settle(label) },
  }
}

fn read_rows(text: Str, edit problems: List<Text>) -> List<Match> {
  var row = csv.named_reader(text, csv.guess_separator(text))
  row.rename_columns(column_name)
  absent = required_columns.filter(column => not row.names.has(column))
  if not absent.is_empty() {
    problems.push("the first line must name the columns, and it lacks {absent.join(", ")}")
    return []
  }

  var matches = List<Match>(), entrants = Spellings {}, tournaments = Spellings {}
  while row.next() {
    if row.row.all(each_cell => each_cell.is_blank()) { continue }
    found = read_match(row, edit entrants, edit tournaments) catch e {
      problems.push("line {row.line}: {e.problem}")
      continue
    }

    matches.push(found)
  }

  matches
}

// Reads every row, or fails. A bad row is never skipped, since its match would then be lost.
pub fn from_csv(input: [u8]) -> List<Match> {
  text = input.utf8() else fail Unreadable { problems: ["the input isn't UTF-8"] }
  var problems = List<Text>()
  matches = read_rows(text, edit problems) catch e {
    fail Unreadable { problems: problems + ["{e}"] }
  }

  if not problems.is_empty() { fail Unreadable { problems } }
  matches
}
