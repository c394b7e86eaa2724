// The stored results, and how they're read from CSV.
import csv
import json { Json }
import time
import unicode

pub type Venue = home | away

pub table KnownStage | label: Str {
  friendly           | "friendly"
  knockout           | "knockout"
  final              | "final"
  third_place        | "third place"
}

pub data Match {
  line: Size,  // This is the match's line in the input, which also tells identical rows apart.
  date: time.Date,
  home: Text,
  away: Text,
  home_score: u32,
  away_score: u32,
  tournament: Text? = none,
  known_winner: Venue? = none,  // The organizers' note of which side won the whole tie
  known_stage: KnownStage? = none,
}

pub Match is Json { skip tournament, known_winner, known_stage }

pub fn Match.entrant_at(self, venue: Venue) -> Text {
  if venue == :home { @home } else { @away }
}

pub fn Match.has_note(self) -> Bool { @known_winner is not none or @known_stage is not none }

// Duplicate rows have the same key, whichever way round they're written.
pub data MatchKey { date: time.Date, first: (Text, u32), second: (Text, u32) }

pub fn Match.key(self) -> MatchKey {
  home = (copy @home, @home_score)
  away = (copy @away, @away_score)
  if @home < @away or (@home == @away and @home_score < @away_score) {
    MatchKey { date: @date, first: home, second: away }
  } else {
    MatchKey { date: @date, first: away, second: home }
  }
}

// Everything that's wrong with an input, so that it can be mended in one go.
pub data Unreadable { problems: List<Text> }

type BadRow { problem: Text }

const required_columns: List<Text> = ["date", "home", "away", "home_score", "away_score"]
const optional_columns: List<Text> = ["tournament", "known_winner", "known_stage"]

fn column_name(heading: Str) -> Text {
  name = heading.trim().lower_ascii().replace(" ", "_")
  match name {
    "home_team" => "home"
    "away_team" => "away"
    else => name
  }
}

// Gives every spelling of a name the form in which it first appeared.
type Spellings { by_key: Map<Text, Text> = Map() }

fn Spellings.settle(edit self, name: Str) -> Text {
  @by_key.get_or_insert(unicode.name_key(name), name)
}

// One row's cells, and the names of their columns.
data Row { line: Size, cells: [Text], columns: [Text] }

// The cell is blank if there's no such column.
fn cell(row: Row, column: Str) -> Text {
  unicode.trim(row.cells[row.columns.find_where(name => name == column) else return ""])
}

fn read_date(row: Row) -> time.Date {
  text = cell(row, "date")
  time.Date.parse(text)
    else fail BadRow { problem: "date is \"{text}\", but must be a real day such as 1930-07-13" }
}

fn read_name(row: Row, column: Str) -> Text {
  name = cell(row, column)
  if name.is_empty() { fail BadRow { problem: "{column} is blank" } }
  name
}

fn read_score(row: Row, column: Str) -> u32 {
  text = cell(row, column)
  if text.to_u64() is some(number) and u32.of(number) is some(score) { return score }
  fail BadRow {
    problem: "{column} is \"{text}\", but must be a whole number from 0 to {u32.max_value()}",
  }
}

fn read_known_winner(row: Row) -> Venue? {
  name = cell(row, "known_winner")
  if name.is_empty() { return none }
  key = unicode.name_key(name)
  if key == unicode.name_key(cell(row, "home")) { return :home }
  if key == unicode.name_key(cell(row, "away")) { return :away }
  fail BadRow { problem: "known_winner is \"{name}\", but must be one of the row's two entrants" }
}

fn read_known_stage(row: Row) -> KnownStage? {
  text = cell(row, "known_stage")
  if text.is_empty() { return none }
  if KnownStage.all.first_where(it => it.label == text.lower_ascii()) is some(stage) {
    return stage
  }

  fail BadRow {
    problem: "known_stage is \"{text}\", but must be friendly, knockout, final or third place",
  }
}

fn read_match(row: Row, edit entrants: Spellings, edit tournaments: Spellings) -> Match {
  if row.cells.size != row.columns.size {
    fail BadRow {
      problem: "the row has {row.cells.size.with_noun("cell", "cells")}, but the header has {row.columns.size}",
    }
  }

  label = cell(row, "tournament")
  Match {
    line: row.line,
    date: read_date(row),
    home: entrants.settle(read_name(row, "home")),
    away: entrants.settle(read_name(row, "away")),
    home_score: read_score(row, "home_score"),
    away_score: read_score(row, "away_score"),
    tournament: if label.is_empty() { none } else { tournaments.settle(label) },
    known_winner: read_known_winner(row),
    known_stage: read_known_stage(row),
  }
}

fn header_problem(columns: [Text]) -> Text? {
  absent = required_columns.filter(column => not columns.has(column))
  if not absent.is_empty() {
    return "the first line must name the columns, and it lacks {absent.join(", ")}"
  }

  used = required_columns + optional_columns
  repeated = try used.first_where(column => columns.count(it => it == column) > 1)
  "the first line names two columns {repeated}"
}

// A named reader would stop at the first row of the wrong length, or at any repeated heading.
fn read_rows(text: Str, edit problems: List<Text>) -> List<Match> {
  var reader = csv.reader(text, csv.guess_separator(text))
  columns: List<Text> = if reader.next() { reader.row.map(it => column_name(it)) } else { [] }
  if header_problem(columns) is some(problem) {
    problems.push(problem)
    return []
  }

  var matches = List<Match>(), entrants = Spellings {}, tournaments = Spellings {}
  while reader.next() {
    if reader.row.all(each_cell => each_cell.is_blank()) { continue }
    row = Row { line: reader.line, cells: reader.row, columns }
    found = read_match(row, edit entrants, edit tournaments) catch e {
      problems.push("line {row.line}: {e.problem}")
      continue
    }

    matches.push(found)
  }

  matches
}

// Reads every row, or fails. A bad row is never skipped, since its match would then be lost.
pub fn from_csv(input: [u8]) -> List<Match> {
  text = input.utf8() else fail Unreadable { problems: ["the input isn't UTF-8"] }
  var problems = List<Text>()
  matches = read_rows(text, edit problems) catch e {
    fail Unreadable { problems: problems + ["{e}"] }
  }

  if not problems.is_empty() { fail Unreadable { problems } }
  matches
}
