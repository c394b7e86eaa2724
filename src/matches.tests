const header = "date,home,away,home_score,away_score\n"

fn problems_in(input: [u8]) -> List<Text> {
  _ = from_csv(input) catch e { return e.problems }
  []
}

test "a row becomes a match" {
  [found] = from_csv(header + "1930-07-13, France ,Mexico,4,1\n") else panic("one row")
  expect found.line == 2 and "{found.date}" == "1930-07-13"
  expect (found.home, found.away) == ("France", "Mexico")
  expect found.home_score == 4 and found.away_score == 1 and found.tournament is none
}

test "columns are found by name, whatever the separator" {
  text = "Away Team;City;Home Team;Date;Away Score;Home Score;Tournament\r\n"
    + "\"Korea; South\";Bern;Italy;2002-06-18;2;1;Cup\r\n;;;;;;\r\n"
  [found] = from_csv(text) else panic("one row")
  expect (found.home, found.away) == ("Italy", "Korea; South")
  expect found.home_score == 1 and found.away_score == 2 and found.tournament == "Cup"
}

test "a name keeps its first spelling" {
  found = from_csv(header + "2000-01-01,Perú,B,1,0\n2000-01-02,C,PERU\u{301},1,0\n")
  expect found[1].away == "Perú"
}

test "every bad row is reported" {
  rows = "1930-02-30,A,B,1,0\n1930-07-13,,B,1,0\n1930-07-13,A,B,-1,0\n1930-07-13,A,B,1,4294967296\n"
  expect problems_in(header + rows) == [
    `line 2: date is "1930-02-30", but must be a real day such as 1930-07-13`,
    "line 3: home is blank",
    `line 4: home_score is "-1", but must be a whole number from 0 to 4294967295`,
    `line 5: away_score is "4294967296", but must be a whole number from 0 to 4294967295`,
  ]
}

test "a row with too few cells doesn't hide the bad rows after it" {
  expect problems_in(header + "1930-07-13,A,B\n1930-07-14,,B,1,0\n")
    == ["line 2: the row has 3 cells, but the header has 5", "line 3: home is blank"]
}

test "columns that are ignored may share a name" {
  expect from_csv("date,home,city,away,city,home_score,away_score\n1930-07-13,A,X,B,Y,1,0\n").size
    == 1
}

type RowKind = good | blank | bad_score | too_short | too_long
type Ignored = note | city | unnamed

test "each row is read, skipped as blank or listed as bad, whatever else the file has" (
  kinds: List<RowKind>,
  ignored: List<Ignored>,
) {
  names = ignored.map(it => if it == :unnamed { "," } else { "{it.name}," }).join("")
  others = "x,".repeat(ignored.size)
  input = names
    + header
    + kinds
      .map(kind => match kind {
        :good => "{others}1930-07-13,A,B,1,0\n"
        :blank => " \n"
        :bad_score => "{others}1930-07-13,A,B,1,x\n"
        :too_short => "{others}1930-07-13,A,B,1\n"
        :too_long => "{others}1930-07-13,A,B,1,0,0\n"
      })
      .join("")

  lines = List.filled_by(kinds.size, at => at + 2)
  bad = lines.filter(line => kinds[line - 2] is not :good | :blank)
  expect problems_in(input).map(problem => "{problem.cut(':').0}") == bad.map(line => "line {line}")
  if bad.is_empty() {
    expect from_csv(input).map(m => Int(m.line)) == lines.filter(line => kinds[line - 2] == :good)
  }
}

test "input that isn't a table of results is refused" {
  expect problems_in("date,home,away\n")
    == ["the first line must name the columns, and it lacks home_score, away_score"]
  expect problems_in("Home Team," + header) == ["the first line names two columns home"]
  expect problems_in("").size == 1
  expect problems_in([0xff]) == ["the input isn't UTF-8"]
  expect problems_in(header + "1930-07-13,A,B,1\n")[0].contains("line 2")
}

test "damaged input is read or refused" (position: u16, new_byte: u8?) {
  var input = concat([header, "1930-07-13,\"A, a\",B,1,0\n1930-07-14,B,C,2,2\n"])
  index = Int(position) % input.size
  if new_byte is some(byte) { input[index] = byte } else { input.truncate(index) }
  _ = from_csv(input) catch e {
    expect not e.problems.is_empty()
    return
  }
}

const noted_header = "date,home,away,home_score,away_score,Known Winner,known_stage\n"

test "a note's case and outer spaces don't matter, and a blank cell is no note" {
  rows = "2000-01-01,A,Perú,1,1, PERU\u{301} , Third PLACE \n2000-01-02,A,B,1,1,a,\n"
    + "2000-01-03,A,B,1,1, ,friendly\n"
  [first, second, third] = from_csv(noted_header + rows) else panic("three rows")
  expect first.known_winner == :away and first.known_stage == :third_place and first.away == "Perú"
  expect second.known_winner == :home and second.known_stage is none
  expect third.known_winner is none and third.known_stage == :friendly
}

test "another winner or stage makes a bad row" {
  rows = "2000-01-01,A,B,1,1,C,\n2000-01-01,C,D,1,0,,semi\n2000-01-05,A,C,1,0,,third_place\n"
  expect problems_in(noted_header + rows) == [
    `line 2: known_winner is "C", but must be one of the row's two entrants`,
    `line 3: known_stage is "semi", but must be friendly, knockout, final or third place`,
    `line 4: known_stage is "third_place", but must be friendly, knockout, final or third place`,
  ]

  expect problems_in("known_stage," + noted_header)
    == ["the first line names two columns known_stage"]
}
