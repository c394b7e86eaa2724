// What the command writes for the organizers' notes.
import server/scenarios { run_command }
import /src/command { check_json, check_output, header, with_tool }

test "a noted winner settles a level final" with scenarios {
  input = """
    date,home,away,home_score,away_score,known_winner
    1976-06-16,Czechoslovakia,Netherlands,3,1,
    1976-06-17,Yugoslavia,West Germany,2,4,West Germany
    1976-06-19,Netherlands,Yugoslavia,3,2,
    1976-06-20,Czechoslovakia,West Germany,2,2, czechoslovakia
    """
  output = """
    == Tournament 1976 (1976-06-16 to 1976-06-20) ==

    Semi-finals
      Semi-final 1: Czechoslovakia won
        1976-06-16  Czechoslovakia  3-1  Netherlands
      Semi-final 2: West Germany won
        1976-06-17  Yugoslavia  2-4  West Germany

    Final
      Final: Czechoslovakia won, as noted
        Czechoslovakia  <- winner of Semi-final 1
        West Germany    <- winner of Semi-final 2
        1976-06-20  Czechoslovakia  2-2  West Germany

    Third place
      Third place: Netherlands won
        Netherlands  <- loser of Semi-final 1
        Yugoslavia   <- loser of Semi-final 2
        1976-06-19  Netherlands  3-2  Yugoslavia

    """
  check_output(input, output)
}

test "noted winners show which later tie is the final" with scenarios {
  input = """
    date,home,away,home_score,away_score,known_winner
    1980-06-01,Chile,Peru,1,1,Chile
    1980-06-01,Ghana,Togo,0,0,Ghana
    1980-06-05,Chile,Ghana,2,0,
    1980-06-06,Peru,Togo,1,0,
    """
  output = """
    == Tournament 1980 (1980-06-01 to 1980-06-06) ==

    Semi-finals
      Semi-final 1: Chile won, as noted
        1980-06-01  Chile  1-1  Peru
      Semi-final 2: Ghana won, as noted
        1980-06-01  Ghana  0-0  Togo

    Final
      Final: Chile won
        Chile  <- winner of Semi-final 1
        Ghana  <- winner of Semi-final 2
        1980-06-05  Chile  2-0  Ghana

    Third place
      Third place: Peru won
        Peru  <- loser of Semi-final 1
        Togo  <- loser of Semi-final 2
        1980-06-06  Peru  1-0  Togo

    """
  check_output(input, output)
}

test "a match that's noted as a tie leaves its group's gap" with scenarios {
  input = """
    date,home,away,home_score,away_score,known_stage
    1996-06-01,Peru,Fiji,1,0,
    1996-06-03,Chile,Peru,1,0,
    1996-06-03,Cuba,Fiji,2,0,
    1996-06-05,Chile,Fiji,3,0,
    1996-06-05,Cuba,Peru,2,1,
    1996-06-09,Chile,Cuba,1,3,Final
    2000-06-01,Chile,Cuba,2,0,
    2000-06-01,Peru,Fiji,1,0,
    2000-06-03,Chile,Peru,1,0,
    2000-06-03,Cuba,Fiji,2,0,
    2000-06-05,Chile,Fiji,3,0,
    2000-06-08,Cuba,Peru,0,1,knockout
    2000-06-09,Chile,Fiji,2,0,
    2000-06-12,Chile,Peru,2,1,
    """
  output = """
    == Tournament 1996 (1996-06-01 to 1996-06-09) ==

    Group stage
      Group 1
                  P  W  D  L  Score  Pts
        1  Chile  2  2  0  0    4-0    6
        2  Cuba   2  2  0  0    4-1    6
        3  Peru   3  1  0  2    2-3    3
        4  Fiji   3  0  0  3    0-6    0
        1996-06-01  Peru   1-0  Fiji
        1996-06-03  Chile  1-0  Peru
        1996-06-03  Cuba   2-0  Fiji
        1996-06-05  Chile  3-0  Fiji
        1996-06-05  Cuba   2-1  Peru
        (missing)   Chile  v    Cuba

    Final
      Final: Cuba won
        Chile  <- 1st in Group 1
        Cuba   <- 2nd in Group 1
        1996-06-09  Chile  1-3  Cuba

    == Tournament 2000 (2000-06-01 to 2000-06-12) ==

    Group stage
      Group 1
                  P  W  D  L  Score  Pts
        1  Chile  3  3  0  0    6-0    9
        2  Cuba   2  1  0  1    2-2    3
        3  Peru   2  1  0  1    1-1    3
        4  Fiji   3  0  0  3    0-6    0
        2000-06-01  Chile  2-0  Cuba
        2000-06-01  Peru   1-0  Fiji
        2000-06-03  Chile  1-0  Peru
        2000-06-03  Cuba   2-0  Fiji
        2000-06-05  Chile  3-0  Fiji
        (missing)   Cuba   v    Peru

    Semi-finals
      Semi-final 1: Chile won
        Chile  <- 1st in Group 1
        Fiji   <- 4th in Group 1
        2000-06-09  Chile  2-0  Fiji
      Semi-final 2: Peru won
        Cuba  <- 2nd in Group 1
        Peru  <- 3rd in Group 1
        2000-06-08  Cuba  0-1  Peru

    Final
      Final: Chile won
        Chile  <- winner of Semi-final 1
        Peru   <- winner of Semi-final 2
        2000-06-12  Chile  2-1  Peru

    """
  check_output(input, output)
}

test "a noted third place shows that the final is missing" with scenarios {
  input = """
    date,home,away,home_score,away_score,known_stage
    1984-06-01,Chile,Fiji,2,0,
    1984-06-01,Ghana,Iran,1,0,
    1984-06-04,Chile,Iran,3,1,
    1984-06-04,Ghana,Fiji,2,1,
    1984-06-07,Fiji,Iran,1,0,
    1984-06-07,Chile,Ghana,1,0,
    1984-06-10,Fiji,Iran,0,1,third place
    """
  output = """
    == Tournament 1984 (1984-06-01 to 1984-06-10) ==

    Group stage
      Group 1
                  P  W  D  L  Score  Pts
        1  Chile  3  3  0  0    6-1    9
        2  Ghana  3  2  0  1    3-2    6
        3  Fiji   3  1  0  2    2-4    3
        4  Iran   3  0  0  3    1-5    0
        1984-06-01  Chile  2-0  Fiji
        1984-06-01  Ghana  1-0  Iran
        1984-06-04  Chile  3-1  Iran
        1984-06-04  Ghana  2-1  Fiji
        1984-06-07  Chile  1-0  Ghana
        1984-06-07  Fiji   1-0  Iran

    Final
      Final: missing, Chile v Ghana

    Third place
      Third place: Iran won
        Fiji  <- 3rd in Group 1
        Iran  <- 4th in Group 1
        1984-06-10  Fiji  0-1  Iran

    """
  check_output(input, output)
}

test "wrong notes are listed, and the others still count" with scenarios {
  input = """
    date,home,away,home_score,away_score,known_winner,known_stage
    1988-06-01,Chile,Cuba,2,0,Chile,final
    1988-06-01,Peru,Fiji,1,1,Fiji,
    1988-06-03,Chile,Peru,1,0,,
    1988-06-03,Cuba,Fiji,2,0,,
    1988-06-05,Chile,Fiji,3,0,,
    1988-06-05,Cuba,Peru,0,1,,
    1988-06-08,Chile,Fiji,2,0,,knockout
    1988-06-08,Peru,Cuba,1,1,Cuba,
    1988-06-12,Chile,Peru,2,1,Peru,
    """
  output = """
    == Tournament 1988 (1988-06-01 to 1988-06-12) ==

    Group stage
      Group 1
                  P  W  D  L  Score  Pts
        1  Chile  3  3  0  0    6-0    9
        2  Peru   3  1  1  1    2-2    4
        3  Cuba   3  1  0  2    2-3    3
        4  Fiji   3  0  1  2    1-6    1
        1988-06-01  Chile  2-0  Cuba
        1988-06-01  Peru   1-1  Fiji
        1988-06-03  Chile  1-0  Peru
        1988-06-03  Cuba   2-0  Fiji
        1988-06-05  Chile  3-0  Fiji
        1988-06-05  Cuba   0-1  Peru

    Semi-finals
      Semi-final 1: Chile won
        Chile  <- 1st in Group 1
        Fiji   <- 4th in Group 1
        1988-06-08  Chile  2-0  Fiji
      Semi-final 2: Peru went on
        Cuba  <- 3rd in Group 1
        Peru  <- 2nd in Group 1
        1988-06-08  Peru  1-1  Cuba

    Final
      Final: Chile won
        Chile  <- winner of Semi-final 1
        Peru   <- winner of Semi-final 2
        1988-06-12  Chile  2-1  Peru

    Notes not followed
      line 2: known_stage is final
      line 3: known_winner is Fiji
      line 9: known_winner is Cuba
      line 10: known_winner is Peru

    """
  check_output(input, output)
}

test "notes that aren't followed come after the leftovers, and the exit code is 0" with scenarios {
  input =
    header.trim() + ",known_stage,known_winner\n2000-01-01,A\u{1b},A\u{1b},1,1,Final,a\u{1b}\n"
  with_tool(() => {
    result = run_command("", input: input)
    expect result.exit_code == 0 and not result.stdout.contains("\u{1b}")
    [blank, heading, winner, stage] = result.stdout.lines()[4..] else panic("four lines follow")
    expect blank == "" and heading == "Notes not followed"
    expect winner.starts_with("  line 2: known_winner is A")
    expect stage == "  line 2: known_stage is final"
  })
}

test "a winner or a stage that can't be right makes a bad row" with scenarios {
  input = """
    date,home,away,home_score,away_score,known_winner,known_stage
    1992-06-01,Chile,Peru,1,1,Togo,
    1992-06-01,Ghana,Togo,1,0,,semi
    1992-06-05,Chile,Ghana,2,0,,final
    """
  with_tool(() => {
    result = run_command("", input: input)
    expect result.exit_code == 1 and result.stdout == ""
    expect result.stderr.contains("line 2: known_winner")
      and result.stderr.contains("line 3: known_stage")
  })
}

test "the JSON says what a note decided, and which notes weren't followed" with scenarios {
  input = """
    date,home,away,home_score,away_score,known_winner,known_stage
    1990-04-02,Chile,Cuba,1,1,,
    1990-04-02,Peru,Fiji,2,1,Fiji,
    1990-05-02,Chile,Peru,2,1,Peru,
    1990-05-16,Peru,Chile,1,0,,final
    1990-04-02,Chile,Cuba,1,1,Chile,
    1990-05-20,Mali,Oman,1,0,,friendly
    """
  expected: List<Text> = [
    `{"tournaments":[{"name":"Tournament 1990","first_date":"1990-04-02",`,
    `"last_date":"1990-05-20","stages":[{"name":"Semi-finals","kind":"knockout","places":[0,`,
    `1],"byes":[]},{"name":"Final","kind":"knockout","places":[2],"byes":[]}],`,
    `"places":[{"id":0,"stage":0,"name":"Semi-final 1","shape":{"type":"tie",`,
    `"entrants":["Chile","Cuba"],"format":"single","totals":[1,1],"winner":"Chile",`,
    `"decided_by":"note","gaps":[]},"matches":[{"line":2,"date":"1990-04-02","home":"Chile",`,
    `"away":"Cuba","home_score":1,"away_score":1}],"next":2},{"id":1,"stage":0,`,
    `"name":"Semi-final 2","shape":{"type":"tie","entrants":["Peru","Fiji"],`,
    `"format":"single","totals":[2,1],"winner":"Peru","decided_by":"scores","gaps":[]},`,
    `"matches":[{"line":3,"date":"1990-04-02","home":"Peru","away":"Fiji","home_score":2,`,
    `"away_score":1}],"next":2},{"id":2,"stage":1,"name":"Final","shape":{"type":"tie",`,
    `"entrants":["Chile","Peru"],"format":"two_legs","totals":[2,2],"winner":"Peru",`,
    `"decided_by":"note","gaps":[]},"matches":[{"line":4,"date":"1990-05-02","home":"Chile",`,
    `"away":"Peru","home_score":2,"away_score":1},{"line":5,"date":"1990-05-16",`,
    `"home":"Peru","away":"Chile","home_score":1,"away_score":0}],"next":null}],`,
    `"links":[{"entrant":"Chile","from":0,"to":2,"finish":"winner","position":null},`,
    `{"entrant":"Peru","from":1,"to":2,"finish":"winner","position":null}],`,
    `"leftovers":[{"reason":"duplicate","match":{"line":6,"date":"1990-04-02","home":"Chile",`,
    `"away":"Cuba","home_score":1,"away_score":1}},{"reason":"friendly","match":{"line":7,`,
    `"date":"1990-05-20","home":"Mali","away":"Oman","home_score":1,"away_score":0}}],`,
    `"unfollowed":[{"line":3,"column":"known_winner","value":"Fiji"}]}]}`,
  ]

  check_json(input, expected)
}
