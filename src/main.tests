// These tests run the real main on a simulated machine.
import server/scenarios { CommandResult, run_command }
import ./command { check_json, check_output, compact, header, with_tool }
import ./report { Report }

test "it reads a file or standard input" with scenarios {
  with_tool(() => {
    expect run_command("in").stdout == """
      == Tournament 2000 (2000-01-01 to 2000-01-01) ==

      Leftovers
        2000-01-01  A  1-0  B  (line 2 fits no group or round)

      """
    expect run_command("", input: header) == CommandResult { stdout: "There are no matches.\n" }
    expect run_command("-", input: header) == run_command("", input: header)
  })
}

test "each failure has its exit code, and writes no output" with scenarios {
  with_tool(() => {
    expect run_command("", input: header + "2000-01-01,,B,1,0\n2000-01-01,A,,1,0\n")
      == CommandResult {
        exit_code: 1,
        stderr: "brackets: line 2: home is blank\nbrackets: line 3: away is blank\n",
      }

    expect run_command("x")
      == CommandResult { exit_code: 2, stderr: "brackets: \"x\": no such file or folder\n" }
    expect run_command("--wrong").exit_code == 2
  })
}

test "--break-days says where tournaments end" with scenarios {
  input = header + "1999-12-30,A,B,1,0\n2000-01-02,A,B,1,0\n"
  with_tool(() => {
    expect run_command("--json", input: input).stdout.contains(`"name": "Tournament 1999-2000"`)
    expect run_command("--json --break-days 2", input: input).stdout.count(`"first_date"`) == 2
    expect run_command("--break-days 0", input: input).exit_code == 2
  })
}

test "a group is drawn with its table and its gaps" with scenarios {
  input = header + """
    2000-01-01,Chile,Peru,2,0
    2000-01-01,Cuba,Fiji,1,1
    2000-01-04,Chile,Cuba,0,1
    2000-01-07,Fiji,Chile,0,3
    2000-01-07,Peru,Cuba,1,1
    2000-01-07,Peru,Cuba,1,1
    """
  output = """
    == Tournament 2000 (2000-01-01 to 2000-01-07) ==

    Group stage
      Group 1
                  P  W  D  L  Score  Pts
        1  Chile  3  2  0  1    5-1    4
        2  Cuba   3  1  2  0    3-2    4
        3  Peru   2  0  1  1    1-3    1
        4  Fiji   2  0  1  1    1-4    1
        2000-01-01  Chile  2-0  Peru
        2000-01-01  Cuba   1-1  Fiji
        2000-01-04  Chile  0-1  Cuba
        2000-01-07  Fiji   0-3  Chile
        2000-01-07  Peru   1-1  Cuba
        (missing)   Peru   v    Fiji

    Leftovers
      2000-01-07  Peru  1-1  Cuba  (line 7 repeats another row)

    """
  check_output(input, output, options: "--win-points 2")
}

test "a tie is drawn with where its entrants came from" with scenarios {
  input = header + """
    2000-01-01,Chile,Peru,2,2
    2000-01-08,Peru,Cuba,1,0
    2000-01-15,Cuba,Peru,3,1
    """
  output = """
    == Tournament 2000 (2000-01-01 to 2000-01-15) ==

    Semi-finals
      Semi-final: Peru went on
        2000-01-01  Chile  2-2  Peru
      Byes: Cuba

    Final
      Final (two legs): Cuba won 3-2 on aggregate
        Peru  <- winner of Semi-final
        2000-01-08  Peru  1-0  Cuba
        2000-01-15  Cuba  3-1  Peru

    """
  check_output(input, output)
}

test "a name can't control the terminal" with scenarios {
  input = header + "2000-01-01,\"A\u{1b}[2J\nZ\",B,1,0\n2000-01-05,\"A\u{1b}[2J\nZ\",C\u{7},1,0\n"
  with_tool(() => {
    output = run_command("", input: input).stdout
    expect output.contains("Byes: C")
      and not output.contains("\u{1b}")
      and not output.contains("\u{7}")
    expect output.lines().all(line => not line.trim().starts_with("Z"))
  })
}

const example: [u8] = embed "../examples/cup.csv"

test "the JSON has every field that README.md lists, with null for what's unknown" with scenarios {
  with_tool(() => {
    output = compact(run_command("--json", input: example.utf8_lossy()).stdout)
    for part in [
      `{"tournaments":[{"name":"Tournament 1962","first_date":"1962-06-01","last_date":"1962-06-15",`,
      `{"name":"Semi-finals","kind":"knockout","places":[2,3],"byes":[]}`,
      `{"position":1,"entrant":"Iran","played":1,"won":1,"drawn":0,"lost":0,"scored":1,"conceded":0,"points":3}`,
      `"gaps":[{"between":["Fiji","Iran"]}]`,
      `{"type":"tie","entrants":["Chile","Ghana"],"format":"replayed","totals":[3,2],"winner":"Chile","decided_by":"scores","gaps":[]}`,
      `"shape":{"type":"missing","entrants":["Iran",null],"is_pairing_guessed":false},"matches":[],"next":4}`,
      `{"line":10,"date":"1962-06-15","home":"Chile","away":"Iran","home_score":1,"away_score":0}],"next":null}`,
      `{"entrant":"Iran","from":1,"to":4,"finish":"group_position","position":1}`,
      `{"entrant":"Chile","from":2,"to":4,"finish":"winner","position":null}`,
      `"leftovers":[{"reason":"no_structure","match":{"line":6,`,
      `"away_score":2}}],"unfollowed":[]}]}`,
    ] {
      expect output.contains(part)
    }
  })
}

test "the JSON says exactly what was found" with scenarios {
  found = recovery.recover(matches.from_csv(example), recovery.Rules {})
  with_tool(() => {
    expect json.decode<Report>(run_command("--json", input: example.utf8_lossy()).stdout) == found
  })
}

test "single semi-finals go to their winners, just before a final of two legs" with scenarios {
  input = header + """
    1980-06-01,Chile,Peru,4,0
    1980-06-01,Ghana,Togo,2,0
    1980-06-04,Chile,Ghana,2,0
    1980-06-07,Peru,Togo,1,0
    1980-06-08,Ghana,Chile,0,1
    """
  output = """
    == Tournament 1980 (1980-06-01 to 1980-06-08) ==

    Semi-finals
      Semi-final 1: Chile won
        1980-06-01  Chile  4-0  Peru
      Semi-final 2: Ghana won
        1980-06-01  Ghana  2-0  Togo

    Final
      Final (two legs): Chile won 3-0 on aggregate
        Chile  <- winner of Semi-final 1
        Ghana  <- winner of Semi-final 2
        1980-06-04  Chile  2-0  Ghana
        1980-06-08  Ghana  0-1  Chile

    Third place
      Third place: Peru won
        Peru  <- loser of Semi-final 1
        Togo  <- loser of Semi-final 2
        1980-06-07  Peru  1-0  Togo

    """
  check_output(input, output)
}

test "a group of three doesn't take its semi-final and final into its table" with scenarios {
  input = header + """
    1980-06-01,Chile,Peru,2,0
    1980-06-03,Peru,Ghana,2,1
    1980-06-05,Ghana,Chile,0,1
    1980-06-10,Peru,Ghana,1,0
    1980-06-14,Chile,Peru,0,1
    """
  output = """
    == Tournament 1980 (1980-06-01 to 1980-06-14) ==

    Group stage
      Group 1
                  P  W  D  L  Score  Pts
        1  Chile  2  2  0  0    3-0    6
        2  Peru   2  1  0  1    2-3    3
        3  Ghana  2  0  0  2    1-3    0
        1980-06-01  Chile  2-0  Peru
        1980-06-03  Peru   2-1  Ghana
        1980-06-05  Ghana  0-1  Chile

    Semi-finals
      Semi-final: Peru won
        Peru   <- 2nd in Group 1
        Ghana  <- 3rd in Group 1
        1980-06-10  Peru  1-0  Ghana
      Byes: Chile

    Final
      Final: Peru won
        Chile  <- 1st in Group 1
        Peru   <- winner of Semi-final
        1980-06-14  Chile  0-1  Peru

    """
  check_output(input, output)
}

test "it does take in two matches that can't be those" with scenarios {
  input = header + """
    1980-06-01,Chile,Peru,2,0
    1980-06-03,Peru,Ghana,2,1
    1980-06-05,Ghana,Chile,0,1
    1980-06-10,Peru,Ghana,0,1
    1980-06-14,Chile,Peru,0,1
    """
  output = """
    == Tournament 1980 (1980-06-01 to 1980-06-14) ==

    Group stage
      Group 1
                  P  W  D  L  Score  Pts
        1  Chile  3  2  0  1    3-1    6
        2  Peru   4  2  0  2    3-4    6
        3  Ghana  3  1  0  2    2-3    3
        1980-06-01  Chile  2-0  Peru
        1980-06-03  Peru   2-1  Ghana
        1980-06-05  Ghana  0-1  Chile
        1980-06-10  Peru   0-1  Ghana
        1980-06-14  Chile  0-1  Peru
        (missing)   Chile  v    Ghana

    """
  check_output(input, output)
}

test "a group of three that lost a match is found beside a group of four" with scenarios {
  input = header + """
    1980-06-01,Chile,Peru,2,0
    1980-06-01,Ghana,Togo,2,0
    1980-06-01,Fiji,Laos,2,0
    1980-06-04,Chile,Ghana,2,0
    1980-06-04,Peru,Togo,2,0
    1980-06-07,Chile,Togo,2,0
    1980-06-07,Peru,Ghana,2,0
    1980-06-07,Iran,Fiji,1,1
    1980-06-12,Chile,Fiji,0,1
    1980-06-12,Iran,Peru,1,0
    1980-06-15,Chile,Peru,1,0
    1980-06-16,Iran,Fiji,1,0
    """
  output = """
    == Tournament 1980 (1980-06-01 to 1980-06-16) ==

    Group stage
      Group 1
                  P  W  D  L  Score  Pts
        1  Chile  3  3  0  0    6-0    9
        2  Peru   3  2  0  1    4-2    6
        3  Ghana  3  1  0  2    2-4    3
        4  Togo   3  0  0  3    0-6    0
        1980-06-01  Chile  2-0  Peru
        1980-06-01  Ghana  2-0  Togo
        1980-06-04  Chile  2-0  Ghana
        1980-06-04  Peru   2-0  Togo
        1980-06-07  Chile  2-0  Togo
        1980-06-07  Peru   2-0  Ghana
      Group 2
                 P  W  D  L  Score  Pts
        1  Fiji  2  1  1  0    3-1    4
        2  Iran  1  0  1  0    1-1    1
        3  Laos  1  0  0  1    0-2    0
        1980-06-01  Fiji  2-0  Laos
        1980-06-07  Iran  1-1  Fiji
        (missing)   Laos  v    Iran

    Semi-finals
      Semi-final 1: Iran won
        Peru  <- 2nd in Group 1
        Iran  <- 2nd in Group 2
        1980-06-12  Iran  1-0  Peru
      Semi-final 2: Fiji won
        Chile  <- 1st in Group 1
        Fiji   <- 1st in Group 2
        1980-06-12  Chile  0-1  Fiji

    Final
      Final: Iran won
        Iran  <- winner of Semi-final 1
        Fiji  <- winner of Semi-final 2
        1980-06-16  Iran  1-0  Fiji

    Third place
      Third place: Chile won
        Peru   <- loser of Semi-final 1
        Chile  <- loser of Semi-final 2
        1980-06-15  Chile  1-0  Peru

    """
  check_output(input, output)
}

test "a lost play-off is shown as missing, beside a match for third place" with scenarios {
  input = header + """
    1980-06-01,Chile,Peru,2,0
    1980-06-01,Ghana,Togo,2,0
    1980-06-08,Peru,Chile,1,0
    1980-06-08,Togo,Ghana,0,1
    1980-06-21,Chile,Togo,1,0
    1980-06-22,Peru,Ghana,1,0
    """
  output = """
    == Tournament 1980 (1980-06-01 to 1980-06-22) ==

    Semi-finals
      Semi-final 1 (two legs and a play-off): Peru went on
        1980-06-01  Chile  2-0  Peru
        1980-06-08  Peru   1-0  Chile
        (missing)   Chile  v    Peru
      Semi-final 2 (two legs): Ghana won 3-0 on aggregate
        1980-06-01  Ghana  2-0  Togo
        1980-06-08  Togo   0-1  Ghana

    Final
      Final: Peru won
        Peru   <- winner of Semi-final 1
        Ghana  <- winner of Semi-final 2
        1980-06-22  Peru  1-0  Ghana

    Third place
      Third place: Chile won
        Chile  <- loser of Semi-final 1
        Togo   <- loser of Semi-final 2
        1980-06-21  Chile  1-0  Togo

    """
  check_output(input, output)
}
