// These tests run the real main on a simulated machine.
import server/scenarios { CommandResult, run_command }
import ./report { Report }

const header = "date,home,away,home_score,away_score\n"

fn with_tool(scene: fn()) {
  scenarios.run(main, autostart: false, files: [("in", header + "2000-01-01,A,B,1,0\n")], scene)
}

test "it reads a file or standard input" with scenarios {
  with_tool(() => {
    expect run_command("in").stdout == """
      == Tournament 2000 (2000-01-01 to 2000-01-01) ==

      Leftovers
        2000-01-01  A  1-0  B  (line 2 fits no group or round)

      """
    expect run_command("", input: header) == CommandResult { stdout: "There are no matches.\n" }
    expect run_command("-", input: header) == run_command("", input: header)
  })
}

test "each failure has its exit code, and writes no output" with scenarios {
  with_tool(() => {
    expect run_command("", input: header + "2000-01-01,,B,1,0\n2000-01-01,A,,1,0\n")
      == CommandResult {
        exit_code: 1,
        stderr: "brackets: line 2: home is blank\nbrackets: line 3: away is blank\n",
      }

    expect run_command("x")
      == CommandResult { exit_code: 2, stderr: "brackets: \"x\": no such file or folder\n" }
    expect run_command("--wrong").exit_code == 2
  })
}

test "--break-days says where tournaments end" with scenarios {
  input = header + "1999-12-30,A,B,1,0\n2000-01-02,A,B,1,0\n"
  with_tool(() => {
    expect run_command("--json", input: input).stdout.contains(`"name": "Tournament 1999-2000"`)
    expect run_command("--json --break-days 2", input: input).stdout.count(`"first_date"`) == 2
    expect run_command("--break-days 0", input: input).exit_code == 2
  })
}

test "a group is drawn with its table and its gaps" with scenarios {
  input = header + """
    2000-01-01,Chile,Peru,2,0
    2000-01-01,Cuba,Fiji,1,1
    2000-01-04,Chile,Cuba,0,1
    2000-01-07,Fiji,Chile,0,3
    2000-01-07,Peru,Cuba,1,1
    2000-01-07,Peru,Cuba,1,1
    """
  with_tool(() => {
    expect run_command("--win-points 2", input: input).stdout == """
      == Tournament 2000 (2000-01-01 to 2000-01-07) ==

      Group stage
        Group 1
                    P  W  D  L  Score  Pts
          1  Chile  3  2  0  1    5-1    4
          2  Cuba   3  1  2  0    3-2    4
          3  Peru   2  0  1  1    1-3    1
          4  Fiji   2  0  1  1    1-4    1
          2000-01-01  Chile  2-0  Peru
          2000-01-01  Cuba   1-1  Fiji
          2000-01-04  Chile  0-1  Cuba
          2000-01-07  Fiji   0-3  Chile
          2000-01-07  Peru   1-1  Cuba
          (missing)   Peru   v    Fiji

      Leftovers
        2000-01-07  Peru  1-1  Cuba  (line 7 repeats another row)

      """
  })
}

test "a tie is drawn with where its entrants came from" with scenarios {
  input = header + """
    2000-01-01,Chile,Peru,2,2
    2000-01-08,Peru,Cuba,1,0
    2000-01-15,Cuba,Peru,3,1
    """
  with_tool(() => {
    expect run_command("", input: input).stdout == """
      == Tournament 2000 (2000-01-01 to 2000-01-15) ==

      Semi-finals
        Semi-final: Peru went on
          2000-01-01  Chile  2-2  Peru
        Byes: Cuba

      Final
        Final (two legs): Cuba won 3-2 on aggregate
          Peru  <- winner of Semi-final
          2000-01-08  Peru  1-0  Cuba
          2000-01-15  Cuba  3-1  Peru

      """
  })
}

test "a name can't control the terminal" with scenarios {
  input = header + "2000-01-01,\"A\u{1b}[2J\nZ\",B,1,0\n2000-01-05,\"A\u{1b}[2J\nZ\",C\u{7},1,0\n"
  with_tool(() => {
    output = run_command("", input: input).stdout
    expect output.contains("Byes: C")
      and not output.contains("\u{1b}")
      and not output.contains("\u{7}")
    expect output.lines().all(line => not line.trim().starts_with("Z"))
  })
}

test "notes that aren't followed come after the leftovers, and the exit code is 0" with scenarios {
  input =
    header.trim() + ",known_stage,known_winner\n2000-01-01,A\u{1b},A\u{1b},1,1,Final,a\u{1b}\n"
  with_tool(() => {
    result = run_command("", input: input)
    expect result.exit_code == 0 and not result.stdout.contains("\u{1b}")
    [blank, heading, winner, stage] = result.stdout.lines()[4..] else panic("four lines follow")
    expect blank == "" and heading == "Notes not followed"
    expect winner.starts_with("  line 2: known_winner is A")
    expect stage == "  line 2: known_stage is final"
  })
}

const example: [u8] = embed "../examples/cup.csv"

test "the JSON has every field that README.md lists, with null for what's unknown" with scenarios {
  with_tool(() => {
    output = run_command("--json", input: example.utf8_lossy()).stdout
    compact = output.lines().map(line => line.trim()).join("").replace(`": `, `":`)
    for part in [
      `{"tournaments":[{"name":"Tournament 1962","first_date":"1962-06-01","last_date":"1962-06-15",`,
      `{"name":"Semi-finals","kind":"knockout","places":[2,3],"byes":[]}`,
      `{"position":1,"entrant":"Iran","played":1,"won":1,"drawn":0,"lost":0,"scored":1,"conceded":0,"points":3}`,
      `"gaps":[{"between":["Fiji","Iran"]}]`,
      `{"type":"tie","entrants":["Chile","Ghana"],"format":"replayed","totals":[3,2],"winner":"Chile","decided_by":"scores","gaps":[]}`,
      `"shape":{"type":"missing","entrants":["Iran",null],"is_pairing_guessed":false},"matches":[],"next":4}`,
      `{"line":10,"date":"1962-06-15","home":"Chile","away":"Iran","home_score":1,"away_score":0}],"next":null}`,
      `{"entrant":"Iran","from":1,"to":4,"finish":"group_position","position":1}`,
      `{"entrant":"Chile","from":2,"to":4,"finish":"winner","position":null}`,
      `"leftovers":[{"reason":"no_structure","match":{"line":6,`,
      `"away_score":2}}],"unfollowed":[]}]}`,
    ] {
      expect compact.contains(part)
    }
  })
}

test "the JSON says exactly what was found" with scenarios {
  found = recovery.recover(matches.from_csv(example), recovery.Rules {})
  with_tool(() => {
    expect json.decode<Report>(run_command("--json", input: example.utf8_lossy()).stdout) == found
  })
}
