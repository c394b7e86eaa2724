// The command's input, options, exit codes and JSON. What it finds is tested in end_to_end/.
import server/scenarios { CommandResult, run_command }
import ./command { check_output, compact, header, with_tool }
import ./report { Report }

test "the command reads a file or standard input" with scenarios {
  with_tool(() => {
    expect run_command("in").stdout == """
      == Tournament 2000 (2000-01-01 to 2000-01-01) ==

      Leftovers
        2000-01-01  A  1-0  B  (line 2 fits no group or round)

      """
    expect run_command("", input: header) == CommandResult { stdout: "There are no matches.\n" }
    expect run_command("-", input: header) == run_command("", input: header)
  })
}

test "each failure has its exit code, and writes no output" with scenarios {
  with_tool(() => {
    expect run_command("", input: header + "2000-01-01,,B,1,0\n2000-01-01,A,,1,0\n")
      == CommandResult {
        exit_code: 1,
        stderr: "brackets: line 2: home is blank\nbrackets: line 3: away is blank\n",
      }

    expect run_command("x")
      == CommandResult { exit_code: 2, stderr: "brackets: \"x\": no such file or folder\n" }
    expect run_command("--wrong").exit_code == 2
  })
}

test "--break-days says where tournaments end" with scenarios {
  input = header + "1999-12-30,A,B,1,0\n2000-01-02,A,B,1,0\n"
  with_tool(() => {
    expect run_command("--json", input: input).stdout.contains(`"name": "Tournament 1999-2000"`)
    expect run_command("--json --break-days 2", input: input).stdout.count(`"first_date"`) == 2
    expect run_command("--break-days 0", input: input).exit_code == 2
  })
}

test "labels keep tournaments apart, and a break ends one under the same label" with scenarios {
  input = """
    tournament,date,home,away,home_score,away_score
    Youth Cup,1985-12-29,Peru,Chile,1,0
    Senior Cup,1985-12-28,Chile,Peru,2,0
    Senior Cup,1985-12-28,Ghana,Togo,0,1
    youth cup,1985-12-29,Togo,Ghana,0,3
    Senior Cup,1986-01-17,Chile,Togo,1,0
    Youth Cup,1986-01-02,Peru,Ghana,1,2
    Youth Cup,1986-01-23,Ghana,Peru,4,0
    """
  output = """
    == Senior Cup 1985-1986 (1985-12-28 to 1986-01-17) ==

    Semi-finals
      Semi-final 1: Chile won
        1985-12-28  Chile  2-0  Peru
      Semi-final 2: Togo won
        1985-12-28  Ghana  0-1  Togo

    Final
      Final: Chile won
        Chile  <- winner of Semi-final 1
        Togo   <- winner of Semi-final 2
        1986-01-17  Chile  1-0  Togo

    == Youth Cup 1985-1986 (1985-12-29 to 1986-01-02) ==

    Semi-finals
      Semi-final 1: Peru won
        1985-12-29  Peru  1-0  Chile
      Semi-final 2: Ghana won
        1985-12-29  Togo  0-3  Ghana

    Final
      Final: Ghana won
        Peru   <- winner of Semi-final 1
        Ghana  <- winner of Semi-final 2
        1986-01-02  Peru  1-2  Ghana

    == Youth Cup 1986 (1986-01-23 to 1986-01-23) ==

    Leftovers
      1986-01-23  Ghana  4-0  Peru  (line 8 fits no group or round)

    """
  check_output(input, output, options: "--break-days 20")
}

test "other separators and headings are read, and rows that can't count are left over"
    with scenarios {
  input = """
    Date;Home Team;Away Team;Home Score;Away Score;City
    1962-06-01;Chile;Peru;1;0;Arica
    1962-06-01;Ghana;Togo;0;0;Lima
    1962-06-04; CHILE ;Ghana;1;1;Arica
    1962-06-04;Peru;Togo;2;0;Lima
    1962-06-04;Togo;peru;0;2;Lima
    1962-06-05;Togo;Togo;1;0;Lima
    1962-06-07;Togo;Chile;0;3;Arica
    1962-06-07;Peru;Ghana;1;1;Lima
    """
  output = """
    == Tournament 1962 (1962-06-01 to 1962-06-07) ==

    Group stage
      Group 1
                  P  W  D  L  Score  Pts
        1  Chile  3  2  1  0    5-1    5
        2  Peru   3  1  1  1    3-2    3
        3  Ghana  3  0  3  0    2-2    3
        4  Togo   3  0  1  2    0-5    1
        1962-06-01  Chile  1-0  Peru
        1962-06-01  Ghana  0-0  Togo
        1962-06-04  Chile  1-1  Ghana
        1962-06-04  Peru   2-0  Togo
        1962-06-07  Peru   1-1  Ghana
        1962-06-07  Togo   0-3  Chile

    Leftovers
      1962-06-04  Togo  0-2  Peru  (line 6 repeats another row)
      1962-06-05  Togo  1-0  Togo  (line 7 has one entrant on both sides)

    """
  check_output(input, output, options: "--win-points 2")
}

test "a name can't control the terminal" with scenarios {
  input = header + "2000-01-01,\"A\u{1b}[2J\nZ\",B,1,0\n2000-01-05,\"A\u{1b}[2J\nZ\",C\u{7},1,0\n"
  with_tool(() => {
    output = run_command("", input: input).stdout
    expect output.contains("Byes: C")
      and not output.contains("\u{1b}")
      and not output.contains("\u{7}")
    expect output.lines().all(line => not line.trim().starts_with("Z"))
  })
}

const example: [u8] = embed "../examples/cup.csv"
const readme: [u8] = embed "../README.md"

// The indented block that follows this sentence in README.md.
fn shown_after(sentence: Str) -> Text {
  (_, some(rest)) = readme.utf8_lossy().cut_text("{sentence}\n\n") else panic("README.md has it")
  lines = rest.lines()
  end = lines.find_where(line => not line.is_empty() and not line.starts_with("    "))
    else panic("a paragraph follows it")
  lines[..end].map(line => line.trim_prefix("    ")).join("\n")
}

test "README.md's example runs as shown" with scenarios {
  input = shown_after("That file has these results:")
  expect input == example.utf8_lossy()
  check_output(input, shown_after("The command writes:"))
}

test "the JSON has every field that README.md lists, with null for what's unknown" with scenarios {
  with_tool(() => {
    output = compact(run_command("--json", input: example.utf8_lossy()).stdout)
    for part in [
      `{"tournaments":[{"name":"Tournament 1962","first_date":"1962-06-01","last_date":"1962-06-15",`,
      `{"name":"Semi-finals","kind":"knockout","places":[2,3],"byes":[]}`,
      `{"position":1,"entrant":"Iran","played":1,"won":1,"drawn":0,"lost":0,"scored":1,"conceded":0,"points":3}`,
      `"gaps":[{"between":["Fiji","Iran"]}]`,
      `{"type":"tie","entrants":["Chile","Ghana"],"format":"replayed","totals":[3,2],"winner":"Chile","decided_by":"scores","gaps":[]}`,
      `"shape":{"type":"missing","entrants":["Iran",null],"is_pairing_guessed":false},"matches":[],"next":4}`,
      `{"line":10,"date":"1962-06-15","home":"Chile","away":"Iran","home_score":1,"away_score":0}],"next":null}`,
      `{"entrant":"Iran","from":1,"to":4,"finish":"group_position","position":1}`,
      `{"entrant":"Chile","from":2,"to":4,"finish":"winner","position":null}`,
      `"leftovers":[{"reason":"no_structure","match":{"line":6,`,
      `"away_score":2}}],"unfollowed":[]}]}`,
    ] {
      expect output.contains(part)
    }
  })
}

test "the JSON says exactly what was found" with scenarios {
  found = recovery.recover(matches.from_csv(example), recovery.Rules {})
  with_tool(() => {
    expect json.decode<Report>(run_command("--json", input: example.utf8_lossy()).stdout) == found
  })
}
