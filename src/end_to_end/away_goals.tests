// What the command writes with --away-goals.
import server/scenarios
import /src/command { check_json, check_output }

test "--away-goals settles a level final, which has no winner without it" with scenarios {
  input = """
    date,home,away,home_score,away_score
    1975-04-02,Chile,Cuba,2,0
    1975-04-16,Cuba,Chile,1,1
    1975-04-02,Fiji,Peru,0,1
    1975-04-16,Peru,Fiji,3,1
    1975-05-07,Peru,Chile,2,1
    1975-05-21,Chile,Peru,1,0
    """
  output = """
    == Tournament 1975 (1975-04-02 to 1975-05-21) ==

    Semi-finals
      Semi-final 1 (two legs): Peru won 4-1 on aggregate
        1975-04-02  Fiji  0-1  Peru
        1975-04-16  Peru  3-1  Fiji
      Semi-final 2 (two legs): Chile won 3-1 on aggregate
        1975-04-02  Chile  2-0  Cuba
        1975-04-16  Cuba   1-1  Chile

    Final
      Final (two legs): Chile won on away goals
        Peru   <- winner of Semi-final 1
        Chile  <- winner of Semi-final 2
        1975-05-07  Peru   2-1  Chile
        1975-05-21  Chile  1-0  Peru

    """
  check_output(input, output, options: "--away-goals")
  check_output(input, output.replace("Chile won on away goals", "the results don't say who won"))
}

test "--away-goals doesn't overrule the side that went on" with scenarios {
  input = """
    date,home,away,home_score,away_score
    1976-04-07,Ghana,Iran,0,0
    1976-04-21,Iran,Ghana,1,1
    1976-04-07,Laos,Mali,3,1
    1976-04-21,Mali,Laos,2,0
    1976-05-05,Ghana,Laos,2,1
    1976-05-19,Laos,Ghana,2,1
    """
  output = """
    == Tournament 1976 (1976-04-07 to 1976-05-19) ==

    Semi-finals
      Semi-final 1 (two legs): Ghana won on away goals
        1976-04-07  Ghana  0-0  Iran
        1976-04-21  Iran   1-1  Ghana
      Semi-final 2 (two legs): Laos went on
        1976-04-07  Laos  3-1  Mali
        1976-04-21  Mali  2-0  Laos

    Final
      Final (two legs): the results don't say who won
        Ghana  <- winner of Semi-final 1
        Laos   <- winner of Semi-final 2
        1976-05-05  Ghana  2-1  Laos
        1976-05-19  Laos   2-1  Ghana

    """
  check_output(input, output, options: "--away-goals")
}

test "--away-goals doesn't overrule a note" with scenarios {
  input = """
    date,home,away,home_score,away_score,known_winner
    1975-04-02,Chile,Cuba,2,0,
    1975-04-16,Cuba,Chile,1,1,
    1975-04-02,Fiji,Peru,0,1,
    1975-04-16,Peru,Fiji,3,1,
    1975-05-07,Peru,Chile,2,1,
    1975-05-21,Chile,Peru,1,0,Peru
    """
  output = """
    == Tournament 1975 (1975-04-02 to 1975-05-21) ==

    Semi-finals
      Semi-final 1 (two legs): Peru won 4-1 on aggregate
        1975-04-02  Fiji  0-1  Peru
        1975-04-16  Peru  3-1  Fiji
      Semi-final 2 (two legs): Chile won 3-1 on aggregate
        1975-04-02  Chile  2-0  Cuba
        1975-04-16  Cuba   1-1  Chile

    Final
      Final (two legs): Peru won, as noted
        Peru   <- winner of Semi-final 1
        Chile  <- winner of Semi-final 2
        1975-05-07  Peru   2-1  Chile
        1975-05-21  Chile  1-0  Peru

    """
  check_output(input, output, options: "--away-goals")
}

test "--away-goals leaves a replay alone, and two legs at one home" with scenarios {
  input = """
    date,home,away,home_score,away_score
    1975-04-02,Chile,Cuba,2,0
    1975-04-16,Cuba,Chile,1,1
    1975-04-02,Fiji,Peru,0,1
    1975-04-16,Peru,Fiji,3,1
    1975-05-07,Peru,Chile,2,1
    1975-05-21,Peru,Chile,0,1
    1977-06-01,Ghana,Iran,2,0
    1977-06-01,Laos,Mali,1,0
    1977-06-08,Ghana,Laos,2,2
    1977-06-11,Laos,Ghana,0,0
    """
  output = """
    == Tournament 1975 (1975-04-02 to 1975-05-21) ==

    Semi-finals
      Semi-final 1 (two legs): Peru won 4-1 on aggregate
        1975-04-02  Fiji  0-1  Peru
        1975-04-16  Peru  3-1  Fiji
      Semi-final 2 (two legs): Chile won 3-1 on aggregate
        1975-04-02  Chile  2-0  Cuba
        1975-04-16  Cuba   1-1  Chile

    Final
      Final (two legs): the results don't say who won
        Peru   <- winner of Semi-final 1
        Chile  <- winner of Semi-final 2
        1975-05-07  Peru  2-1  Chile
        1975-05-21  Peru  0-1  Chile

    == Tournament 1977 (1977-06-01 to 1977-06-11) ==

    Semi-finals
      Semi-final 1: Ghana won
        1977-06-01  Ghana  2-0  Iran
      Semi-final 2: Laos won
        1977-06-01  Laos  1-0  Mali

    Final
      Final (replayed): the results don't say who won
        Ghana  <- winner of Semi-final 1
        Laos   <- winner of Semi-final 2
        1977-06-08  Ghana  2-2  Laos
        1977-06-11  Laos   0-0  Ghana

    """
  check_output(input, output, options: "--away-goals")
}

test "the JSON says what away goals decided, and its links name the winner" with scenarios {
  input = """
    date,home,away,home_score,away_score
    1978-04-05,Oman,Togo,1,2
    1978-04-19,Togo,Oman,0,1
    1978-04-05,Niger,Qatar,2,0
    1978-04-19,Qatar,Niger,0,0
    1978-05-03,Togo,Niger,0,0
    1978-05-17,Niger,Togo,2,2
    """
  expected: List<Text> = [
    `{"tournaments":[{"name":"Tournament 1978","first_date":"1978-04-05",`,
    `"last_date":"1978-05-17","stages":[{"name":"Semi-finals","kind":"knockout","places":[0,1],`,
    `"byes":[]},{"name":"Final","kind":"knockout","places":[2],"byes":[]}],"places":[{"id":0,`,
    `"stage":0,"name":"Semi-final 1","shape":{"type":"tie","entrants":["Oman","Togo"],`,
    `"format":"two_legs","totals":[2,2],"winner":"Togo","decided_by":"away_goals","gaps":[]},`,
    `"matches":[{"line":2,"date":"1978-04-05","home":"Oman","away":"Togo","home_score":1,`,
    `"away_score":2},{"line":3,"date":"1978-04-19","home":"Togo","away":"Oman","home_score":0,`,
    `"away_score":1}],"next":2},{"id":1,"stage":0,"name":"Semi-final 2","shape":{"type":"tie",`,
    `"entrants":["Niger","Qatar"],"format":"two_legs","totals":[2,0],"winner":"Niger",`,
    `"decided_by":"scores","gaps":[]},"matches":[{"line":4,"date":"1978-04-05","home":"Niger",`,
    `"away":"Qatar","home_score":2,"away_score":0},{"line":5,"date":"1978-04-19",`,
    `"home":"Qatar","away":"Niger","home_score":0,"away_score":0}],"next":2},{"id":2,"stage":1,`,
    `"name":"Final","shape":{"type":"tie","entrants":["Togo","Niger"],"format":"two_legs",`,
    `"totals":[2,2],"winner":"Togo","decided_by":"away_goals","gaps":[]},"matches":[{"line":6,`,
    `"date":"1978-05-03","home":"Togo","away":"Niger","home_score":0,"away_score":0},{"line":7,`,
    `"date":"1978-05-17","home":"Niger","away":"Togo","home_score":2,"away_score":2}],`,
    `"next":null}],"links":[{"entrant":"Togo","from":0,"to":2,"finish":"winner",`,
    `"position":null},{"entrant":"Niger","from":1,"to":2,"finish":"winner","position":null}],`,
    `"leftovers":[],"unfollowed":[]}]}`,
  ]

  check_json(input, expected, options: "--away-goals")
}
