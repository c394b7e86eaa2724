// What the command writes for friendlies, with and without notes.
import server/scenarios
import /src/command { check_output, header }

test "a level tie's loser doesn't reach the final by a later friendly" with scenarios {
  input = header + """
    1980-06-01,Chile,Peru,1,1
    1980-06-02,Ghana,Togo,2,0
    1980-06-06,Chile,Ghana,2,0
    1980-07-20,Peru,Laos,0,1
    """
  output = """
    == Tournament 1980 (1980-06-01 to 1980-07-20) ==

    Semi-finals
      Semi-final 1: Chile went on
        1980-06-01  Chile  1-1  Peru
      Semi-final 2: Ghana won
        1980-06-02  Ghana  2-0  Togo

    Final
      Final: Chile won
        Chile  <- winner of Semi-final 1
        Ghana  <- winner of Semi-final 2
        1980-06-06  Chile  2-0  Ghana

    Leftovers
      1980-07-20  Peru  0-1  Laos  (line 5 fits no group or round)

    """
  check_output(input, output)
}

test "a level tie's loser doesn't make the played final missing by a later friendly"
    with scenarios {
  input = header + """
    1980-06-01,Iran,Chile,1,2
    1980-06-01,Fiji,Ghana,0,1
    1980-06-04,Chile,Iran,3,1
    1980-06-04,Ghana,Fiji,1,1
    1980-06-10,Chile,Peru,0,0
    1980-06-11,Ghana,Togo,2,1
    1980-06-13,Peru,Chile,1,1
    1980-06-14,Togo,Ghana,0,1
    1980-06-19,Chile,Ghana,2,0
    1980-06-22,Ghana,Chile,0,1
    1980-07-20,Peru,Laos,1,0
    """
  output = """
    == Tournament 1980 (1980-06-01 to 1980-07-20) ==

    Quarter-finals
      Quarter-final 1 (two legs): Chile won 5-2 on aggregate
        1980-06-01  Iran   1-2  Chile
        1980-06-04  Chile  3-1  Iran
      Quarter-final 2 (two legs): Ghana won 2-1 on aggregate
        1980-06-01  Fiji   0-1  Ghana
        1980-06-04  Ghana  1-1  Fiji
      Byes: Peru, Togo

    Semi-finals
      Semi-final 1 (two legs): Chile went on
        Chile  <- winner of Quarter-final 1
        1980-06-10  Chile  0-0  Peru
        1980-06-13  Peru   1-1  Chile
      Semi-final 2 (two legs): Ghana won 3-1 on aggregate
        Ghana  <- winner of Quarter-final 2
        1980-06-11  Ghana  2-1  Togo
        1980-06-14  Togo   0-1  Ghana

    Final
      Final (two legs): Chile won 3-0 on aggregate
        Chile  <- winner of Semi-final 1
        Ghana  <- winner of Semi-final 2
        1980-06-19  Chile  2-0  Ghana
        1980-06-22  Ghana  0-1  Chile

    Leftovers
      1980-07-20  Peru  1-0  Laos  (line 12 fits no group or round)

    """
  check_output(input, output)
}

test "an unbeaten side may still meet a newcomer in the final" with scenarios {
  input = header + """
    1981-06-01,Chile,Peru,1,1
    1981-06-08,Peru,Ghana,2,0
    1981-06-15,Peru,Laos,0,1
    """
  output = """
    == Tournament 1981 (1981-06-01 to 1981-06-15) ==

    Quarter-finals
      Quarter-final: Peru went on
        1981-06-01  Chile  1-1  Peru
      Byes: Ghana

    Semi-finals
      Semi-final: Peru won
        Peru  <- winner of Quarter-final
        1981-06-08  Peru  2-0  Ghana
      Byes: Laos

    Final
      Final: Laos won
        Peru  <- winner of Semi-final
        1981-06-15  Peru  0-1  Laos

    """
  check_output(input, output)
}

test "late friendlies are left over, after a group's final and after a cup" with scenarios {
  input = header + """
    1980-06-01,Chile,Peru,1,0
    1980-06-04,Chile,Ghana,2,0
    1980-06-07,Peru,Ghana,1,0
    1980-06-12,Chile,Peru,2,1
    1980-06-20,Chile,Laos,0,1
    1984-06-01,Chile,Peru,1,1
    1984-06-02,Ghana,Togo,2,0
    1984-06-06,Chile,Ghana,2,0
    1984-06-20,Peru,Laos,0,1
    1984-07-04,Ghana,Fiji,1,0
    """
  output = """
    == Tournament 1980 (1980-06-01 to 1980-06-20) ==

    Group stage
      Group 1
                  P  W  D  L  Score  Pts
        1  Chile  2  2  0  0    3-0    6
        2  Peru   2  1  0  1    1-1    3
        3  Ghana  2  0  0  2    0-3    0
        1980-06-01  Chile  1-0  Peru
        1980-06-04  Chile  2-0  Ghana
        1980-06-07  Peru   1-0  Ghana

    Final
      Final: Chile won
        Chile  <- 1st in Group 1
        Peru   <- 2nd in Group 1
        1980-06-12  Chile  2-1  Peru

    Leftovers
      1980-06-20  Chile  0-1  Laos  (line 6 fits no group or round)

    == Tournament 1984 (1984-06-01 to 1984-07-04) ==

    Semi-finals
      Semi-final 1: Chile went on
        1984-06-01  Chile  1-1  Peru
      Semi-final 2: Ghana won
        1984-06-02  Ghana  2-0  Togo

    Final
      Final: Chile won
        Chile  <- winner of Semi-final 1
        Ghana  <- winner of Semi-final 2
        1984-06-06  Chile  2-0  Ghana

    Leftovers
      1984-06-20  Peru   0-1  Laos  (line 10 fits no group or round)
      1984-07-04  Ghana  1-0  Fiji  (line 11 fits no group or round)

    """
  check_output(input, output)
}

test "a noted winner can make a later match a late friendly, and a noted stage a tie"
    with scenarios {
  input = """
    date,home,away,home_score,away_score,known_winner,known_stage
    1980-06-01,Chile,Peru,2,0,,
    1980-06-05,Chile,Ghana,1,1,Ghana,
    1980-06-20,Chile,Laos,1,0,,
    1984-06-01,Chile,Peru,2,0,,
    1984-06-05,Chile,Ghana,1,0,,
    1984-06-10,Peru,Togo,1,0,,third place
    """
  output = """
    == Tournament 1980 (1980-06-01 to 1980-06-20) ==

    Semi-finals
      Semi-final: Chile won
        1980-06-01  Chile  2-0  Peru
      Byes: Ghana

    Final
      Final: Ghana won, as noted
        Chile  <- winner of Semi-final
        1980-06-05  Chile  1-1  Ghana

    Leftovers
      1980-06-20  Chile  1-0  Laos  (line 4 fits no group or round)

    == Tournament 1984 (1984-06-01 to 1984-06-10) ==

    Semi-finals
      Semi-final 1: Chile won
        1984-06-01  Chile  2-0  Peru
      Semi-final 2: missing, Ghana v Togo

    Final
      Final: Chile won
        Chile  <- winner of Semi-final 1
        1984-06-05  Chile  1-0  Ghana

    Third place
      Third place: Peru won
        Peru  <- loser of Semi-final 1
        1984-06-10  Peru  1-0  Togo

    """
  check_output(input, output)
}

test "a noted friendly is left over, and counts toward the dates" with scenarios {
  input = """
    date,home,away,home_score,away_score,known_stage
    2000-06-01,Chile,Cuba,2,0,
    2000-06-01,Peru,Fiji,5,0,
    2000-06-03,Chile,Peru,1,1,
    2000-06-03,Cuba,Fiji,1,1,
    2000-06-05,Cuba,Peru,1,0,
    2000-06-05,Fiji,Chile,0,1,
    2000-06-08,Peru,Fiji,2,0,
    2000-06-09,Chile,Cuba,3,1,
    2000-06-20,Fiji,Chile,2,1,friendly
    2004-06-01,Chile,Peru,2,1,
    2004-06-01,Ghana,Togo,1,0,
    2004-06-05,Peru,Togo,1,0,
    2004-06-30,Ghana,Chile,0,3,friendly
    """
  output = """
    == Tournament 2000 (2000-06-01 to 2000-06-20) ==

    Group stage
      Group 1
                  P  W  D  L  Score  Pts
        1  Chile  3  2  1  0    4-1    7
        2  Cuba   3  1  1  1    2-3    4
        3  Peru   3  1  1  1    6-2    4
        4  Fiji   3  0  1  2    1-7    1
        2000-06-01  Chile  2-0  Cuba
        2000-06-01  Peru   5-0  Fiji
        2000-06-03  Chile  1-1  Peru
        2000-06-03  Cuba   1-1  Fiji
        2000-06-05  Cuba   1-0  Peru
        2000-06-05  Fiji   0-1  Chile

    Final
      Final: Chile won
        Chile  <- 1st in Group 1
        Cuba   <- 2nd in Group 1
        2000-06-09  Chile  3-1  Cuba

    Third place
      Third place: Peru won
        Peru  <- 3rd in Group 1
        Fiji  <- 4th in Group 1
        2000-06-08  Peru  2-0  Fiji

    Leftovers
      2000-06-20  Fiji  2-1  Chile  (line 10 is noted as a friendly)

    == Tournament 2004 (2004-06-01 to 2004-06-30) ==

    Semi-finals
      Semi-final 1: Ghana won
        2004-06-01  Ghana  1-0  Togo
      Semi-final 2: Chile won
        2004-06-01  Chile  2-1  Peru

    Final
      Final: missing, Ghana v Chile

    Third place
      Third place: Peru won
        Togo  <- loser of Semi-final 1
        Peru  <- loser of Semi-final 2
        2004-06-05  Peru  1-0  Togo

    Leftovers
      2004-06-30  Ghana  0-3  Chile  (line 14 is noted as a friendly)

    """
  check_output(input, output)
}
