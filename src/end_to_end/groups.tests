// What the command writes for groups.
import server/scenarios
import /src/command { check_output, header }

test "a group is drawn with its table and its gaps" with scenarios {
  input = header + """
    2000-01-01,Chile,Peru,2,0
    2000-01-01,Cuba,Fiji,1,1
    2000-01-04,Chile,Cuba,0,1
    2000-01-07,Fiji,Chile,0,3
    2000-01-07,Peru,Cuba,1,1
    2000-01-07,Peru,Cuba,1,1
    """
  output = """
    == Tournament 2000 (2000-01-01 to 2000-01-07) ==

    Group stage
      Group 1
                  P  W  D  L  Score  Pts
        1  Chile  3  2  0  1    5-1    4
        2  Cuba   3  1  2  0    3-2    4
        3  Peru   2  0  1  1    1-3    1
        4  Fiji   2  0  1  1    1-4    1
        2000-01-01  Chile  2-0  Peru
        2000-01-01  Cuba   1-1  Fiji
        2000-01-04  Chile  0-1  Cuba
        2000-01-07  Fiji   0-3  Chile
        2000-01-07  Peru   1-1  Cuba
        (missing)   Peru   v    Fiji

    Leftovers
      2000-01-07  Peru  1-1  Cuba  (line 7 repeats another row)

    """
  check_output(input, output, options: "--win-points 2")
}

test "a qualifier leads to one group stage, and that to another" with scenarios {
  input = header + """
    1974-05-01,Chile,Laos,2,0
    1974-06-01,Chile,Peru,1,0
    1974-06-01,Ghana,Togo,1,0
    1974-06-01,Iran,Fiji,1,0
    1974-06-04,Chile,Cuba,2,0
    1974-06-04,Ghana,Mali,2,0
    1974-06-04,Iran,Oman,2,0
    1974-06-07,Peru,Cuba,1,0
    1974-06-07,Togo,Mali,1,0
    1974-06-07,Fiji,Oman,1,0
    1974-06-12,Chile,Ghana,0,1
    1974-06-15,Chile,Iran,2,0
    1974-06-18,Ghana,Iran,1,1
    """
  output = """
    == Tournament 1974 (1974-05-01 to 1974-06-18) ==

    Qualifying round
      Qualifying round tie: Chile won
        1974-05-01  Chile  2-0  Laos

    Group stage 1
      Group 1
        Chile  <- winner of Qualifying round tie
                  P  W  D  L  Score  Pts
        1  Chile  2  2  0  0    3-0    6
        2  Peru   2  1  0  1    1-1    3
        3  Cuba   2  0  0  2    0-3    0
        1974-06-01  Chile  1-0  Peru
        1974-06-04  Chile  2-0  Cuba
        1974-06-07  Peru   1-0  Cuba
      Group 2
                  P  W  D  L  Score  Pts
        1  Ghana  2  2  0  0    3-0    6
        2  Togo   2  1  0  1    1-1    3
        3  Mali   2  0  0  2    0-3    0
        1974-06-01  Ghana  1-0  Togo
        1974-06-04  Ghana  2-0  Mali
        1974-06-07  Togo   1-0  Mali
      Group 3
                 P  W  D  L  Score  Pts
        1  Iran  2  2  0  0    3-0    6
        2  Fiji  2  1  0  1    1-1    3
        3  Oman  2  0  0  2    0-3    0
        1974-06-01  Iran  1-0  Fiji
        1974-06-04  Iran  2-0  Oman
        1974-06-07  Fiji  1-0  Oman

    Group stage 2
      Group 4
        Chile  <- 1st in Group 1
        Ghana  <- 1st in Group 2
        Iran   <- 1st in Group 3
                  P  W  D  L  Score  Pts
        1  Ghana  2  1  1  0    2-1    4
        2  Chile  2  1  0  1    2-1    3
        3  Iran   2  0  1  1    1-3    1
        1974-06-12  Chile  0-1  Ghana
        1974-06-15  Chile  2-0  Iran
        1974-06-18  Ghana  1-1  Iran

    """
  check_output(input, output)
}

test "a play-off settles a group before the semi-finals" with scenarios {
  input = header + """
    1958-06-01,Chile,Peru,1,0
    1958-06-01,Ghana,Togo,1,0
    1958-06-04,Chile,Cuba,2,0
    1958-06-04,Ghana,Mali,2,0
    1958-06-07,Peru,Cuba,0,0
    1958-06-07,Togo,Mali,1,0
    1958-06-09,Cuba,Peru,2,1
    1958-06-12,Chile,Togo,1,1
    1958-06-12,Ghana,Cuba,3,0
    1958-06-14,Chile,Togo,2,0
    1958-06-18,Chile,Ghana,0,1
    """
  output = """
    == Tournament 1958 (1958-06-01 to 1958-06-18) ==

    Group stage
      Group 1
                  P  W  D  L  Score  Pts
        1  Chile  2  2  0  0    3-0    6
        2  Cuba   2  0  1  1    0-2    1
        3  Peru   2  0  1  1    0-1    1
        1958-06-01  Chile  1-0  Peru
        1958-06-04  Chile  2-0  Cuba
        1958-06-07  Peru   0-0  Cuba
      Group 2
                  P  W  D  L  Score  Pts
        1  Ghana  2  2  0  0    3-0    6
        2  Togo   2  1  0  1    1-1    3
        3  Mali   2  0  0  2    0-3    0
        1958-06-01  Ghana  1-0  Togo
        1958-06-04  Ghana  2-0  Mali
        1958-06-07  Togo   1-0  Mali

    Group play-off
      Group play-off: Cuba won
        Peru  <- 3rd in Group 1
        Cuba  <- 2nd in Group 1
        1958-06-09  Cuba  2-1  Peru

    Semi-finals
      Semi-final 1 (replayed): Chile won
        Chile  <- 1st in Group 1
        Togo   <- 2nd in Group 2
        1958-06-12  Chile  1-1  Togo
        1958-06-14  Chile  2-0  Togo
      Semi-final 2: Ghana won
        Ghana  <- 1st in Group 2
        Cuba   <- winner of Group play-off
        1958-06-12  Ghana  3-0  Cuba

    Final
      Final: Ghana won
        Chile  <- winner of Semi-final 1
        Ghana  <- winner of Semi-final 2
        1958-06-18  Chile  0-1  Ghana

    """
  check_output(input, output)
}

test "the beaten quarter-finalists may play a placement group" with scenarios {
  input = header + """
    1990-06-01,Chile,Peru,2,0
    1990-06-01,Ghana,Togo,2,0
    1990-06-01,Iran,Fiji,2,0
    1990-06-01,Cuba,Mali,2,0
    1990-06-05,Chile,Ghana,1,0
    1990-06-05,Iran,Cuba,1,0
    1990-06-05,Peru,Togo,1,0
    1990-06-05,Fiji,Mali,1,0
    1990-06-07,Peru,Fiji,2,0
    1990-06-07,Togo,Mali,1,0
    1990-06-09,Peru,Mali,3,0
    1990-06-09,Togo,Fiji,2,0
    1990-06-10,Chile,Iran,0,1
    """
  output = """
    == Tournament 1990 (1990-06-01 to 1990-06-10) ==

    Quarter-finals
      Quarter-final 1: Chile won
        1990-06-01  Chile  2-0  Peru
      Quarter-final 2: Ghana won
        1990-06-01  Ghana  2-0  Togo
      Quarter-final 3: Iran won
        1990-06-01  Iran  2-0  Fiji
      Quarter-final 4: Cuba won
        1990-06-01  Cuba  2-0  Mali

    Semi-finals
      Semi-final 1: Chile won
        Chile  <- winner of Quarter-final 1
        Ghana  <- winner of Quarter-final 2
        1990-06-05  Chile  1-0  Ghana
      Semi-final 2: Iran won
        Iran  <- winner of Quarter-final 3
        Cuba  <- winner of Quarter-final 4
        1990-06-05  Iran  1-0  Cuba

    Final
      Final: Iran won
        Chile  <- winner of Semi-final 1
        Iran   <- winner of Semi-final 2
        1990-06-10  Chile  0-1  Iran

    Placement groups
      Group 1
        Peru  <- loser of Quarter-final 1
        Togo  <- loser of Quarter-final 2
        Fiji  <- loser of Quarter-final 3
        Mali  <- loser of Quarter-final 4
                 P  W  D  L  Score  Pts
        1  Peru  3  3  0  0    6-0    9
        2  Togo  3  2  0  1    3-1    6
        3  Fiji  3  1  0  2    1-4    3
        4  Mali  3  0  0  3    0-5    0
        1990-06-05  Fiji  1-0  Mali
        1990-06-05  Peru  1-0  Togo
        1990-06-07  Peru  2-0  Fiji
        1990-06-07  Togo  1-0  Mali
        1990-06-09  Peru  3-0  Mali
        1990-06-09  Togo  2-0  Fiji

    """
  check_output(input, output)
}

test "a group of three doesn't take its semi-final and final into its table" with scenarios {
  input = header + """
    1980-06-01,Chile,Peru,2,0
    1980-06-03,Peru,Ghana,2,1
    1980-06-05,Ghana,Chile,0,1
    1980-06-10,Peru,Ghana,1,0
    1980-06-14,Chile,Peru,0,1
    """
  output = """
    == Tournament 1980 (1980-06-01 to 1980-06-14) ==

    Group stage
      Group 1
                  P  W  D  L  Score  Pts
        1  Chile  2  2  0  0    3-0    6
        2  Peru   2  1  0  1    2-3    3
        3  Ghana  2  0  0  2    1-3    0
        1980-06-01  Chile  2-0  Peru
        1980-06-03  Peru   2-1  Ghana
        1980-06-05  Ghana  0-1  Chile

    Semi-finals
      Semi-final: Peru won
        Peru   <- 2nd in Group 1
        Ghana  <- 3rd in Group 1
        1980-06-10  Peru  1-0  Ghana
      Byes: Chile

    Final
      Final: Peru won
        Chile  <- 1st in Group 1
        Peru   <- winner of Semi-final
        1980-06-14  Chile  0-1  Peru

    """
  check_output(input, output)
}

test "a group of three takes in two matches that can't be a semi-final and a final" with scenarios {
  input = header + """
    1980-06-01,Chile,Peru,2,0
    1980-06-03,Peru,Ghana,2,1
    1980-06-05,Ghana,Chile,0,1
    1980-06-10,Peru,Ghana,0,1
    1980-06-14,Chile,Peru,0,1
    """
  output = """
    == Tournament 1980 (1980-06-01 to 1980-06-14) ==

    Group stage
      Group 1
                  P  W  D  L  Score  Pts
        1  Chile  3  2  0  1    3-1    6
        2  Peru   4  2  0  2    3-4    6
        3  Ghana  3  1  0  2    2-3    3
        1980-06-01  Chile  2-0  Peru
        1980-06-03  Peru   2-1  Ghana
        1980-06-05  Ghana  0-1  Chile
        1980-06-10  Peru   0-1  Ghana
        1980-06-14  Chile  0-1  Peru
        (missing)   Chile  v    Ghana

    """
  check_output(input, output)
}

test "a group of three that lost a match is found beside a group of four" with scenarios {
  input = header + """
    1980-06-01,Chile,Peru,2,0
    1980-06-01,Ghana,Togo,2,0
    1980-06-01,Fiji,Laos,2,0
    1980-06-04,Chile,Ghana,2,0
    1980-06-04,Peru,Togo,2,0
    1980-06-07,Chile,Togo,2,0
    1980-06-07,Peru,Ghana,2,0
    1980-06-07,Iran,Fiji,1,1
    1980-06-12,Chile,Fiji,0,1
    1980-06-12,Iran,Peru,1,0
    1980-06-15,Chile,Peru,1,0
    1980-06-16,Iran,Fiji,1,0
    """
  output = """
    == Tournament 1980 (1980-06-01 to 1980-06-16) ==

    Group stage
      Group 1
                  P  W  D  L  Score  Pts
        1  Chile  3  3  0  0    6-0    9
        2  Peru   3  2  0  1    4-2    6
        3  Ghana  3  1  0  2    2-4    3
        4  Togo   3  0  0  3    0-6    0
        1980-06-01  Chile  2-0  Peru
        1980-06-01  Ghana  2-0  Togo
        1980-06-04  Chile  2-0  Ghana
        1980-06-04  Peru   2-0  Togo
        1980-06-07  Chile  2-0  Togo
        1980-06-07  Peru   2-0  Ghana
      Group 2
                 P  W  D  L  Score  Pts
        1  Fiji  2  1  1  0    3-1    4
        2  Iran  1  0  1  0    1-1    1
        3  Laos  1  0  0  1    0-2    0
        1980-06-01  Fiji  2-0  Laos
        1980-06-07  Iran  1-1  Fiji
        (missing)   Laos  v    Iran

    Semi-finals
      Semi-final 1: Iran won
        Peru  <- 2nd in Group 1
        Iran  <- 2nd in Group 2
        1980-06-12  Iran  1-0  Peru
      Semi-final 2: Fiji won
        Chile  <- 1st in Group 1
        Fiji   <- 1st in Group 2
        1980-06-12  Chile  0-1  Fiji

    Final
      Final: Iran won
        Iran  <- winner of Semi-final 1
        Fiji  <- winner of Semi-final 2
        1980-06-16  Iran  1-0  Fiji

    Third place
      Third place: Chile won
        Peru   <- loser of Semi-final 1
        Chile  <- loser of Semi-final 2
        1980-06-15  Chile  1-0  Peru

    """
  check_output(input, output)
}
