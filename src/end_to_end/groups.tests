// What the command writes for groups.
import server/scenarios
import /src/command { check_output, header }

test "a group is drawn with its table and its gaps" with scenarios {
  input = header + """
    2000-01-01,Chile,Peru,2,0
    2000-01-01,Cuba,Fiji,1,1
    2000-01-04,Chile,Cuba,0,1
    2000-01-07,Fiji,Chile,0,3
    2000-01-07,Peru,Cuba,1,1
    2000-01-07,Peru,Cuba,1,1
    """
  output = """
    == Tournament 2000 (2000-01-01 to 2000-01-07) ==

    Group stage
      Group 1
                  P  W  D  L  Score  Pts
        1  Chile  3  2  0  1    5-1    4
        2  Cuba   3  1  2  0    3-2    4
        3  Peru   2  0  1  1    1-3    1
        4  Fiji   2  0  1  1    1-4    1
        2000-01-01  Chile  2-0  Peru
        2000-01-01  Cuba   1-1  Fiji
        2000-01-04  Chile  0-1  Cuba
        2000-01-07  Fiji   0-3  Chile
        2000-01-07  Peru   1-1  Cuba
        (missing)   Peru   v    Fiji

    Leftovers
      2000-01-07  Peru  1-1  Cuba  (line 7 repeats another row)

    """
  check_output(input, output, options: "--win-points 2")
}

test "a group of three doesn't take its semi-final and final into its table" with scenarios {
  input = header + """
    1980-06-01,Chile,Peru,2,0
    1980-06-03,Peru,Ghana,2,1
    1980-06-05,Ghana,Chile,0,1
    1980-06-10,Peru,Ghana,1,0
    1980-06-14,Chile,Peru,0,1
    """
  output = """
    == Tournament 1980 (1980-06-01 to 1980-06-14) ==

    Group stage
      Group 1
                  P  W  D  L  Score  Pts
        1  Chile  2  2  0  0    3-0    6
        2  Peru   2  1  0  1    2-3    3
        3  Ghana  2  0  0  2    1-3    0
        1980-06-01  Chile  2-0  Peru
        1980-06-03  Peru   2-1  Ghana
        1980-06-05  Ghana  0-1  Chile

    Semi-finals
      Semi-final: Peru won
        Peru   <- 2nd in Group 1
        Ghana  <- 3rd in Group 1
        1980-06-10  Peru  1-0  Ghana
      Byes: Chile

    Final
      Final: Peru won
        Chile  <- 1st in Group 1
        Peru   <- winner of Semi-final
        1980-06-14  Chile  0-1  Peru

    """
  check_output(input, output)
}

test "a group of three takes in two matches that can't be a semi-final and a final" with scenarios {
  input = header + """
    1980-06-01,Chile,Peru,2,0
    1980-06-03,Peru,Ghana,2,1
    1980-06-05,Ghana,Chile,0,1
    1980-06-10,Peru,Ghana,0,1
    1980-06-14,Chile,Peru,0,1
    """
  output = """
    == Tournament 1980 (1980-06-01 to 1980-06-14) ==

    Group stage
      Group 1
                  P  W  D  L  Score  Pts
        1  Chile  3  2  0  1    3-1    6
        2  Peru   4  2  0  2    3-4    6
        3  Ghana  3  1  0  2    2-3    3
        1980-06-01  Chile  2-0  Peru
        1980-06-03  Peru   2-1  Ghana
        1980-06-05  Ghana  0-1  Chile
        1980-06-10  Peru   0-1  Ghana
        1980-06-14  Chile  0-1  Peru
        (missing)   Chile  v    Ghana

    """
  check_output(input, output)
}

test "a group of three that lost a match is found beside a group of four" with scenarios {
  input = header + """
    1980-06-01,Chile,Peru,2,0
    1980-06-01,Ghana,Togo,2,0
    1980-06-01,Fiji,Laos,2,0
    1980-06-04,Chile,Ghana,2,0
    1980-06-04,Peru,Togo,2,0
    1980-06-07,Chile,Togo,2,0
    1980-06-07,Peru,Ghana,2,0
    1980-06-07,Iran,Fiji,1,1
    1980-06-12,Chile,Fiji,0,1
    1980-06-12,Iran,Peru,1,0
    1980-06-15,Chile,Peru,1,0
    1980-06-16,Iran,Fiji,1,0
    """
  output = """
    == Tournament 1980 (1980-06-01 to 1980-06-16) ==

    Group stage
      Group 1
                  P  W  D  L  Score  Pts
        1  Chile  3  3  0  0    6-0    9
        2  Peru   3  2  0  1    4-2    6
        3  Ghana  3  1  0  2    2-4    3
        4  Togo   3  0  0  3    0-6    0
        1980-06-01  Chile  2-0  Peru
        1980-06-01  Ghana  2-0  Togo
        1980-06-04  Chile  2-0  Ghana
        1980-06-04  Peru   2-0  Togo
        1980-06-07  Chile  2-0  Togo
        1980-06-07  Peru   2-0  Ghana
      Group 2
                 P  W  D  L  Score  Pts
        1  Fiji  2  1  1  0    3-1    4
        2  Iran  1  0  1  0    1-1    1
        3  Laos  1  0  0  1    0-2    0
        1980-06-01  Fiji  2-0  Laos
        1980-06-07  Iran  1-1  Fiji
        (missing)   Laos  v    Iran

    Semi-finals
      Semi-final 1: Iran won
        Peru  <- 2nd in Group 1
        Iran  <- 2nd in Group 2
        1980-06-12  Iran  1-0  Peru
      Semi-final 2: Fiji won
        Chile  <- 1st in Group 1
        Fiji   <- 1st in Group 2
        1980-06-12  Chile  0-1  Fiji

    Final
      Final: Iran won
        Iran  <- winner of Semi-final 1
        Fiji  <- winner of Semi-final 2
        1980-06-16  Iran  1-0  Fiji

    Third place
      Third place: Chile won
        Peru   <- loser of Semi-final 1
        Chile  <- loser of Semi-final 2
        1980-06-15  Chile  1-0  Peru

    """
  check_output(input, output)
}
