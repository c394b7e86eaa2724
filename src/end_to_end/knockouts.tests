// What the command writes for ties and their rounds.
import server/scenarios
import /src/command { check_output, header }

test "a tie is drawn with where its entrants came from" with scenarios {
  input = header + """
    2000-01-01,Chile,Peru,2,2
    2000-01-08,Peru,Cuba,1,0
    2000-01-15,Cuba,Peru,3,1
    """
  output = """
    == Tournament 2000 (2000-01-01 to 2000-01-15) ==

    Semi-finals
      Semi-final: Peru went on
        2000-01-01  Chile  2-2  Peru
      Byes: Cuba

    Final
      Final (two legs): Cuba won 3-2 on aggregate
        Peru  <- winner of Semi-final
        2000-01-08  Peru  1-0  Cuba
        2000-01-15  Cuba  3-1  Peru

    """
  check_output(input, output)
}

test "three matches are two legs and a play-off, or a series" with scenarios {
  input = header + """
    1970-06-01,Chile,Peru,2,0
    1970-06-01,Ghana,Togo,2,0
    1970-06-08,Peru,Chile,1,0
    1970-06-08,Togo,Ghana,0,1
    1970-06-11,Chile,Peru,0,1
    1970-06-20,Peru,Ghana,1,0
    1970-06-22,Peru,Ghana,0,2
    1970-06-24,Ghana,Peru,0,1
    """
  output = """
    == Tournament 1970 (1970-06-01 to 1970-06-24) ==

    Semi-finals
      Semi-final 1 (two legs and a play-off): Peru won
        1970-06-01  Chile  2-0  Peru
        1970-06-08  Peru   1-0  Chile
        1970-06-11  Chile  0-1  Peru
      Semi-final 2 (two legs): Ghana won 3-0 on aggregate
        1970-06-01  Ghana  2-0  Togo
        1970-06-08  Togo   0-1  Ghana

    Final
      Final (a series): Peru won
        Peru   <- winner of Semi-final 1
        Ghana  <- winner of Semi-final 2
        1970-06-20  Peru   1-0  Ghana
        1970-06-22  Peru   0-2  Ghana
        1970-06-24  Ghana  0-1  Peru

    """
  check_output(input, output)
}

test "single semi-finals go to their winners, just before a final of two legs" with scenarios {
  input = header + """
    1980-06-01,Chile,Peru,4,0
    1980-06-01,Ghana,Togo,2,0
    1980-06-04,Chile,Ghana,2,0
    1980-06-07,Peru,Togo,1,0
    1980-06-08,Ghana,Chile,0,1
    """
  output = """
    == Tournament 1980 (1980-06-01 to 1980-06-08) ==

    Semi-finals
      Semi-final 1: Chile won
        1980-06-01  Chile  4-0  Peru
      Semi-final 2: Ghana won
        1980-06-01  Ghana  2-0  Togo

    Final
      Final (two legs): Chile won 3-0 on aggregate
        Chile  <- winner of Semi-final 1
        Ghana  <- winner of Semi-final 2
        1980-06-04  Chile  2-0  Ghana
        1980-06-08  Ghana  0-1  Chile

    Third place
      Third place: Peru won
        Peru  <- loser of Semi-final 1
        Togo  <- loser of Semi-final 2
        1980-06-07  Peru  1-0  Togo

    """
  check_output(input, output)
}

test "a lost play-off is shown as missing, beside a match for third place" with scenarios {
  input = header + """
    1980-06-01,Chile,Peru,2,0
    1980-06-01,Ghana,Togo,2,0
    1980-06-08,Peru,Chile,1,0
    1980-06-08,Togo,Ghana,0,1
    1980-06-21,Chile,Togo,1,0
    1980-06-22,Peru,Ghana,1,0
    """
  output = """
    == Tournament 1980 (1980-06-01 to 1980-06-22) ==

    Semi-finals
      Semi-final 1 (two legs and a play-off): Peru went on
        1980-06-01  Chile  2-0  Peru
        1980-06-08  Peru   1-0  Chile
        (missing)   Chile  v    Peru
      Semi-final 2 (two legs): Ghana won 3-0 on aggregate
        1980-06-01  Ghana  2-0  Togo
        1980-06-08  Togo   0-1  Ghana

    Final
      Final: Peru won
        Peru   <- winner of Semi-final 1
        Ghana  <- winner of Semi-final 2
        1980-06-22  Peru  1-0  Ghana

    Third place
      Third place: Chile won
        Chile  <- loser of Semi-final 1
        Togo   <- loser of Semi-final 2
        1980-06-21  Chile  1-0  Togo

    """
  check_output(input, output)
}
