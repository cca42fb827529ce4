// What the command prints for bounds once a record has been withdrawn, or two contexts separated.
import server/scenarios { CommandResult }
import ../main { expect_run }

test "a withdrawn date leaves the bounds that the other dates give" with scenarios {
  input = """
    3 before 2
    2 before 1
    date 2 from 190
    date 3 from 1900
    ask date 1
    withdraw date 3 from 1900
    ask date 1
    ask date 2
    ask date 3
    """
  stdout = """
    when is 1? from 1900: date 3 from 1900, 3 before 2, 2 before 1
    when is 1? from 190: date 2 from 190, 2 before 1
    when is 2? from 190: date 2 from 190
    when is 3? unknown
    row 1
      1 after 2 (from 190)
    row 2
      2 after 3 (from 190)
    row 3
      3

    """
  expect_run(input, CommandResult { stdout })
}

test "a hidden date takes over when the tighter one is withdrawn" with scenarios {
  input = """
    6 before 5
    date 6 from 900
    date 6 from 700
    date 8 by 800
    8 = 5
    withdraw date 6 from 900
    8 = 5
    ask date 8
    """
  stdout = """
    when is 8? from 700: date 6 from 700, 6 before 5, 5 = 8
    when is 8? by 800: date 8 by 800
    row 1
      5 = 8 after 6 (from 700, by 800)
    row 2
      6 (from 700, by 800)

    """
  stderr = "harris: line 5 is refused: it contradicts date 6 from 900, 6 before 5, date 8 by 800\n"
  expect_run(input, CommandResult { exit_code: 1, stdout, stderr })
}

test "the next of a context's many dates takes over from a withdrawn one" with scenarios {
  input = """
    3 before 2
    2 before 1
    date 3 from 10
    date 3 from 11
    date 3 from 12
    date 1 by 22
    date 1 by 21
    date 1 by 20
    date 2 from 21
    withdraw date 1 by 20
    withdraw date 3 from 12
    ask date 2
    date 2 from 21
    """
  stdout = """
    when is 2? from 11: date 3 from 11, 3 before 2
    when is 2? by 21: 2 before 1, date 1 by 21
    row 1
      1 after 2 (from 21, by 21)
    row 2
      2 after 3 (from 21, by 21)
    row 3
      3 (from 11, by 21)

    """
  stderr = "harris: line 9 is refused: it contradicts 2 before 1, date 1 by 20\n"
  expect_run(input, CommandResult { exit_code: 1, stdout, stderr })
}

test "dates can be revised past the ones that were withdrawn" with scenarios {
  input = """
    date 0 from 0
    date 0 by 5
    date 10 from -10
    date 10 by -5
    5 before 0
    10 before 5
    withdraw date 0 from 0
    withdraw date 0 by 5
    date 0 from 6
    date 0 by 8
    withdraw date 10 from -10
    withdraw date 10 by -5
    ask date 10
    date 10 from -4
    date 10 by -2
    """
  stdout = """
    when is 10? by 8: 10 before 5, 5 before 0, date 0 by 8
    row 1
      0 after 5 (from 6, by 8)
    row 2
      5 after 10 (from -4, by 8)
    row 3
      10 (from -4, by -2)

    """
  expect_run(input, CommandResult { stdout })
}

test "a withdrawn observation cuts a date off only where no other chain carries it" with scenarios {
  input = """
    4 before 2
    4 before 3
    2 before 1
    3 before 1
    date 4 from 500
    withdraw 4 before 2
    ask date 2
    ask date 1
    date 2 by 100
    date 1 by 100
    """
  stdout = """
    when is 2? unknown
    when is 1? from 500: date 4 from 500, 4 before 3, 3 before 1
    row 1
      1 after 2, 3 (from 500)
    row 2
      2 (by 100)
      3 after 4 (from 500)
    row 3
      4 (from 500)

    """
  stderr = "harris: line 10 is refused: it contradicts date 4 from 500, 4 before 3, 3 before 1\n"
  expect_run(input, CommandResult { exit_code: 1, stdout, stderr })
}

test "a date stays on its own context through an equation and a separation" with scenarios {
  input = """
    11 before 10
    22 before 20
    11 = 22
    date 11 from 350
    date 22 from 120
    date 20 by 400
    withdraw date 22 from 350
    ask date 20
    separate 11 22
    ask date 20
    """
  stdout = """
    when is 20? from 350: date 11 from 350, 11 = 22, 22 before 20
    when is 20? by 400: date 20 by 400
    when is 20? from 120: date 22 from 120, 22 before 20
    when is 20? by 400: date 20 by 400
    row 1
      10 after 11 (from 350)
      20 after 22 (from 120, by 400)
    row 2
      11 (from 350)
      22 (from 120, by 400)

    """
  stderr = "harris: line 7 is refused: that isn't recorded\n"
  expect_run(input, CommandResult { exit_code: 1, stdout, stderr })
}

test "a separation cuts a date off from a whole ring of equations" with scenarios {
  input = """
    1 = 2
    2 = 3
    3 = 1
    4 before 2
    date 9 by 60
    9 = 1
    ask date 4
    separate 1 9
    ask date 3
    ask date 4
    date 4 from 300
    """
  stdout = """
    when is 4? by 60: 4 before 2, 2 = 1, 1 = 9, date 9 by 60
    when is 3? unknown
    when is 4? unknown
    row 1
      1 = 2 = 3 after 4 (from 300)
      9 (by 60)
    row 2
      4 (from 300)

    """
  expect_run(input, CommandResult { stdout })
}
