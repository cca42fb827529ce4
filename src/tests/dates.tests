// What the command prints for dates, and for changes that contradict them.
import server/scenarios { CommandResult }
import ../main { expect_run }

test "a date is carried through observations and equations" with scenarios {
  input = """
    12 before 11
    22 before 21
    11 = 22
    21 before 1
    date 12 from 350
    date 21 by 410
    ask date 11
    ask date 1
    ask date 99
    """
  stdout = """
    when is 11? from 350: date 12 from 350, 12 before 11
    when is 11? by 410: 11 = 22, 22 before 21, date 21 by 410
    when is 1? from 350: date 12 from 350, 12 before 11, 11 = 22, 22 before 21, 21 before 1
    when is 99? unknown
    row 1
      1 after 21 (from 350)
    row 2
      21 after 11 (from 350, by 410)
    row 3
      11 = 22 after 12 (from 350, by 410)
    row 4
      12 (from 350, by 410)

    """
  expect_run(input, CommandResult { stdout })
}

test "the evidence is the nearest date of the year, and a repeated date is one record"
    with scenarios {
  input = """
    4 before 3
    3 before 2
    2 before 1
    3 before 1
    date 4 from 70
    date 3 from 70
    date 3 from 70
    date 1 from 10
    ask date 1
    withdraw date 3 from 70
    ask date 1
    withdraw 4 before 3
    """
  stdout = """
    when is 1? from 70: date 3 from 70, 3 before 1
    when is 1? from 70: date 4 from 70, 4 before 3, 3 before 1
    row 1
      1 after 2 (from 10)
      4 (from 70)
    row 2
      2 after 3
    row 3
      3

    """
  expect_run(input, CommandResult { stdout })
}

test "years may be BC, and two bounds may be equal" with scenarios {
  input = """
    3 before 2
    2 before 1
    date 1 by -43
    date 3 from -42
    date 3 from -43
    date 7 from -9999999
    date 7 by 0
    """
  stdout = """
    row 1
      1 after 2 (from -43, by -43)
      7 (from -9999999, by 0)
    row 2
      2 after 3 (from -43, by -43)
    row 3
      3 (from -43, by -43)

    """
  stderr = "harris: line 4 is refused: it contradicts 3 before 2, 2 before 1, date 1 by -43\n"
  expect_run(input, CommandResult { exit_code: 1, stdout, stderr })
}

test "an observation that contradicts two dates is refused with both" with scenarios {
  input = """
    4 before 3
    2 before 1
    date 4 from 1200
    date 1 by 1100
    3 before 2
    ask 4 before 1
    """
  stdout = """
    is 4 before 1? no
    row 1
      1 after 2 (by 1100)
      3 after 4 (from 1200)
    row 2
      2 (by 1100)
      4 (from 1200)

    """
  stderr = "harris: line 5 is refused: it contradicts date 4 from 1200, 4 before 3, 2 before 1, date 1 by 1100\n"
  expect_run(input, CommandResult { exit_code: 1, stdout, stderr })
}

test "a loop is reported before a clash of dates" with scenarios {
  input = """
    2 before 1
    date 2 by 100
    date 1 from 200
    1 before 2
    """
  stdout = """
    row 1
      1 after 2 (from 200)
    row 2
      2 (by 100)

    """
  stderr = "harris: line 4 is refused: it contradicts 2 before 1\n"
  expect_run(input, CommandResult { exit_code: 1, stdout, stderr })
}

test "contexts are sorted as numbers, and years are printed in their plain form" with scenarios {
  input = """
    9223372036854775807 before 0
    10 before 0
    9 before 0
    100 = 10
    date 9 from -0
    date 0 by 0043
    """
  stdout = """
    row 1
      0 after 9, 10, 9223372036854775807 (from 0, by 43)
    row 2
      9 (from 0, by 43)
      10 = 100 (by 43)
      9223372036854775807 (by 43)

    """
  expect_run(input, CommandResult { stdout })
}
