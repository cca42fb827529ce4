// What the command prints when contexts are renumbered.
import server/scenarios { CommandResult }
import ../main { expect_run }

test "answers and the matrix use a context's new number" with scenarios {
  input = """
    12 before 11
    22 before 21
    11 = 22
    date 11 from 350
    renumber 11 to 31
    ask 12 before 21
    ask date 21
    """
  stdout = """
    is 12 before 21? yes: 12 before 31, 31 = 22, 22 before 21
    when is 21? from 350: date 31 from 350, 31 = 22, 22 before 21
    row 1
      21 after 22 (from 350)
    row 2
      22 = 31 after 12 (from 350)
    row 3
      12

    """
  expect_run(input, CommandResult { stdout })
}

test "a number that's in use keeps its records, and gains the renumbered ones" with scenarios {
  input = """
    250 before 204
    date 250 from 260
    206 before 205
    date 204 by 410
    ask 206 before 204
    renumber 250 to 205
    ask 206 before 204
    ask date 250
    """
  stdout = """
    is 206 before 204? no
    is 206 before 204? yes: 206 before 205, 205 before 204
    when is 250? unknown
    row 1
      204 after 205 (from 260, by 410)
    row 2
      205 after 206 (from 260, by 410)
    row 3
      206 (by 410)

    """
  expect_run(input, CommandResult { stdout })
}

test "records that become the same are one, and are withdrawn by the new number" with scenarios {
  input = """
    250 before 204
    205 before 204
    date 250 by 90
    date 205 by 90
    renumber 250 to 205
    withdraw 205 before 204
    withdraw date 205 by 90
    withdraw 250 before 204
    """
  stdout = """
    row 1
      204
      205

    """
  stderr = "harris: line 8 is refused: that isn't recorded\n"
  expect_run(input, CommandResult { exit_code: 1, stdout, stderr })
}

test "hidden records are renumbered too" with scenarios {
  input = """
    3 before 2
    2 before 1
    3 before 1
    date 3 from 100
    date 3 from 200
    renumber 3 to 9
    withdraw 9 before 2
    withdraw date 9 from 200
    """
  stdout = """
    row 1
      1 after 2, 9 (from 100)
    row 2
      2
      9 (from 100)

    """
  expect_run(input, CommandResult { stdout })
}

test "an equation between the two numbers becomes one of the new number with itself"
    with scenarios {
  input = """
    7 before 1
    8 before 2
    7 = 8
    8 = 9
    renumber 8 to 7
    withdraw 7 = 7
    separate 7 9
    """
  stdout = """
    row 1
      1 after 7
      2 after 7
      9
    row 2
      7

    """
  expect_run(input, CommandResult { stdout })
}

test "a renumbered date takes over from a withdrawn one of the same year" with scenarios {
  input = """
    3 before 2
    2 before 1
    date 3 from 70
    date 2 from 70
    withdraw date 2 from 70
    renumber 3 to 8
    date 3 by 50
    1 before 3
    ask date 1
    """
  stdout = """
    when is 1? from 70: date 8 from 70, 8 before 2, 2 before 1
    row 1
      1 after 2 (from 70)
      3 (by 50)
    row 2
      2 after 8 (from 70)
    row 3
      8 (from 70)

    """
  stderr = "harris: line 8 is refused: it contradicts date 8 from 70, 8 before 2, 2 before 1, date 3 by 50\n"
  expect_run(input, CommandResult { exit_code: 1, stdout, stderr })
}

test "an old number may be used again, so two can be swapped" with scenarios {
  input = """
    2 before 1
    date 1 from 1600
    renumber 1 to 99
    renumber 2 to 1
    renumber 99 to 2
    context 99
    """
  stdout = """
    row 1
      2 after 1 (from 1600)
      99
    row 2
      1

    """
  expect_run(input, CommandResult { stdout })
}

test "a context may be renumbered to its own number, but not once it's gone" with scenarios {
  input = """
    2 before 1
    context 5
    renumber 2 to 2
    renumber 5 to 6
    renumber 5 to 7
    """
  stdout = """
    row 1
      1 after 2
      6
    row 2
      2

    """
  stderr = "harris: line 5 is refused: that isn't recorded\n"
  expect_run(input, CommandResult { exit_code: 1, stdout, stderr })
}

test "a renumbering that would make a loop or cross two bounds is refused" with scenarios {
  input = """
    250 before 204
    204 before 205
    date 250 from 300
    date 7 by 200
    renumber 250 to 205
    renumber 7 to 204
    """
  stdout = """
    row 1
      7 (by 200)
      205 after 204 (from 300)
    row 2
      204 after 250 (from 300)
    row 3
      250 (from 300)

    """
  stderr = """
    harris: line 5 is refused: it contradicts 250 before 204, 204 before 205
    harris: line 6 is refused: it contradicts date 250 from 300, 250 before 204, date 7 by 200

    """
  expect_run(input, CommandResult { exit_code: 1, stdout, stderr })
}

test "lines after a refused renumbering apply as though it weren't there" with scenarios {
  input = """
    1 before 2
    3 before 4
    renumber 1 to 2
    renumber 3 to 1
    """
  stdout = """
    row 1
      2 after 1
      4 after 1
    row 2
      1

    """
  stderr = "harris: line 3 is refused: it contradicts 1 before 2\n"
  expect_run(input, CommandResult { exit_code: 1, stdout, stderr })
}

test "a renumbering is accepted once the date in its way is withdrawn" with scenarios {
  input = """
    4 before 3
    2 before 1
    date 4 from 1100
    date 4 from 1101
    date 1 by 1100
    renumber 2 to 3
    withdraw date 4 from 1101
    renumber 2 to 3
    """
  stdout = """
    row 1
      1 after 3 (from 1100, by 1100)
    row 2
      3 after 4 (from 1100, by 1100)
    row 3
      4 (from 1100, by 1100)

    """
  stderr = "harris: line 6 is refused: it contradicts date 4 from 1101, 4 before 3, 2 before 1, date 1 by 1100\n"
  expect_run(input, CommandResult { exit_code: 1, stdout, stderr })
}
