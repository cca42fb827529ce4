// What the command prints for observations, equations and questions about order.
import server/scenarios { CommandResult }
import ../main { expect_run }

test "a question is answered from the lines above it" with scenarios {
  input = """
    12 before 11
    22 before 21
    11 = 22
    ask 12 before 21
    separate 11 22
    ask 12 before 21
    withdraw 22 before 21
    21 = 12
    22 before 11
    """
  stdout = """
    is 12 before 21? yes: 12 before 11, 11 = 22, 22 before 21
    is 12 before 21? no
    row 1
      11 after 12, 22
    row 2
      12 = 21
      22

    """
  expect_run(input, CommandResult { stdout })
}

test "each refused edit is explained, and the others are applied" with scenarios {
  input = """
    3 before 2
    2 = 4
    4 before 1
    1 before 3
    1 = 3
    7 before 7
    withdraw 3 before 1
    separate 1 3
    separate 2 2
    4 = 5
    separate 2 5
    """
  stderr = """
    harris: line 4 is refused: it contradicts 3 before 2, 2 = 4, 4 before 1
    harris: line 5 is refused: it contradicts 3 before 2, 2 = 4, 4 before 1
    harris: line 6 is refused: a context can't be before itself
    harris: line 7 is refused: that isn't recorded
    harris: line 8 is refused: they aren't equated
    harris: line 9 is refused: a context can't be separated from itself
    harris: line 11 is refused: they'd still be equated by 2 = 4, 4 = 5

    """
  stdout = "row 1\n  1 after 2\nrow 2\n  2 = 4 = 5 after 3\nrow 3\n  3\n"
  expect_run(input, CommandResult { exit_code: 1, stdout, stderr })
}

test "a ring of equations can be separated once one of them is withdrawn" with scenarios {
  input = """
    1 = 2
    2 = 3
    1 = 3
    4 before 3
    separate 1 3
    withdraw 3 = 2
    ask 4 before 2
    separate 3 1
    ask 4 before 2
    """
  stdout = """
    is 4 before 2? yes: 4 before 3, 3 = 1, 1 = 2
    is 4 before 2? no
    row 1
      1 = 2
      3 after 4
    row 2
      4

    """
  stderr = "harris: line 5 is refused: they'd still be equated by 1 = 2, 2 = 3\n"
  expect_run(input, CommandResult { exit_code: 1, stdout, stderr })
}

test "a link that an equation hid is shown again after the separation" with scenarios {
  input = """
    4 before 3
    2 before 1
    2 = 3
    4 before 1
    separate 2 3
    ask 3 before 1
    """
  stdout = """
    is 3 before 1? no
    row 1
      1 after 2, 4
      3 after 4
    row 2
      2
      4

    """
  expect_run(input, CommandResult { stdout })
}

test "no context is before itself, and neither a refusal nor a question adds one" with scenarios {
  input = """
    5 = 5
    7 before 7
    ask 5 before 5
    ask 8 before 5
    """
  stdout = "is 5 before 5? no\nis 8 before 5? no\nrow 1\n  5\n"
  stderr = "harris: line 2 is refused: a context can't be before itself\n"
  expect_run(input, CommandResult { exit_code: 1, stdout, stderr })
}
