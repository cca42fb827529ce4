// What the command prints for observations, equations and questions about order.
import server/scenarios { CommandResult }
import ../main { expect_run }

test "a question is answered from the lines above it" with scenarios {
  input = """
    12 before 11
    22 before 21
    11 = 22
    ask 12 before 21
    separate 11 22
    ask 12 before 21
    withdraw 22 before 21
    21 = 12
    22 before 11
    """
  stdout = """
    is 12 before 21? yes: 12 before 11, 11 = 22, 22 before 21
    is 12 before 21? no
    row 1
      11 after 12, 22
    row 2
      12 = 21
      22

    """
  expect_run(input, CommandResult { stdout })
}

test "each refused edit is explained, and the others are applied" with scenarios {
  input = """
    3 before 2
    2 = 4
    4 before 1
    1 before 3
    1 = 3
    7 before 7
    withdraw 3 before 1
    separate 1 3
    separate 2 2
    4 = 5
    separate 2 5
    """
  stderr = """
    harris: line 4 is refused: it contradicts 3 before 2, 2 = 4, 4 before 1
    harris: line 5 is refused: it contradicts 3 before 2, 2 = 4, 4 before 1
    harris: line 6 is refused: a context can't be before itself
    harris: line 7 is refused: that isn't recorded
    harris: line 8 is refused: they aren't equated
    harris: line 9 is refused: a context can't be separated from itself
    harris: line 11 is refused: they'd still be equated by 2 = 4, 4 = 5

    """
  stdout = "row 1\n  1 after 2\nrow 2\n  2 = 4 = 5 after 3\nrow 3\n  3\n"
  expect_run(input, CommandResult { exit_code: 1, stdout, stderr })
}
