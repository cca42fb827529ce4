// These tests run the real main on a simulated machine.
import server/scenarios { CommandResult, run_command, start_command }

fn with_tool(scene: fn()) {
  scenarios.run(main, autostart: false, files: [("in", "2 before 1\r\n3 before 2")], scene)
}

// Runs the command with this text as its standard input.
pub fn expect_run(input: Str, expected: CommandResult) {
  with_tool(() => { expect run_command("", input: input) == expected })
}

test "the edits come from a file or from standard input" with scenarios {
  with_tool(() => {
    expect run_command("in")
      == CommandResult { stdout: "row 1\n  1 after 2\nrow 2\n  2 after 3\nrow 3\n  3\n" }
    expect run_command("", input: "context 4\n") == CommandResult { stdout: "row 1\n  4\n" }
    expect run_command("", input: "") == CommandResult {}
  })
}

test "a comment ends at a carriage return" with scenarios {
  expect_run("# Trench 1\r2 before 1 # the floor\r3 before 2\r", CommandResult {
    stdout: "row 1\n  1 after 2\nrow 2\n  2 after 3\nrow 3\n  3\n",
  })
}

test "a question is answered from the lines above it" with scenarios {
  input = """
    12 before 11
    22 before 21
    11 = 22
    ask 12 before 21
    separate 11 22
    ask 12 before 21
    withdraw 22 before 21
    21 = 12
    22 before 11
    """
  stdout = """
    is 12 before 21? yes: 12 before 11, 11 = 22, 22 before 21
    is 12 before 21? no
    row 1
      11 after 12, 22
    row 2
      12 = 21
      22

    """
  expect_run(input, CommandResult { stdout })
}

test "each refused edit is explained, and the others are applied" with scenarios {
  input = """
    3 before 2
    2 = 4
    4 before 1
    1 before 3
    1 = 3
    7 before 7
    withdraw 3 before 1
    separate 1 3
    separate 2 2
    4 = 5
    separate 2 5
    """
  stderr = """
    harris: line 4 is refused: it contradicts 3 before 2, 2 = 4, 4 before 1
    harris: line 5 is refused: it contradicts 3 before 2, 2 = 4, 4 before 1
    harris: line 6 is refused: a context can't be before itself
    harris: line 7 is refused: that isn't recorded
    harris: line 8 is refused: they aren't equated
    harris: line 9 is refused: a context can't be separated from itself
    harris: line 11 is refused: they'd still be equated by 2 = 4, 4 = 5

    """
  stdout = "row 1\n  1 after 2\nrow 2\n  2 = 4 = 5 after 3\nrow 3\n  3\n"
  expect_run(input, CommandResult { exit_code: 1, stdout, stderr })
}

test "a date is carried through observations and equations" with scenarios {
  input = """
    12 before 11
    22 before 21
    11 = 22
    21 before 1
    date 12 from 350
    date 21 by 410
    ask date 11
    ask date 1
    ask date 99
    """
  stdout = """
    when is 11? from 350: date 12 from 350, 12 before 11
    when is 11? by 410: 11 = 22, 22 before 21, date 21 by 410
    when is 1? from 350: date 12 from 350, 12 before 11, 11 = 22, 22 before 21, 21 before 1
    when is 99? unknown
    row 1
      1 after 21 (from 350)
    row 2
      21 after 11 (from 350, by 410)
    row 3
      11 = 22 after 12 (from 350, by 410)
    row 4
      12 (from 350, by 410)

    """
  expect_run(input, CommandResult { stdout })
}

test "an observation that contradicts two dates is refused with both" with scenarios {
  input = """
    4 before 3
    2 before 1
    date 4 from 1200
    date 1 by 1100
    3 before 2
    ask 4 before 1
    """
  stdout = """
    is 4 before 1? no
    row 1
      1 after 2 (by 1100)
      3 after 4 (from 1200)
    row 2
      2 (by 1100)
      4 (from 1200)

    """
  stderr = "harris: line 5 is refused: it contradicts date 4 from 1200, 4 before 3, 2 before 1, date 1 by 1100\n"
  expect_run(input, CommandResult { exit_code: 1, stdout, stderr })
}

test "years may be BC, and two bounds may be equal" with scenarios {
  input = """
    3 before 2
    2 before 1
    date 1 by -43
    date 3 from -42
    date 3 from -43
    date 7 from -9999999
    date 7 by 0
    """
  stdout = """
    row 1
      1 after 2 (from -43, by -43)
      7 (from -9999999, by 0)
    row 2
      2 after 3 (from -43, by -43)
    row 3
      3 (from -43, by -43)

    """
  stderr = "harris: line 4 is refused: it contradicts 3 before 2, 2 before 1, date 1 by -43\n"
  expect_run(input, CommandResult { exit_code: 1, stdout, stderr })
}

test "a hidden date takes over when the tighter one is withdrawn" with scenarios {
  input = """
    6 before 5
    date 6 from 900
    date 6 from 700
    date 8 by 800
    8 = 5
    withdraw date 6 from 900
    8 = 5
    ask date 8
    """
  stdout = """
    when is 8? from 700: date 6 from 700, 6 before 5, 5 = 8
    when is 8? by 800: date 8 by 800
    row 1
      5 = 8 after 6 (from 700, by 800)
    row 2
      6 (from 700, by 800)

    """
  stderr = "harris: line 5 is refused: it contradicts date 6 from 900, 6 before 5, date 8 by 800\n"
  expect_run(input, CommandResult { exit_code: 1, stdout, stderr })
}

test "a date stays on its own context through an equation and a separation" with scenarios {
  input = """
    11 before 10
    22 before 20
    11 = 22
    date 11 from 350
    date 22 from 120
    date 20 by 400
    withdraw date 22 from 350
    ask date 20
    separate 11 22
    ask date 20
    """
  stdout = """
    when is 20? from 350: date 11 from 350, 11 = 22, 22 before 20
    when is 20? by 400: date 20 by 400
    when is 20? from 120: date 22 from 120, 22 before 20
    when is 20? by 400: date 20 by 400
    row 1
      10 after 11 (from 350)
      20 after 22 (from 120, by 400)
    row 2
      11 (from 350)
      22 (from 120, by 400)

    """
  stderr = "harris: line 7 is refused: that isn't recorded\n"
  expect_run(input, CommandResult { exit_code: 1, stdout, stderr })
}

test "a loop is reported before a clash of dates" with scenarios {
  input = """
    2 before 1
    date 2 by 100
    date 1 from 200
    1 before 2
    """
  stdout = """
    row 1
      1 after 2 (from 200)
    row 2
      2 (by 100)

    """
  stderr = "harris: line 4 is refused: it contradicts 2 before 1\n"
  expect_run(input, CommandResult { exit_code: 1, stdout, stderr })
}

test "the evidence is the nearest date of the year, and a repeated date is one record"
    with scenarios {
  input = """
    4 before 3
    3 before 2
    2 before 1
    3 before 1
    date 4 from 70
    date 3 from 70
    date 3 from 70
    date 1 from 10
    ask date 1
    withdraw date 3 from 70
    ask date 1
    withdraw 4 before 3
    """
  stdout = """
    when is 1? from 70: date 3 from 70, 3 before 1
    when is 1? from 70: date 4 from 70, 4 before 3, 3 before 1
    row 1
      1 after 2 (from 10)
      4 (from 70)
    row 2
      2 after 3
    row 3
      3

    """
  expect_run(input, CommandResult { stdout })
}

test "a year that's out of range stops the whole file" with scenarios {
  input = """
    2 before 1
    date 1 from 350
    date 2 by 10000000
    """
  stderr = "harris: line 3: a year has to be made of digits, after a minus sign for BC, from -9999999 to 9999999\n"
  expect_run(input, CommandResult { exit_code: 2, stderr })
}

test "answers and the matrix use a context's new number" with scenarios {
  input = """
    12 before 11
    22 before 21
    11 = 22
    date 11 from 350
    renumber 11 to 31
    ask 12 before 21
    ask date 21
    """
  stdout = """
    is 12 before 21? yes: 12 before 31, 31 = 22, 22 before 21
    when is 21? from 350: date 31 from 350, 31 = 22, 22 before 21
    row 1
      21 after 22 (from 350)
    row 2
      22 = 31 after 12 (from 350)
    row 3
      12

    """
  expect_run(input, CommandResult { stdout })
}

test "a number that's in use keeps its records, and gains the renumbered ones" with scenarios {
  input = """
    250 before 204
    date 250 from 260
    206 before 205
    date 204 by 410
    ask 206 before 204
    renumber 250 to 205
    ask 206 before 204
    ask date 250
    """
  stdout = """
    is 206 before 204? no
    is 206 before 204? yes: 206 before 205, 205 before 204
    when is 250? unknown
    row 1
      204 after 205 (from 260, by 410)
    row 2
      205 after 206 (from 260, by 410)
    row 3
      206 (by 410)

    """
  expect_run(input, CommandResult { stdout })
}

test "records that become the same are one, and are withdrawn by the new number" with scenarios {
  input = """
    250 before 204
    205 before 204
    date 250 by 90
    date 205 by 90
    renumber 250 to 205
    withdraw 205 before 204
    withdraw date 205 by 90
    withdraw 250 before 204
    """
  stdout = """
    row 1
      204
      205

    """
  stderr = "harris: line 8 is refused: that isn't recorded\n"
  expect_run(input, CommandResult { exit_code: 1, stdout, stderr })
}

test "hidden records are renumbered too" with scenarios {
  input = """
    3 before 2
    2 before 1
    3 before 1
    date 3 from 100
    date 3 from 200
    renumber 3 to 9
    withdraw 9 before 2
    withdraw date 9 from 200
    """
  stdout = """
    row 1
      1 after 2, 9 (from 100)
    row 2
      2
      9 (from 100)

    """
  expect_run(input, CommandResult { stdout })
}

test "an equation between the two numbers becomes one of the new number with itself"
    with scenarios {
  input = """
    7 before 1
    8 before 2
    7 = 8
    8 = 9
    renumber 8 to 7
    withdraw 7 = 7
    separate 7 9
    """
  stdout = """
    row 1
      1 after 7
      2 after 7
      9
    row 2
      7

    """
  expect_run(input, CommandResult { stdout })
}

test "an old number may be used again, so two can be swapped" with scenarios {
  input = """
    2 before 1
    date 1 from 1600
    renumber 1 to 99
    renumber 2 to 1
    renumber 99 to 2
    context 99
    """
  stdout = """
    row 1
      2 after 1 (from 1600)
      99
    row 2
      1

    """
  expect_run(input, CommandResult { stdout })
}

test "a context may be renumbered to its own number, but not once it's gone" with scenarios {
  input = """
    2 before 1
    context 5
    renumber 2 to 2
    renumber 5 to 6
    renumber 5 to 7
    """
  stdout = """
    row 1
      1 after 2
      6
    row 2
      2

    """
  stderr = "harris: line 5 is refused: that isn't recorded\n"
  expect_run(input, CommandResult { exit_code: 1, stdout, stderr })
}

test "a malformed renumbering is told its form" with scenarios {
  input = """
    2 before 1
    renumber 2 3
    """
  stderr = "harris: line 2: expected 'renumber A to B', where A and B are made of digits alone, and aren't above 9223372036854775807\n"
  expect_run(input, CommandResult { exit_code: 2, stderr })
}

test "a renumbering that would make a loop or cross two bounds is refused" with scenarios {
  input = """
    250 before 204
    204 before 205
    date 250 from 300
    date 7 by 200
    renumber 250 to 205
    renumber 7 to 204
    """
  stdout = """
    row 1
      7 (by 200)
      205 after 204 (from 300)
    row 2
      204 after 250 (from 300)
    row 3
      250 (from 300)

    """
  stderr = """
    harris: line 5 is refused: it contradicts 250 before 204, 204 before 205
    harris: line 6 is refused: it contradicts date 250 from 300, 250 before 204, date 7 by 200

    """
  expect_run(input, CommandResult { exit_code: 1, stdout, stderr })
}

test "a withdrawn date leaves the bounds that the other dates give" with scenarios {
  input = """
    3 before 2
    2 before 1
    date 2 from 190
    date 3 from 1900
    ask date 1
    withdraw date 3 from 1900
    ask date 1
    ask date 2
    ask date 3
    """
  stdout = """
    when is 1? from 1900: date 3 from 1900, 3 before 2, 2 before 1
    when is 1? from 190: date 2 from 190, 2 before 1
    when is 2? from 190: date 2 from 190
    when is 3? unknown
    row 1
      1 after 2 (from 190)
    row 2
      2 after 3 (from 190)
    row 3
      3

    """
  expect_run(input, CommandResult { stdout })
}

test "a withdrawn observation cuts a date off only where no other chain carries it" with scenarios {
  input = """
    4 before 2
    4 before 3
    2 before 1
    3 before 1
    date 4 from 500
    withdraw 4 before 2
    ask date 2
    ask date 1
    date 2 by 100
    date 1 by 100
    """
  stdout = """
    when is 2? unknown
    when is 1? from 500: date 4 from 500, 4 before 3, 3 before 1
    row 1
      1 after 2, 3 (from 500)
    row 2
      2 (by 100)
      3 after 4 (from 500)
    row 3
      4 (from 500)

    """
  stderr = "harris: line 10 is refused: it contradicts date 4 from 500, 4 before 3, 3 before 1\n"
  expect_run(input, CommandResult { exit_code: 1, stdout, stderr })
}

test "a separation cuts a date off from a whole ring of equations" with scenarios {
  input = """
    1 = 2
    2 = 3
    3 = 1
    4 before 2
    date 9 by 60
    9 = 1
    ask date 4
    separate 1 9
    ask date 3
    ask date 4
    date 4 from 300
    """
  stdout = """
    when is 4? by 60: 4 before 2, 2 = 1, 1 = 9, date 9 by 60
    when is 3? unknown
    when is 4? unknown
    row 1
      1 = 2 = 3 after 4 (from 300)
      9 (by 60)
    row 2
      4 (from 300)

    """
  expect_run(input, CommandResult { stdout })
}

test "the next of a context's many dates takes over from a withdrawn one" with scenarios {
  input = """
    3 before 2
    2 before 1
    date 3 from 10
    date 3 from 11
    date 3 from 12
    date 1 by 22
    date 1 by 21
    date 1 by 20
    date 2 from 21
    withdraw date 1 by 20
    withdraw date 3 from 12
    ask date 2
    date 2 from 21
    """
  stdout = """
    when is 2? from 11: date 3 from 11, 3 before 2
    when is 2? by 21: 2 before 1, date 1 by 21
    row 1
      1 after 2 (from 21, by 21)
    row 2
      2 after 3 (from 21, by 21)
    row 3
      3 (from 11, by 21)

    """
  stderr = "harris: line 9 is refused: it contradicts 2 before 1, date 1 by 20\n"
  expect_run(input, CommandResult { exit_code: 1, stdout, stderr })
}

test "dates can be revised past the ones that were withdrawn" with scenarios {
  input = """
    date 0 from 0
    date 0 by 5
    date 10 from -10
    date 10 by -5
    5 before 0
    10 before 5
    withdraw date 0 from 0
    withdraw date 0 by 5
    date 0 from 6
    date 0 by 8
    withdraw date 10 from -10
    withdraw date 10 by -5
    ask date 10
    date 10 from -4
    date 10 by -2
    """
  stdout = """
    when is 10? by 8: 10 before 5, 5 before 0, date 0 by 8
    row 1
      0 after 5 (from 6, by 8)
    row 2
      5 after 10 (from -4, by 8)
    row 3
      10 (from -4, by -2)

    """
  expect_run(input, CommandResult { stdout })
}

test "a renumbered date takes over from a withdrawn one of the same year" with scenarios {
  input = """
    3 before 2
    2 before 1
    date 3 from 70
    date 2 from 70
    withdraw date 2 from 70
    renumber 3 to 8
    date 3 by 50
    1 before 3
    ask date 1
    """
  stdout = """
    when is 1? from 70: date 8 from 70, 8 before 2, 2 before 1
    row 1
      1 after 2 (from 70)
      3 (by 50)
    row 2
      2 after 8 (from 70)
    row 3
      8 (from 70)

    """
  stderr = "harris: line 8 is refused: it contradicts date 8 from 70, 8 before 2, 2 before 1, date 3 by 50\n"
  expect_run(input, CommandResult { exit_code: 1, stdout, stderr })
}

test "lines after a refused renumbering apply as though it weren't there" with scenarios {
  input = """
    1 before 2
    3 before 4
    renumber 1 to 2
    renumber 3 to 1
    """
  stdout = """
    row 1
      2 after 1
      4 after 1
    row 2
      1

    """
  stderr = "harris: line 3 is refused: it contradicts 1 before 2\n"
  expect_run(input, CommandResult { exit_code: 1, stdout, stderr })
}

test "every mistake in a file is reported, and no matrix is printed" with scenarios {
  stderr = """
    harris: line 3: a context's number has to be made of digits alone
    harris: line 5: a context's number can't be above 9223372036854775807

    """
  expect_run("# Trench 1\n\n1a = 2\n2 before 1\ncontext 99999999999999999999", CommandResult {
    exit_code: 2,
    stderr,
  })
}

test "a missing file, and help" with scenarios {
  with_tool(() => {
    expect run_command("x")
      == CommandResult { exit_code: 2, stderr: "harris: \"x\": no such file or folder\n" }
    expect run_command("--help").stdout.contains("withdraw A before B")
    expect run_command("--help").stdout.contains("renumber A to B")
  })
}

test "a reader that goes away ends the tool with 141" with scenarios {
  with_tool(() => {
    process = start_command("in")
    process.close_output()
    expect process.wait_for_exit(1m) == 141
  })
}
