// These tests run the real main on a simulated machine.
import server/scenarios { CommandResult, run_command, start_command }

fn with_tool(scene: fn()) {
  scenarios.run(main, autostart: false, files: [("in", "2 before 1\r\n3 before 2")], scene)
}

test "the edits come from a file or from standard input" with scenarios {
  with_tool(() => {
    expect run_command("in")
      == CommandResult { stdout: "row 1\n  1 after 2\nrow 2\n  2 after 3\nrow 3\n  3\n" }
    expect run_command("", input: "context 4\n") == CommandResult { stdout: "row 1\n  4\n" }
    expect run_command("", input: "") == CommandResult {}
  })
}

test "a question is answered from the lines above it" with scenarios {
  input = """
    12 before 11
    22 before 21
    11 = 22
    ask 12 before 21
    separate 11 22
    ask 12 before 21
    withdraw 22 before 21
    21 = 12
    22 before 11
    """
  stdout = """
    is 12 before 21? yes: 12 before 11, 11 = 22, 22 before 21
    is 12 before 21? no
    row 1
      11 after 12, 22
    row 2
      12 = 21
      22

    """
  with_tool(() => {
    expect run_command("", input: input) == CommandResult { stdout }
  })
}

test "each refused edit is explained, and the others are applied" with scenarios {
  input = """
    3 before 2
    2 = 4
    4 before 1
    1 before 3
    1 = 3
    7 before 7
    withdraw 3 before 1
    separate 1 3
    separate 2 2
    4 = 5
    separate 2 5
    """
  stderr = """
    harris: line 4 is refused: it contradicts 3 before 2, 2 = 4, 4 before 1
    harris: line 5 is refused: it contradicts 3 before 2, 2 = 4, 4 before 1
    harris: line 6 is refused: a context can't be before itself
    harris: line 7 is refused: that isn't recorded
    harris: line 8 is refused: they aren't equated
    harris: line 9 is refused: a context can't be separated from itself
    harris: line 11 is refused: they'd still be equated by 2 = 4, 4 = 5

    """
  stdout = "row 1\n  1 after 2\nrow 2\n  2 = 4 = 5 after 3\nrow 3\n  3\n"
  with_tool(() => {
    expect run_command("", input: input) == CommandResult { exit_code: 1, stdout, stderr }
  })
}

test "every mistake in a file is reported, and no matrix is printed" with scenarios {
  stderr = """
    harris: line 3: a context's number has to be made of digits alone
    harris: line 5: a context's number can't be above 9223372036854775807

    """
  with_tool(() => {
    expect run_command("", input: "# Trench 1\n\n1a = 2\n2 before 1\ncontext 99999999999999999999")
      == CommandResult { exit_code: 2, stderr }
  })
}

test "a missing file, and help" with scenarios {
  with_tool(() => {
    expect run_command("x")
      == CommandResult { exit_code: 2, stderr: "harris: \"x\": no such file or folder\n" }
    expect run_command("--help").stdout.contains("withdraw A before B")
  })
}

test "a reader that goes away ends the tool with 141" with scenarios {
  with_tool(() => {
    process = start_command("in")
    process.close_output()
    expect process.wait_for_exit(1m) == 141
  })
}
