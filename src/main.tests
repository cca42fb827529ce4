// These tests run the real main on a simulated machine, and try its input, its output and lines
// that it can't read. Those in tests/ try what it prints for each kind of edit.
import server/scenarios { CommandResult, run_command, start_command, write_file }

fn with_tool(scene: fn()) {
  scenarios.run(main, autostart: false, files: [("in", "2 before 1\r\n3 before 2")], scene)
}

// Runs the command with this text as its standard input.
pub fn expect_run(input: Str, expected: CommandResult) {
  with_tool(() => { expect run_command("", input: input) == expected })
}

test "the edits come from a file or from standard input" with scenarios {
  with_tool(() => {
    expect run_command("in")
      == CommandResult { stdout: "row 1\n  1 after 2\nrow 2\n  2 after 3\nrow 3\n  3\n" }
    expect run_command("", input: "context 4\n") == CommandResult { stdout: "row 1\n  4\n" }
    expect run_command("", input: "") == CommandResult {}
  })
}

test "a named file is read in place of standard input, with any line endings" with scenarios {
  with_tool(() => {
    write_file(
      "site/trench.txt",
      "# Trench 1\r\n\t003  before 2 # the floor\r2 before 01\n\n1 before 3",
    )
    expect run_command("site/trench.txt", input: "context 8\n") == CommandResult {
      exit_code: 1,
      stdout: "row 1\n  1 after 2\nrow 2\n  2 after 3\nrow 3\n  3\n",
      stderr: "harris: line 5 is refused: it contradicts 3 before 2, 2 before 1\n",
    }
  })
}

test "a comment ends at a carriage return" with scenarios {
  expect_run("# Trench 1\r2 before 1 # the floor\r3 before 2\r", CommandResult {
    stdout: "row 1\n  1 after 2\nrow 2\n  2 after 3\nrow 3\n  3\n",
  })
}

test "every mistake in a file is reported, and no matrix is printed" with scenarios {
  stderr = """
    harris: line 3: a context's number has to be made of digits alone
    harris: line 5: a context's number can't be above 9223372036854775807

    """
  expect_run("# Trench 1\n\n1a = 2\n2 before 1\ncontext 99999999999999999999", CommandResult {
    exit_code: 2,
    stderr,
  })
}

test "a mistake stops the answers to the questions above it too" with scenarios {
  input = """
    2 before 1
    ask 2 before 1
    12a before 2
    date 2 after 350
    """
  stderr = """
    harris: line 3: a context's number has to be made of digits alone
    harris: line 4: expected 'date A from YEAR', 'date A by YEAR', 'withdraw date A from YEAR', 'withdraw date A by YEAR' or 'ask date A'

    """
  expect_run(input, CommandResult { exit_code: 2, stderr })
}

test "a year that's out of range stops the whole file" with scenarios {
  input = """
    2 before 1
    date 1 from 350
    date 2 by 10000000
    """
  stderr = "harris: line 3: a year has to be made of digits, after a minus sign for BC, from -9999999 to 9999999\n"
  expect_run(input, CommandResult { exit_code: 2, stderr })
}

test "a malformed renumbering is told its form" with scenarios {
  input = """
    2 before 1
    renumber 2 3
    """
  stderr = "harris: line 2: expected 'renumber A to B', where A and B are made of digits alone, and aren't above 9223372036854775807\n"
  expect_run(input, CommandResult { exit_code: 2, stderr })
}

test "a missing file, and help" with scenarios {
  with_tool(() => {
    expect run_command("x")
      == CommandResult { exit_code: 2, stderr: "harris: \"x\": no such file or folder\n" }
    expect run_command("--help").stdout.contains("withdraw A before B")
    expect run_command("--help").stdout.contains("renumber A to B")
  })
}

test "standard input doesn't stand in for a missing file" with scenarios {
  with_tool(() => {
    expect run_command("missing.txt", input: "2 before 1\n")
      == CommandResult { exit_code: 2, stderr: "harris: \"missing.txt\": no such file or folder\n" }
  })
}

test "a reader that goes away ends the tool with 141" with scenarios {
  with_tool(() => {
    process = start_command("in")
    process.close_output()
    expect process.wait_for_exit(1m) == 141
  })
}
