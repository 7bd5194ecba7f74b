// The runs that end with a message and no report.
import server/scenarios { CommandResult, run_command, write_file }
import /src/main { with_tool }

// Gives the rows in a file, and expects a message that has these words.
fn expect_refusal(arguments: Str, rows: Str, exit_code: u8, words: Str) {
  with_tool(() => {
    write_file("rule.txt", rows)
    ran = run_command("{arguments} --from rule.txt")
    expect ran.exit_code == exit_code and ran.stdout == "" and ran.stderr.contains(words)
  })
}

// The command line

test "a bad command line is refused" with scenarios {
  (arguments, message) = each(
    ("triangle", "too few arguments for SHAPE DEGREE: expected 2"),
    ("square 3", "SHAPE has to be one of triangle, tetrahedron"),
    ("triangle -1", "DEGREE must be 0 to 500"),
    ("triangle 501", "DEGREE must be 0 to 500"),
    ("triangle 2.5", "DEGREE has to be an integer"),
    ("triangle 3 --attempts 0", "--attempts must be at least 1"),
    ("triangle 3 --attempts -1", "--attempts must be at least 1"),
    ("triangle 3 --from - --attempts -1", "--attempts must be at least 0"),
  )
  with_tool(() => {
    expect run_command(arguments)
      == CommandResult { exit_code: 2, stderr: "cubature: {message} (see --help)\n" }
  })
}

test "a margin that isn't a decimal number from 0 to 0.2 is refused" with scenarios {
  margin =
    each("0.21", "0.20000000000000004", "-1e-9", "1e999", "nan", "inf", "1/8", "0x1p-3", "5%", "")
  with_tool(() => {
    ran = run_command("triangle 1 --margin{each("=", " ")}{margin}")
    expect ran.exit_code == 2 and ran.stdout == "" and ran.stderr.contains("--margin")
  })
}

// A search that finds no rule

test "a search that finds no rule within a chosen margin says so" with scenarios {
  with_tool(() => {
    expect run_command("tetrahedron 2 --attempts 2 --margin 1.5e-1") == CommandResult {
      exit_code: 1,
      stderr: "cubature: no starting rule could be solved to the tolerance within a margin of 0.15\n",
    }
  })
}

test "a margin that leaves no rule, or is out of range, gets no report" with scenarios {
  (arguments, exit_code, words) = each(
    ("triangle 2 --margin 0.2", 1, "margin"),
    ("triangle 5 --margin 0.21", 2, "--margin"),
    ("tetrahedron 3 --margin=-1e-9", 2, "--margin"),
  )
  with_tool(() => {
    ran = run_command(arguments)
    expect ran.exit_code == exit_code and ran.stdout == "" and ran.stderr.contains(words)
  })
}

// A given rule

test "a given rule that's refused gets one message and no report, even with attempts"
    with scenarios {
  (input, exit_code, message) = each(
    ("# nothing", 2, "the given rule has no rows"),
    ("\n0.2 0.2", 2, "line 2: expected a row of 3 finite numbers"),
    ("\n0.2 0.2 0", 1, "line 2: the weight isn't positive"),
    ("\n0.5 0.5 1", 1, "line 2: a barycentric coordinate is under 1e-9"),
    (
      "0.2 0.2 0.6\n0.3 0.3 0.3",
      1,
      "the weights add up to 0.9, but their sum has to be 1 or 1/2, within 0.1%",
    ),
    ("\n0.2 0.2 1", 1, "line 2: not symmetric, as its group has a point missing"),
    ("0.333333333 0.333333333 1", 1, "the given rule's groups couldn't be solved at degree 2"),
  )
  with_tool(() => {
    expect run_command("triangle 2 --from - --attempts 4", input: input)
      == CommandResult { exit_code, stderr: "cubature: {message}\n" }
  })
}

test "a file that can't be read ends the tool with 2" with scenarios {
  with_tool(() => {
    expect run_command("triangle 2 --from absent.txt") == CommandResult {
      exit_code: 2,
      stderr: "cubature: \"absent.txt\": no such file or folder\n",
    }
  })
}

test "a short row is refused" with scenarios {
  rows = """
    # x y z weight
    0.25 0.25 0.25 0.5
    0.125 0.125 0.125
    0.125 0.625 0.125 0.125
    0.625 0.125 0.125 0.125
    0.125 0.125 0.625 0.125

    """
  expect_refusal("tetrahedron 1", rows, 2, "line 3")
}

test "an exact rule with a negative weight is refused" with scenarios {
  rows = """
    # exact, but one weight is negative
    0.2 0.2 0.5208333333333334
    0.6 0.2 0.5208333333333334
    0.2 0.6 0.5208333333333334

    0.3333333333333333 0.3333333333333333 -0.5625

    """
  expect_refusal("triangle 3", rows, 1, "line 6")
}

test "a given row under the margin is refused, even with attempts" with scenarios {
  rows = """
    # the centroid, and then a group near the corners
    0.3333333333333333 0.3333333333333333 0.75

    0.0625 0.875 0.08333333333333333
    0.875 0.0625 0.08333333333333333
    0.0625 0.0625 0.08333333333333333

    """
  expect_refusal("triangle 1 --margin 0.07 --attempts 4", rows, 1, "line 4")
}

test "a given row that's too near a face is refused with the margin in force" with scenarios {
  (margin, row, message) = each(
    ("0.07", "0.0625 0.5 1", "a barycentric coordinate is under 0.07"),
    ("1e-12", "0.5 1e-13 1", "a barycentric coordinate is under 1e-12"),
    ("0", "0.5 0.6 1", "a barycentric coordinate is under 0"),
    ("0", "0.5 0.5 1", "the point has to be strictly inside, even with a margin of 0"),
  )
  with_tool(() => {
    expect run_command("triangle 1 --from - --attempts 4 --margin {margin}", input: "\n{row}")
      == CommandResult { exit_code: 1, stderr: "cubature: line 2: {message}\n" }
  })
}

test "the midpoints of the sides are refused, even with a margin of 0" with scenarios {
  rows = """
    # the midpoints of the sides
    0.5 0.5 0.3333333333333333
    0 0.5 0.3333333333333333
    0.5 0 0.3333333333333333

    """
  expect_refusal("triangle 1 --margin 0", rows, 1, "line 2: the point has to be strictly inside")
}

test "a tetrahedron's weights can't add up to a triangle's area" with scenarios {
  expect_refusal("tetrahedron 1", "0.25 0.25 0.25 0.5\n", 1, "add up to 0.5")
}

test "a group whose weights differ is refused" with scenarios {
  rows = "0.2 0.2 0.33\n0.2 0.6 0.33\n0.6 0.2 0.34\n"
  expect_refusal("triangle 1", rows, 1, "a point of another weight")
}

test "a rule without mirror symmetry is refused" with scenarios {
  rows = """
    0.1 0.3 0.3333333333333333
    0.3 0.6 0.3333333333333333
    0.6 0.1 0.3333333333333333

    """
  expect_refusal("triangle 1", rows, 1, "not symmetric")
}

test "a rule that's too small for the degree is refused, even with attempts" with scenarios {
  rows = """
    0.166666667 0.166666667 0.333333333
    0.666666667 0.166666667 0.333333333
    0.166666667 0.666666667 0.333333333

    """
  expect_refusal("triangle 5 --attempts 4", rows, 1, "degree")
}

test "a table that's far too small is refused at once, but its other faults come first"
    with scenarios {
  four = "0.125 0.125 0.625 0.25\n0.125 0.625 0.125 0.25\n0.625 0.125 0.125 0.25\n"
    + "0.125 0.125 0.125 0.25\n"
  turned = "0.1 0.3 0.3333333333333333\n0.3 0.6 0.3333333333333333\n0.6 0.1 0.3333333333333333\n"
  (arguments, rows, words) = each(
    ("tetrahedron 100 --attempts 4", four, "couldn't be solved at degree 100"),
    ("tetrahedron 500", four, "couldn't be solved at degree 500"),
    ("triangle 500", turned, "not symmetric"),
  )
  expect_refusal(arguments, rows, 1, words)
}
