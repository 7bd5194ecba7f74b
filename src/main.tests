// These tests run the real main on a simulated machine, and judge only what it prints.
import random
import server/scenarios { CommandResult, run_command, start_command, write_file }
import ./end_to_end/checks {
  SmallDegree, expect_report, number, rows_under, saved_report, warning, warning_for,
}
import ./helpers { typed_exactly }
import ./published

pub fn with_tool(scene: fn()) { scenarios.run(main, autostart: false, scene) }

test "a bad command line is refused" with scenarios {
  (arguments, message) = each(
    ("triangle", "too few arguments for SHAPE DEGREE: expected 2"),
    ("square 3", "SHAPE has to be one of triangle, tetrahedron"),
    ("triangle -1", "DEGREE must be 0 to 500"),
    ("triangle 501", "DEGREE must be 0 to 500"),
    ("triangle 2.5", "DEGREE has to be an integer"),
    ("triangle 3 --attempts 0", "--attempts must be at least 1"),
    ("triangle 3 --attempts -1", "--attempts must be at least 1"),
    ("triangle 3 --from - --attempts -1", "--attempts must be at least 0"),
  )
  with_tool(() => {
    expect run_command(arguments)
      == CommandResult { exit_code: 2, stderr: "cubature: {message} (see --help)\n" }
  })
}

// Only --margin is known to leave the search without a rule, so this stands in for main.
fn main_without_a_rule() -> u8 {
  finish(
    Request { shape: :triangle, degree: 5, attempts: 1, seed: 1 },
    none,
    is_margin_chosen: false,
  )
}

test "a search that finds no rule prints no report, and ends the tool with 1" with scenarios {
  scenarios.run(main_without_a_rule, autostart: false, () => {
    message = "cubature: no starting rule could be solved to the tolerance\n"
    expect run_command("") == CommandResult { exit_code: 1, stderr: message }
  })
}

test "output that can't be written ends the tool with 3" with scenarios {
  with_tool(() => {
    process = start_command("triangle 1 --attempts 1")
    process.close_output()
    expect process.wait_for_exit(1m) == 3
  })
}

test "a report reads back with the same Groups, Points and Errors" (
  shape: Shape,
  degree: SmallDegree,
  seed: Int,
) with scenarios {
  with_tool(() => {
    first = run_command("{shape.name} {degree} --attempts 1 --seed={seed}").stdout
    again = run_command("{shape.name} {degree} --from - --attempts 0", input: first).stdout
    size = rows_under("Points", first).size
    expect again.lines()[1].ends_with(", passed unchanged, ended with {size}.")
    expect again.split_text("\n\n").list()[1..4] == first.split_text("\n\n").list()[1..4]
  })
}

test "a given rule that's refused gets one message and no report, even with attempts"
    with scenarios {
  (input, exit_code, message) = each(
    ("# nothing", 2, "the given rule has no rows"),
    ("\n0.2 0.2", 2, "line 2: expected a row of 3 finite numbers"),
    ("\n0.2 0.2 0", 1, "line 2: the weight isn't positive"),
    ("\n0.5 0.5 1", 1, "line 2: a barycentric coordinate is under 1e-9"),
    (
      "0.2 0.2 0.6\n0.3 0.3 0.3",
      1,
      "the weights add up to 0.9, but their sum has to be 1 or 1/2, within 0.1%",
    ),
    ("\n0.2 0.2 1", 1, "line 2: not symmetric, as its group has a point missing"),
    ("0.333333333 0.333333333 1", 1, "the given rule's groups couldn't be solved at degree 2"),
  )
  with_tool(() => {
    expect run_command("triangle 2 --from - --attempts 4", input: input)
      == CommandResult { exit_code, stderr: "cubature: {message}\n" }
  })
}

test "a file that can't be read ends the tool with 2" with scenarios {
  with_tool(() => {
    expect run_command("triangle 2 --from absent.txt") == CommandResult {
      exit_code: 2,
      stderr: "cubature: \"absent.txt\": no such file or folder\n",
    }
  })
}

test "a margin that isn't a decimal number from 0 to 0.2 is refused" with scenarios {
  margin =
    each("0.21", "0.20000000000000004", "-1e-9", "1e999", "nan", "inf", "1/8", "0x1p-3", "5%", "")
  with_tool(() => {
    ran = run_command("triangle 1 --margin{each("=", " ")}{margin}")
    expect ran.exit_code == 2 and ran.stdout == "" and ran.stderr.contains("--margin")
  })
}

test "a margin may be written with or without an exponent" with scenarios {
  with_tool(() => {
    plain = run_command("triangle 5 --attempts 1 --margin 0.07")
    expect plain.stdout.starts_with("triangle, degree 5: 10 points")
    expect run_command("triangle 5 --attempts 1 --margin {each("7e-2", "0.7E-01", ".070")}")
      == plain
  })
}

test "a search that finds no rule within a chosen margin says so" with scenarios {
  with_tool(() => {
    expect run_command("tetrahedron 2 --attempts 2 --margin 1.5e-1") == CommandResult {
      exit_code: 1,
      stderr: "cubature: no starting rule could be solved to the tolerance within a margin of 0.15\n",
    }
  })
}

test "a given row that's too near a face is refused with the margin in force" with scenarios {
  (margin, row, message) = each(
    ("0.07", "0.0625 0.5 1", "a barycentric coordinate is under 0.07"),
    ("1e-12", "0.5 1e-13 1", "a barycentric coordinate is under 1e-12"),
    ("0", "0.5 0.6 1", "a barycentric coordinate is under 0"),
    ("0", "0.5 0.5 1", "the point has to be strictly inside, even with a margin of 0"),
  )
  with_tool(() => {
    expect run_command("triangle 1 --from - --attempts 4 --margin {margin}", input: "\n{row}")
      == CommandResult { exit_code: 1, stderr: "cubature: line 2: {message}\n" }
  })
}

// At degree 5, the wider margins shut out the usual rules.
test "no printed coordinate is under the margin, and the report reads back at it" (seed: Int)
    with scenarios {
  (problem, margin) = each(
    ("triangle 1", 0.2),
    ("triangle 5", 0.0),
    ("triangle 5", 0.07),
    ("tetrahedron 1", 0.2),
    ("tetrahedron 5", 1e-12),
    ("tetrahedron 5", 0.05),
  )
  with_tool(() => {
    first = run_command("{problem} --margin {margin} --attempts 2 --seed={seed}").stdout
    expect rows_under("Groups", first).all(row => row[4..].all(cell => number(cell) >= margin))
    again = run_command("{problem} --margin {margin} --from -", input: first).stdout
    size = rows_under("Points", first).size
    expect again.lines()[1].ends_with(", passed unchanged, ended with {size}.")
    expect again.split_text("\n\n").list()[1..4] == first.split_text("\n\n").list()[1..4]
  })
}

test "a removal from a given rule doesn't stand if it would break the margin" with scenarios {
  with_tool(() => {
    wide = run_command("tetrahedron 5 --attempts 1 --margin 0.05").stdout
    expect run_command("tetrahedron 5 --from - --margin 0.05", input: wide).stdout.lines()[1]
      == "Given rule: 15 points, passed unchanged, ended with 15."
    expect run_command("tetrahedron 5 --from - --margin 0.04", input: wide).stdout.lines()[1]
      == "Given rule: 15 points, passed unchanged, ended with 14."
  })
}

test "a report that's given back wins the tie with the attempts that found it" with scenarios {
  with_tool(() => {
    write_file("best.txt", saved_report("triangle_6"))
    expect_report("triangle 6 --from best.txt --attempts 64", "triangle_6_given_back")
  })
}

fn expect_refusal(arguments: Str, rows: Str, exit_code: u8, words: Str) {
  with_tool(() => {
    write_file("rule.txt", rows)
    ran = run_command("{arguments} --from rule.txt")
    expect ran.exit_code == exit_code and ran.stdout == "" and ran.stderr.contains(words)
  })
}

test "an exact rule with a negative weight is refused" with scenarios {
  rows = """
    # exact, but one weight is negative
    0.2 0.2 0.5208333333333334
    0.6 0.2 0.5208333333333334
    0.2 0.6 0.5208333333333334

    0.3333333333333333 0.3333333333333333 -0.5625

    """
  expect_refusal("triangle 3", rows, 1, "line 6")
}

test "a rule without mirror symmetry is refused" with scenarios {
  rows = """
    0.1 0.3 0.3333333333333333
    0.3 0.6 0.3333333333333333
    0.6 0.1 0.3333333333333333

    """
  expect_refusal("triangle 1", rows, 1, "not symmetric")
}

test "a rule that's too small for the degree is refused, even with attempts" with scenarios {
  rows = """
    0.166666667 0.166666667 0.333333333
    0.666666667 0.166666667 0.333333333
    0.166666667 0.666666667 0.333333333

    """
  expect_refusal("triangle 5 --attempts 4", rows, 1, "degree")
}

test "a short row is refused" with scenarios {
  rows = """
    # x y z weight
    0.25 0.25 0.25 0.5
    0.125 0.125 0.125
    0.125 0.625 0.125 0.125
    0.625 0.125 0.125 0.125
    0.125 0.125 0.625 0.125

    """
  expect_refusal("tetrahedron 1", rows, 2, "line 3")
}

test "the default margin, written out, gives the report that it always did" with scenarios {
  with_tool(() => expect_report("triangle 5 --margin 1e-9", "triangle_5"))
}

test "a given rule may be just at the margin" with scenarios {
  rows = """
    # x y z weight
    0.125 0.125 0.625 0.25
    0.125 0.625 0.125 0.25
    0.625 0.125 0.125 0.25
    0.125 0.125 0.125 0.25

    """
  with_tool(() => {
    write_file("four.txt", rows)
    expect_report("tetrahedron 1 --from four.txt --margin 0.125", "tetrahedron_1_at_margin")
  })
}

test "a graded rule passes with a narrower margin" with scenarios {
  rows = """
    1.1641532182693481e-10 0.9999999997671694 0.3333333333333333
    0.9999999997671694 1.1641532182693481e-10 0.3333333333333333
    1.1641532182693481e-10 1.1641532182693481e-10 0.3333333333333333

    """
  with_tool(() => {
    write_file("graded.txt", rows)
    expect_report("triangle 1 --from graded.txt --margin 1e-12", "triangle_1_graded")
  })
}

test "a rule on standard input passes with a margin of 0" with scenarios {
  rows = """
    0.16666666666666666 0.6666666666666666 0.3333333333333333
    0.6666666666666666 0.16666666666666666 0.3333333333333333
    0.16666666666666666 0.16666666666666666 0.3333333333333333

    """
  with_tool(() => expect_report("triangle 2 --from - --margin 0", "triangle_2_unchanged", rows))
}

test "a given row under the margin is refused, even with attempts" with scenarios {
  rows = """
    # the centroid, and then a group near the corners
    0.3333333333333333 0.3333333333333333 0.75

    0.0625 0.875 0.08333333333333333
    0.875 0.0625 0.08333333333333333
    0.0625 0.0625 0.08333333333333333

    """
  expect_refusal("triangle 1 --margin 0.07 --attempts 4", rows, 1, "line 4")
}

test "a margin that leaves no rule, or is out of range, gets no report" with scenarios {
  (arguments, exit_code, words) = each(
    ("triangle 2 --margin 0.2", 1, "margin"),
    ("triangle 5 --margin 0.21", 2, "--margin"),
    ("tetrahedron 3 --margin=-1e-9", 2, "--margin"),
  )
  with_tool(() => {
    ran = run_command(arguments)
    expect ran.exit_code == exit_code and ran.stdout == "" and ran.stderr.contains(words)
  })
}

// The six orders of (0.7, 0.15, 1 - 0.7 - 0.15).
fn six_rows(weight: Str) -> Text {
  """
    0.15 0.15000000000000005 {weight}
    0.15000000000000005 0.15 {weight}
    0.7 0.15000000000000005 {weight}
    0.15000000000000005 0.7 {weight}
    0.7 0.15 {weight}
    0.15 0.7 {weight}

    """
}

test "groups whose coordinates differ in their last bits are solved, and removed" with scenarios {
  other_six = """
    0.11 0.10999999999999997 0.08333333333333333
    0.10999999999999997 0.11 0.08333333333333333
    0.78 0.10999999999999997 0.08333333333333333
    0.10999999999999997 0.78 0.08333333333333333
    0.78 0.11 0.08333333333333333
    0.11 0.78 0.08333333333333333

    """
  (rows, expected) = each(
    (other_six + six_rows("0.08333333333333333"), "triangle_1_last_bits_removed"),
    (six_rows("0.166666667"), "triangle_1_last_bits_solved"),
  )
  with_tool(() => expect_report("triangle 1 --from - --attempts 4", expected, rows))
}

// The three orders of (margin, margin, far).
fn corner_rows(margin: F64, far: F64, weight: Str) -> Text {
  "{margin} {margin} {weight}\n{margin} {far} {weight}\n{far} {margin} {weight}\n"
}

test "a table with a row right at the margin is solved, though it has far to go" with scenarios {
  (margin, far) = each((0.05, 0.9), (0.001, 0.998), (0.08, 0.84), (1e-9, 0.999999998))
  rows = corner_rows(margin, far, "0.333333333")
  with_tool(() => {
    ran = run_command("triangle 2 --margin {margin} --from -", input: rows)
    expect ran.exit_code == 0 and ran.stdout.starts_with("triangle, degree 2: 3 points in 1 group")
    for at, cell in rows_under("Groups", ran.stdout)[0][4..] {
      expect number(cell).is_near([1.0, 1.0, 4.0][at] / 6.0, 1e-14)
    }
  })
}

test "a report is solved at a higher degree, with its smallest coordinate as the margin"
    with scenarios {
  with_tool(() => {
    first = run_command("tetrahedron 4 --margin 0.01 --attempts 1 --seed 3").stdout
    expect first.contains("1.6280505829298964e-02")
    expect run_command("tetrahedron 5 --margin 0.016280505829298964 --from -", input: first).stdout
      .starts_with("tetrahedron, degree 5: 14 points")
  })
}

test "a row right at the margin doesn't keep another group from going" with scenarios {
  rows = corner_rows(0.05, 0.9, "0.08") + "0.3333333333333333 0.3333333333333333 0.76"
  with_tool(() => {
    expect run_command("triangle 2 --margin 0.05 --from -", input: rows).stdout
      .starts_with("triangle, degree 2: 3 points")
  })
}

test "a group whose coordinates differ in their last bits can move them apart" with scenarios {
  // This is exact at degree 3, and so is its group of 12 alone, once that's off its mirror.
  groups = [
    shapes.Group {
      kind: :s211,
      values: [0.33239640205107285, 0.0028107938467814963, 0.33239640205107274, 0.0],
      weight: 0.03172393872198212,
    },
    shapes.Group {
      kind: :s31,
      values: [0.12346775275757364, 0.6295967417272792, 0.0, 0.0],
      weight: 0.15482818383405358,
    },
  ]
  rows = typed_exactly(:tetrahedron, shapes.points_of(groups))
  with_tool(() => {
    expect run_command("tetrahedron 3 --from -", input: rows).stdout.lines()[1]
      == "Given rule: 16 points, passed unchanged, ended with 12."
  })
}

test "a table that's far too small is refused at once, but its other faults come first"
    with scenarios {
  four = "0.125 0.125 0.625 0.25\n0.125 0.625 0.125 0.25\n0.625 0.125 0.125 0.25\n"
    + "0.125 0.125 0.125 0.25\n"
  turned = "0.1 0.3 0.3333333333333333\n0.3 0.6 0.3333333333333333\n0.6 0.1 0.3333333333333333\n"
  (arguments, rows, words) = each(
    ("tetrahedron 100 --attempts 4", four, "couldn't be solved at degree 100"),
    ("tetrahedron 500", four, "couldn't be solved at degree 500"),
    ("triangle 500", turned, "not symmetric"),
  )
  expect_refusal(arguments, rows, 1, words)
}

test "a given group whose points are bits apart gets its report, and a warning" with scenarios {
  with_tool(() => {
    expect run_command("triangle 1 --from -", input: six_rows("0.16666666666666666"))
      == CommandResult {
        exit_code: 0,
        stdout: saved_report("triangle_1_crowded"),
        stderr: warning(1),
      }
  })
}

test "points that are 7.6e-6 apart get a warning" with scenarios {
  rows = """
    # 7.6e-6 apart
    0.2499980926513672 0.2499980926513672 0.25000572204589844 0.25
    0.2499980926513672 0.25000572204589844 0.2499980926513672 0.25
    0.25000572204589844 0.2499980926513672 0.2499980926513672 0.25
    0.2499980926513672 0.2499980926513672 0.2499980926513672 0.25

    """
  with_tool(() => {
    expect run_command("tetrahedron 1 --from -", input: rows) == CommandResult {
      exit_code: 0,
      stdout: saved_report("tetrahedron_1_crowded"),
      stderr: warning(1),
    }
  })
}

test "a found rule whose points all but coincide gets a warning" with scenarios {
  (arguments, group) = each(
    ("tetrahedron 11 --margin 0.005 --attempts 1 --seed 37", 8),
    ("triangle 19 --attempts 1 --seed 120", 3),
  )
  with_tool(() => {
    ran = run_command(arguments)
    expect ran.exit_code == 0 and ran.stderr == warning(group)
  })
}

// One group of a rule of degree 5 is split or doubled, by a little more or less than the limit. A
// double never lasts, so the warning for it has to go with it.
test "the warning names the first group that has a printed point too close to another" (
  shape: Shape,
  seed: u16,
) with scenarios {
  var rng = random.new(seed), groups = published.of_degree_5(shape)
  at = rng.below(groups.size)
  var point = groups[at].points()[0]
  shift = 2e-6 + 1e-5 * rng.float()
  point.coordinates[rng.below(shape.corners - 1)] += shift
  point.coordinates[shape.corners - 1] -= shift
  moved = shapes.Group.through(shape, point)
  total = groups[at].total_weight()
  if each(false, true) {
    groups[at].weight /= 2.0
    groups.push(shapes.Group { ..moved, weight: total / 2.0 / F64(moved.kind.size) })
  } else {
    groups[at] = shapes.Group { ..moved, weight: total / F64(moved.kind.size) }
  }

  rows = typed_exactly(shape, shapes.points_of(groups))
  with_tool(() => {
    ran = run_command("{shape.name} {each(1, 5)} --from -", input: rows)
    expect ran.exit_code == 0 and ran.stderr == warning_for(ran.stdout)
  })
}

test "the help says that - is standard input, and no more" with scenarios {
  with_tool(() => {
    ran = run_command(each("--help", "-h"))
    expect ran.exit_code == 0 and ran.stderr == "" and ran.stdout.starts_with("usage: cubature")
    expect ran.stdout.contains("start from this rule (- for standard input)\n")
    expect not ran.stdout.contains("output")
  })
}

test "help that can't be written ends the tool with 3" with scenarios {
  with_tool(() => {
    process = start_command("--help")
    process.close_output()
    expect process.wait_for_exit(1m) == 3
  })
}
