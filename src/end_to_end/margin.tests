// The rules that are printed with --margin. Its refusals are in refusals.tests.
import server/scenarios { run_command, write_file }
import /src/main { with_tool }
import ./checks { expect_report, number, rows_under }

// The three orders of (margin, margin, far).
fn corner_rows(margin: F64, far: F64, weight: Str) -> Text {
  "{margin} {margin} {weight}\n{margin} {far} {weight}\n{far} {margin} {weight}\n"
}

test "a margin may be written with or without an exponent" with scenarios {
  with_tool(() => {
    plain = run_command("triangle 5 --attempts 1 --margin 0.07")
    expect plain.stdout.starts_with("triangle, degree 5: 10 points")
    expect run_command("triangle 5 --attempts 1 --margin {each("7e-2", "0.7E-01", ".070")}")
      == plain
  })
}

test "the default margin may be written out, and gives the same report as none" with scenarios {
  with_tool(() => expect_report(each("triangle 5", "triangle 5 --margin 1e-9"), "triangle_5"))
}

test "a search keeps within a chosen margin" with scenarios {
  arguments = "tetrahedron 3 --margin 0.03 --attempts 2 --seed 7"
  with_tool(() => expect_report(arguments, "tetrahedron_3_within_margin"))
}

test "a given rule may be just at the margin" with scenarios {
  rows = """
    # x y z weight
    0.125 0.125 0.625 0.25
    0.125 0.625 0.125 0.25
    0.625 0.125 0.125 0.25
    0.125 0.125 0.125 0.25

    """
  with_tool(() => {
    write_file("four.txt", rows)
    expect_report("tetrahedron 1 --from four.txt --margin 0.125", "tetrahedron_1_at_margin")
  })
}

test "a graded rule passes with a narrower margin" with scenarios {
  rows = """
    1.1641532182693481e-10 0.9999999997671694 0.3333333333333333
    0.9999999997671694 1.1641532182693481e-10 0.3333333333333333
    1.1641532182693481e-10 1.1641532182693481e-10 0.3333333333333333

    """
  with_tool(() => {
    write_file("graded.txt", rows)
    expect_report("triangle 1 --from graded.txt --margin 1e-12", "triangle_1_graded")
  })
}

test "a rule on standard input passes with a margin of 0" with scenarios {
  rows = """
    0.16666666666666666 0.6666666666666666 0.3333333333333333
    0.6666666666666666 0.16666666666666666 0.3333333333333333
    0.16666666666666666 0.16666666666666666 0.3333333333333333

    """
  with_tool(() => expect_report("triangle 2 --from - --margin 0", "triangle_2_unchanged", rows))
}

test "a removal from a given rule doesn't stand if it would break the margin" with scenarios {
  with_tool(() => {
    wide = run_command("tetrahedron 5 --attempts 1 --margin 0.05").stdout
    expect run_command("tetrahedron 5 --from - --margin 0.05", input: wide).stdout.lines()[1]
      == "Given rule: 15 points, passed unchanged, ended with 15."
    expect run_command("tetrahedron 5 --from - --margin 0.04", input: wide).stdout.lines()[1]
      == "Given rule: 15 points, passed unchanged, ended with 14."
  })
}

test "a table with a row right at the margin is solved, though it has far to go" with scenarios {
  (margin, far) = each((0.05, 0.9), (0.001, 0.998), (0.08, 0.84), (1e-9, 0.999999998))
  rows = corner_rows(margin, far, "0.333333333")
  with_tool(() => {
    ran = run_command("triangle 2 --margin {margin} --from -", input: rows)
    expect ran.exit_code == 0 and ran.stdout.starts_with("triangle, degree 2: 3 points in 1 group")
    for at, cell in rows_under("Groups", ran.stdout)[0][4..] {
      expect number(cell).is_near([1.0, 1.0, 4.0][at] / 6.0, 1e-14)
    }
  })
}

test "a table that's solved away from the margin says how far it moved" with scenarios {
  with_tool(() => {
    write_file("three.txt", corner_rows(0.05, 0.9, "0.333333333"))
    expect_report("triangle 2 --margin 0.05 --from three.txt", "triangle_2_off_margin")
  })
}

test "a report is solved at a higher degree, with its smallest coordinate as the margin"
    with scenarios {
  with_tool(() => {
    first = run_command("tetrahedron 4 --margin 0.01 --attempts 1 --seed 3").stdout
    expect first.contains("1.6280505829298964e-02")
    expect run_command("tetrahedron 5 --margin 0.016280505829298964 --from -", input: first).stdout
      .starts_with("tetrahedron, degree 5: 14 points")
  })
}

test "a row right at the margin doesn't keep another group from going" with scenarios {
  rows = corner_rows(0.05, 0.9, "0.08") + "0.3333333333333333 0.3333333333333333 0.76"
  with_tool(() => {
    expect_report("triangle 2 --margin 0.05 --from -", "triangle_2_off_margin_shrunk", rows)
  })
}
