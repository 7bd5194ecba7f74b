// What becomes of a rule that's given with --from, and how it competes with any attempts.
import server/scenarios { run_command, write_file }
import /src/main { with_tool }
import ./checks { expect_report }

test "a Fortran table on standard input, weighted by area, passes unchanged" with scenarios {
  input = "# weights add up to the area\r\n"
    + "1.6666666666666666D-01, 1.6666666666666666D-01, 1.6666666666666666D-01\r\n"
    + "\r\n"
    + "6.6666666666666663d-01,1.6666666666666666D-01,1.6666666666666666D-01  # near (1, 0)\r\n"
    + "  1.6666666666666666D-01\t6.6666666666666663d-01\t0.16666666666666666"
  with_tool(() => expect_report("triangle 2 --from -", "triangle_2_unchanged", input))
}

test "a table with just as many rows as its degree needs passes" with scenarios {
  rows = """
    # just as many points as degree 2 needs
    1.3819660112501056e-01 1.3819660112501056e-01 5.8541019662496840e-01 2.4999999999999994e-01
    1.3819660112501056e-01 5.8541019662496840e-01 1.3819660112501056e-01 2.4999999999999994e-01
    5.8541019662496840e-01 1.3819660112501056e-01 1.3819660112501056e-01 2.4999999999999994e-01
    1.3819660112501056e-01 1.3819660112501056e-01 1.3819660112501056e-01 2.4999999999999994e-01

    """
  with_tool(() => expect_report("tetrahedron 2 --from -", "tetrahedron_2_unchanged", rows))
}

test "a given rule's line says how it was changed" with scenarios {
  with_tool(() => {
    printed = run_command("triangle 1 --from -", input: "0.333333333 0.333333333 1").stdout
    expect printed.lines()[..2] == [
      "triangle, degree 1: 1 point in 1 group",
      "Given rule: 1 point, adjusted by 3.3e-10, ended with 1.",
    ]
    expect printed.lines()[2].starts_with("Largest error ")
  })
}

test "a given rule loses the groups that it doesn't need" with scenarios {
  rows = """
    0.25 0.25 0.25 0.5
    0.125 0.125 0.625 0.125
    0.125 0.625 0.125 0.125
    0.625 0.125 0.125 0.125
    0.125 0.125 0.125 0.125

    """
  with_tool(() => {
    write_file("five.txt", rows)
    expect_report("tetrahedron 1 --from five.txt", "tetrahedron_1_shrunk")
  })
}

test "an attempt beats a given rule that can't shrink" with scenarios {
  rows = """
    0.659027622374092 0.231933368553031 0.16666666666666666
    0.659027622374092 0.109039009072877 0.16666666666666666
    0.231933368553031 0.659027622374092 0.16666666666666666
    0.231933368553031 0.109039009072877 0.16666666666666666
    0.109039009072877 0.659027622374092 0.16666666666666666
    0.109039009072877 0.231933368553031 0.16666666666666666

    """
  with_tool(() => {
    write_file("six.txt", rows)
    expect_report("triangle 2 --from six.txt --attempts 64", "triangle_2_beaten")
  })
}

test "the attempts that reached the size don't include the given rule, and may be none"
    with scenarios {
  with_tool(() => {
    best = run_command("triangle 6 --attempts 8").stdout
    expect best.starts_with("triangle, degree 6: 12 points")
    expect run_command("triangle 6 --attempts 1 --seed 2").stdout
      .starts_with("triangle, degree 6: 13 points")
    expect run_command("triangle 6 --attempts 1 --seed 2 --from -", input: best).stdout
        .lines()[1..3]
      == [
        "Given rule: 12 points, passed unchanged, ended with 12.",
        "Reached by 0 of 1 attempt, with seed 2.",
      ]
  })
}
