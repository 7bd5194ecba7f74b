// These tests run the real main on a simulated machine, and judge only what it prints.
import server/scenarios { CommandResult, run_command, start_command }

fn with_tool(scene: fn()) { scenarios.run(main, autostart: false, scene) }

// Returns the cells of the table under a title, without its headings.
fn rows_under(title: Str, printed: Str) -> List<List<Str>> {
  section = printed.split_text("\n\n").first_where(part => part.starts_with(title))
    else panic("there's no such section")
  section.lines()[2..].map(line => line.words().list())
}

fn number(cell: Str) -> F64 { cell.to_float() else panic("that's not a number") }

fn factorial(n: Int) -> F64 {
  if n == 0 { 1.0 } else { F64(n) * factorial(n - 1) }
}

type SmallDegree = Int where 0 <= it <= 5

test "the printed rule is positive, inside and exact on every x^a y^b z^c" (
  shape: Shape,
  degree: SmallDegree,
  seed: Int,
) with scenarios {
  with_tool(() => {
    ran = run_command("{shape.name} {degree} --attempts 1 --seed={seed}")
    expect ran.exit_code == 0 and ran.stderr == ""
    axes = if shape is :triangle { 2 } else { 3 }
    points = rows_under("Points", ran.stdout).map(row => row.map(cell => number(cell)))
    expect ran.stdout.starts_with("{shape.name}, degree {degree}: {points.size} point")
    expect points.all(row => row.all(value => value > 0.0) and row[..axes].sum() < 1.0)

    for a in 0..=degree {
      for b in 0..=degree - a {
        for c in 0..=(if axes == 2 { 0 } else { degree - a - b }) {
          terms = points.map(row => row[axes] * row[0].powi(a) * row[1].powi(b) * row[2].powi(c))
          mean = factorial(axes) * factorial(a) * factorial(b) * factorial(c)
            / factorial(axes + a + b + c)
          expect terms.sum().is_near(mean, 1e-12 * mean)
        }
      }
    }
  })
}

test "the groups and the history add up to the points" with scenarios {
  with_tool(() => {
    printed = run_command("tetrahedron 5 --attempts 2").stdout
    expect printed.starts_with("tetrahedron, degree 5: 14 points in 3 groups\nReached by ")
    expect rows_under("Points", printed).size == 14
    expect rows_under("Groups", printed).map(row => "{row[1]} {row[2]}")
      == ["s31 4", "s31 4", "s22 6"]
    expect rows_under("Errors", printed).map(row => row[0]) == ["0", "1", "2", "3", "4", "5"]
    expect printed.contains("Removals (starting from 193 points in 21 groups)")

    var left = 193.0
    for row in rows_under("Removals", printed) {
      left -= number(row[2])
      expect number(row[6]) == left
    }

    expect left == 14.0
  })
}

test "the printed numbers are the ones that were checked" with scenarios {
  request = Request { shape: :triangle, degree: 6, attempts: 2, seed: 9 }
  outcome = search.run(request) else panic("no rule was found")
  rule = outcome.best.rule
  with_tool(() => {
    printed = run_command("triangle 6 --attempts 2 --seed 9").stdout
    numbers = rows_under("Points", printed).flat_map(row => row.map(cell => number(cell)))
    expect numbers == rule.points.flat_map(at => [at.coordinates[1], at.coordinates[2], at.weight])
    for index, row in rows_under("Groups", printed) {
      group = rule.groups[index]
      expect row[3..].map(cell => number(cell)) == [group.weight] + group.coordinates()[..3]
    }

    for degree, row in rows_under("Errors", printed) {
      expect number(row[1]).is_near(rule.monomial_errors[degree], 0.05 * number(row[1]))
      expect number(row[2]).is_near(rule.orthonormal_errors[degree], 0.05 * number(row[2]))
    }
  })
}

test "a bad command line is refused" with scenarios {
  (arguments, message) = each(
    ("triangle", "too few arguments for SHAPE DEGREE: expected 2"),
    ("square 3", "SHAPE has to be one of triangle, tetrahedron"),
    ("triangle -1", "DEGREE must be 0 to 500"),
    ("triangle 501", "DEGREE must be 0 to 500"),
    ("triangle 2.5", "DEGREE has to be an integer"),
    ("triangle 3 --attempts 0", "--attempts must be at least 1"),
  )
  with_tool(() => {
    expect run_command(arguments)
      == CommandResult { exit_code: 2, stderr: "cubature: {message} (see --help)\n" }
  })
}

test "output that can't be written ends the tool with 3" with scenarios {
  with_tool(() => {
    process = start_command("triangle 1 --attempts 1")
    process.close_output()
    expect process.wait_for_exit(1m) == 3
  })
}
