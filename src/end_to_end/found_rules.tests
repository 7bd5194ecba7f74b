// The report of a search, which has to show the very rule that was found.
import printf
import server/scenarios { run_command }
import /src/acceptance { default_margin }
import /src/helpers { factorial }
import /src/main { with_tool }
import /src/report
import /src/search { Outcome, Request }
import /src/shapes { Shape }
import ./checks { SmallDegree, number, rows_under, warning_for }

// Runs the command for each shape, and gives `judge` the report and the search's own outcome.
fn with_report(judge: fn(Str, Request, Outcome)) {
  (shape, degree) = each((Shape.triangle, 6), (Shape.tetrahedron, 7))
  request = Request { shape, degree, attempts: 6, seed: 9, margin: default_margin }
  outcome = search.run(request) else panic("no rule was found")
  with_tool(() => {
    judge(run_command("{shape.name} {degree} --attempts 6 --seed 9").stdout, request, outcome)
  })
}

fn two_digits(value: F64) -> Text { printf.format_double(value, 'e', 1) }

test "the printed rule is positive, inside and exact on every x^a y^b z^c" (
  shape: Shape,
  degree: SmallDegree,
  seed: Int,
) with scenarios {
  with_tool(() => {
    ran = run_command("{shape.name} {degree} --attempts 1 --seed={seed}")
    expect ran.exit_code == 0 and ran.stderr == warning_for(ran.stdout)
    axes = if shape is :triangle { 2 } else { 3 }
    points = rows_under("Points", ran.stdout).map(row => row.map(cell => number(cell)))
    expect ran.stdout.starts_with("{shape.name}, degree {degree}: {points.size} point")
    expect points.all(row => row.all(value => value > 0.0) and row[..axes].sum() < 1.0)

    for a in 0..=degree {
      for b in 0..=degree - a {
        for c in 0..=(if axes == 2 { 0 } else { degree - a - b }) {
          terms = points.map(row => row[axes] * row[0].powi(a) * row[1].powi(b) * row[2].powi(c))
          mean = factorial(axes) * factorial(a) * factorial(b) * factorial(c)
            / factorial(axes + a + b + c)
          expect terms.sum().is_near(mean, 1e-12 * mean)
        }
      }
    }
  })
}

test "the groups and the history add up to the points" with scenarios {
  with_tool(() => {
    printed = run_command("tetrahedron 5 --attempts 2").stdout
    expect printed.starts_with("tetrahedron, degree 5: 14 points in 3 groups\nReached by ")
    expect rows_under("Points", printed).size == 14
    expect rows_under("Groups", printed).map(row => "{row[1]} {row[2]}")
      == ["s31 4", "s31 4", "s22 6"]
    expect rows_under("Errors", printed).map(row => row[0]) == ["0", "1", "2", "3", "4", "5"]
    expect printed.contains("Removals (starting from 193 points in 21 groups)")

    var left = 193.0
    for row in rows_under("Removals", printed) {
      left -= number(row[2])
      expect number(row[6]) == left
    }

    expect left == 14.0
  })
}

test "the summary has the rule's size, error and clearance, and who reached it" with scenarios {
  with_report((printed, request, outcome) => {
    rule = outcome.best.rule
    reached = outcome.sizes.count(size => size == rule.points.size)
    expect reached < request.attempts  // Otherwise a wrong count could pass.
    (error, clearance) = (two_digits(rule.error()), two_digits(rule.clearance()))
    size = "{rule.points.size} points in {rule.groups.size} groups"
    expect printed.lines()[..4] == [
      "{request.shape.name}, degree {request.degree}: {size}",
      "Reached by {reached} of 6 attempts, with seed 9.",
      "Largest error {error}. Smallest barycentric coordinate {clearance}.",
      "",
    ]
  })
}

test "the printed points are the very ones that were checked" with scenarios {
  with_report((printed, request, outcome) => {
    expect rows_under("Points", printed).map(row => row.map(cell => number(cell)))
      == outcome.best.rule.points.map(point => {
        point.coordinates[1..request.shape.corners] + [point.weight]
      })
  })
}

test "the printed groups are the very ones that were checked" with scenarios {
  with_report((printed, request, outcome) => {
    rows = rows_under("Groups", printed)
    expect rows.size == outcome.best.rule.groups.size
    for index, group in outcome.best.rule.groups {
      expect rows[index][..3].join(" ") == "{index + 1} {group.kind.name} {group.kind.size}"
      expect rows[index][3..].map(cell => number(cell))
        == [group.weight] + group.coordinates()[..request.shape.corners]
    }
  })
}

test "the printed errors are the rule's, at every degree" with scenarios {
  with_report((printed, request, outcome) => {
    rule = outcome.best.rule
    expect rows_under("Errors", printed).map(row => row.join(" "))
      == List.filled_by(request.degree + 1, degree => {
        monomial = two_digits(rule.monomial_errors[degree])
        "{degree} {monomial} {two_digits(rule.orthonormal_errors[degree])}"
      })
  })
}

test "the printed history is the winning attempt's, in every column" with scenarios {
  with_report((printed, _, outcome) => {
    (start, removals) = (outcome.best.start, outcome.best.removals)
    expect removals.any(removal => removal.refused > 0)  // Otherwise a column of zeros could pass.
    expect printed.contains(
      "\nRemovals (starting from {start.points.size} points in {start.groups.size} groups)\n"
    )

    rows = rows_under("Removals", printed)
    expect rows.size == removals.size
    for index, removal in removals {
      expected: List<Text> = [
        "{index + 1}",
        "{removal.group.kind.name}",
        "{removal.group.kind.size}",
        two_digits(removal.group.weight),
        two_digits(removal.usefulness),
        "{removal.refused}",
        "{removal.points_left}",
        two_digits(removal.error),
      ]
      expect rows[index].join(" ") == expected.join(" ")
    }
  })
}

test "each table's headings name its columns in order" with scenarios {
  with_report((printed, request, _) => {
    (corners, axes) = match request.shape {
      :triangle => ("b0 b1 b2", "x y")
      :tetrahedron => ("b0 b1 b2 b3", "x y z")
    }

    tables = printed.split_text("\n\n").list()[1..]
    expect tables.map(section => section.lines()[1].words().list().join(" ")) == [
      "group kind points weight {corners}",
      "{axes} weight",
      "degree monomial orthonormal",
      "step kind points weight usefulness refused left error",
    ]
    expect tables[2].starts_with("Errors (each has to be at most 1.0e-12)\n")
  })
}

test "an attempt that was left out counts as tried, and not as having reached the size" {
  request = Request { shape: :triangle, degree: 1, attempts: 2, seed: 1, margin: default_margin }
  outcome = search.run(request) else panic("no rule was found")
  expect report.text(Request { ..request, attempts: 5 }, outcome).lines()[1]
    == "Reached by 2 of 5 attempts, with seed 1."
}
