// A report that's given back with --from, at its own degree and margin, passes unchanged.
import server/scenarios { run_command, write_file }
import /src/main { with_tool }
import /src/shapes { Shape }
import ./checks { SmallDegree, expect_report, number, rows_under, saved_report }

// Expects the same Groups, Points and Errors when the report is given with these arguments.
fn expect_reads_back(arguments: Str, first: Str) {
  again = run_command("{arguments} --from -", input: first).stdout
  size = rows_under("Points", first).size
  expect again.lines()[1].ends_with(", passed unchanged, ended with {size}.")
  expect again.split_text("\n\n").list()[1..4] == first.split_text("\n\n").list()[1..4]
}

test "a report reads back with the same Groups, Points and Errors" (
  shape: Shape,
  degree: SmallDegree,
  seed: Int,
) with scenarios {
  with_tool(() => {
    first = run_command("{shape.name} {degree} --attempts 1 --seed={seed}").stdout
    expect_reads_back("{shape.name} {degree} --attempts 0", first)
  })
}

// At degree 5, the wider margins shut out the usual rules.
test "no printed coordinate is under the margin, and the report reads back at it" (seed: Int)
    with scenarios {
  (problem, margin) = each(
    ("triangle 1", 0.2),
    ("triangle 5", 0.0),
    ("triangle 5", 0.07),
    ("tetrahedron 1", 0.2),
    ("tetrahedron 5", 1e-12),
    ("tetrahedron 5", 0.05),
  )
  with_tool(() => {
    first = run_command("{problem} --margin {margin} --attempts 2 --seed={seed}").stdout
    expect rows_under("Groups", first).all(row => row[4..].all(cell => number(cell) >= margin))
    expect_reads_back("{problem} --margin {margin}", first)
  })
}

test "a report that's given back wins the tie with the attempts that found it" with scenarios {
  with_tool(() => {
    write_file("best.txt", saved_report("triangle_6"))
    expect_report("triangle 6 --from best.txt --attempts 64", "triangle_6_given_back")
  })
}
