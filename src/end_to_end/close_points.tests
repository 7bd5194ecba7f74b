// Rules whose points all but coincide, and the warning that follows their reports.
import random
import server/scenarios { CommandResult, run_command }
import /src/helpers { typed_exactly }
import /src/main { with_tool }
import /src/published
import /src/shapes { Group, Shape }
import ./checks { expect_report, saved_report, warning, warning_for }

// The six orders of (0.7, 0.15, 1 - 0.7 - 0.15).
fn six_rows(weight: Str) -> Text {
  """
    0.15 0.15000000000000005 {weight}
    0.15000000000000005 0.15 {weight}
    0.7 0.15000000000000005 {weight}
    0.15000000000000005 0.7 {weight}
    0.7 0.15 {weight}
    0.15 0.7 {weight}

    """
}

test "groups whose coordinates differ in their last bits are solved, and removed" with scenarios {
  other_six = """
    0.11 0.10999999999999997 0.08333333333333333
    0.10999999999999997 0.11 0.08333333333333333
    0.78 0.10999999999999997 0.08333333333333333
    0.10999999999999997 0.78 0.08333333333333333
    0.78 0.11 0.08333333333333333
    0.11 0.78 0.08333333333333333

    """
  (rows, expected) = each(
    (other_six + six_rows("0.08333333333333333"), "triangle_1_last_bits_removed"),
    (six_rows("0.166666667"), "triangle_1_last_bits_solved"),
  )
  with_tool(() => expect_report("triangle 1 --from - --attempts 4", expected, rows))
}

test "a group whose coordinates differ in their last bits can move them apart" with scenarios {
  // This is exact at degree 3, and so is its group of 12 alone, once that's off its mirror.
  groups = [
    Group {
      kind: :s211,
      values: [0.33239640205107285, 0.0028107938467814963, 0.33239640205107274, 0.0],
      weight: 0.03172393872198212,
    },
    Group {
      kind: :s31,
      values: [0.12346775275757364, 0.6295967417272792, 0.0, 0.0],
      weight: 0.15482818383405358,
    },
  ]
  rows = typed_exactly(:tetrahedron, shapes.points_of(groups))
  with_tool(() => expect_report("tetrahedron 3 --from -", "tetrahedron_3_off_mirror", rows))
}

test "a given group whose points are bits apart gets its report, and a warning" with scenarios {
  with_tool(() => {
    expect run_command("triangle 1 --from -", input: six_rows("0.16666666666666666"))
      == CommandResult {
        exit_code: 0,
        stdout: saved_report("triangle_1_crowded"),
        stderr: warning(1),
      }
  })
}

test "points that are 7.6e-6 apart get a warning" with scenarios {
  rows = """
    # 7.6e-6 apart
    0.2499980926513672 0.2499980926513672 0.25000572204589844 0.25
    0.2499980926513672 0.25000572204589844 0.2499980926513672 0.25
    0.25000572204589844 0.2499980926513672 0.2499980926513672 0.25
    0.2499980926513672 0.2499980926513672 0.2499980926513672 0.25

    """
  with_tool(() => {
    expect run_command("tetrahedron 1 --from -", input: rows) == CommandResult {
      exit_code: 0,
      stdout: saved_report("tetrahedron_1_crowded"),
      stderr: warning(1),
    }
  })
}

test "a found rule whose points all but coincide gets a warning" with scenarios {
  (arguments, group) = each(
    ("tetrahedron 11 --margin 0.005 --attempts 1 --seed 37", 8),
    ("triangle 19 --attempts 1 --seed 120", 3),
  )
  with_tool(() => {
    ran = run_command(arguments)
    expect ran.exit_code == 0 and ran.stderr == warning(group)
  })
}

// One group of a rule of degree 5 is split or doubled, by a little more or less than the limit. A
// double never lasts, so the warning for it has to go with it.
test "the warning names the first group that has a printed point too close to another" (
  shape: Shape,
  seed: u16,
) with scenarios {
  var rng = random.new(seed), groups = published.of_degree_5(shape)
  at = rng.below(groups.size)
  var point = groups[at].points()[0]
  shift = 2e-6 + 1e-5 * rng.float()
  point.coordinates[rng.below(shape.corners - 1)] += shift
  point.coordinates[shape.corners - 1] -= shift
  moved = Group.through(shape, point)
  total = groups[at].total_weight()
  if each(false, true) {
    groups[at].weight /= 2.0
    groups.push(Group { ..moved, weight: total / 2.0 / F64(moved.kind.size) })
  } else {
    groups[at] = Group { ..moved, weight: total / F64(moved.kind.size) }
  }

  rows = typed_exactly(shape, shapes.points_of(groups))
  with_tool(() => {
    ran = run_command("{shape.name} {each(1, 5)} --from -", input: rows)
    expect ran.exit_code == 0 and ran.stderr == warning_for(ran.stdout)
  })
}
