import random
import ./acceptance { Standard, default_margin }
import ./helpers { default_standard, inexact_groups }
import ./published
import ./shapes { Shape }

test "the Jacobian matches finite differences, for every kind of group" {
  shape = each(Shape.all)
  basis = Symmetric(shape, 6)
  var rng = random.new(1)
  region = Region(each(1e-9, 0.1))
  fit = Fit(basis, shape.kinds().map(kind => region.outer(symmetric.random_group(kind, edit rng))))
  jacobian = fit.jacobian(6, region)
  for column in 0..jacobian.columns {
    step = List.filled_by(jacobian.columns, at => if at == column { 1e-5 } else { 0.0 })
    behind = Fit(basis, fit.moved_back(step, 6, region))
    ahead = Fit(basis, fit.moved_back(step.map(item => -item), 6, region))
    for row in 0..jacobian.rows {
      difference = (ahead.misses[row] - behind.misses[row]) / 2e-5
      expect difference.is_near(jacobian.row(row)[column], 1e-6)
    }
  }
}

test "a published rule is found again after it's disturbed" (seed: u8) {
  shape = each(Shape.all)
  expected = published.of_degree_5(shape)
  var groups = expected, rng = random.new(seed)
  for edit group in groups {
    group.weight *= 0.8 + 0.4 * rng.float()
    group.values[0] *= 0.9 + 0.2 * rng.float()
    group.normalize()
  }

  rule = default_standard(shape, 5).accept(solve(Symmetric(shape, 5), groups, default_margin))
  for index, group in rule.groups {
    expect group.weight.is_near(expected[index].weight, 1e-14)
    expect group.values[0].is_near(expected[index].values[0], 1e-14)
  }
}

test "the solver gives up when there's no solution" {
  solved = solve(Symmetric(:triangle, 8), published.radon(), default_margin)
  expect solved.map(group => group.kind) == [:s3, :s21, :s21]
  expect default_standard(:triangle, 8).accept(solved) fails :inexact
}

test "a group that's needed has a leverage of 1, and two that are alike share it" {
  basis = Symmetric(:triangle, 5)
  var groups = published.radon()
  expect leverages(basis, groups, default_margin).all(leverage => leverage.is_near(1.0, 1e-4))

  groups[0].weight /= 2.0
  groups.push(groups[0])
  shared = leverages(basis, groups, default_margin)
  expect shared[0].is_near(0.5, 1e-4) and shared[3].is_near(0.5, 1e-4)
}

type SmallDegree = Int where 0 <= it <= 10

test "the solver keeps every group inside the margin, even if it finds no solution" (
  shape: Shape,
  degree: SmallDegree,
  seed: u8,
) {
  var rng = random.new(seed)
  var groups = inexact_groups(shape, edit rng) + inexact_groups(shape, edit rng)

  // One group starts close to a face, an edge or a corner.
  edit near = groups[rng.below(groups.size)]
  near.values[rng.below(near.kind.value_count)] = 1e-8 * near.coordinates().sum()
  near.normalize()

  for group in solve(Symmetric(shape, degree), groups, default_margin) {
    coordinates = group.coordinates()[..shape.corners]
    expect coordinates.all(value => value >= 1e-9) and coordinates.sum().is_near(1.0, 1e-15)
  }
}

test "the solver keeps every group inside a chosen margin, and off the faces" (
  shape: Shape,
  degree: SmallDegree,
  seed: u8,
) {
  margin = each(0.0, 1e-20, 1e-12, 2e-9, 0.005, 0.2)
  var rng = random.new(seed)
  var groups = inexact_groups(shape, edit rng) + inexact_groups(shape, edit rng)
  for edit group in groups { group = Region(margin).outer(group) }

  // One group starts just at the margin.
  edit near = groups[1 + rng.below(2)]
  near.values[1] = margin
  near.values[0] += (1.0 - near.coordinates().sum()) / F64(near.kind.repeats(0))

  for point in shapes.points_of(polish(Symmetric(shape, degree), groups, margin)) {
    expect point.coordinates[..shape.corners].all(value => value >= margin and value > 0.0)
    expect point.coordinates.sum().is_near(1.0, 1e-15)
    expect 1.0 - point.position(shape).sum() > margin - 1e-15 and point.position(shape).sum() < 1.0
  }
}
