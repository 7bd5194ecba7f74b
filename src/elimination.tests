import random
import ./acceptance { default_margin }
import ./helpers { default_standard, on_medians }
import ./orthonormal { Orthonormal }
import ./published
import ./shapes { Shape }
import ./starting

type SmallDegree = Int where 0 <= it <= 5

test "a spare group is removed, and the published rule is what's left" {
  (standard, basis) = (default_standard(:triangle, 5), Symmetric(:triangle, 5))
  spare = Group { kind: :s111, values: [0.2, 0.3, 0.5, 0.0], weight: 0.001 }
  start = standard.accept(solver.solve(basis, [spare] + published.radon(), default_margin))
  done = eliminate(standard, basis, start, :attempt)
  expect done.removals.map(removal => (removal.group.kind, removal.refused, removal.points_left))
    == [(:s111, 0, 7)]
  for index, group in published.radon() {
    expect done.rule.groups[index].weight.is_near(group.weight, 1e-14)
  }
}

test "a rule that needs all of its groups is left as it was" {
  shape = each(Shape.all)
  standard = default_standard(shape, 5)
  start = standard.accept(published.of_degree_5(shape))
  done = eliminate(standard, Symmetric(shape, 5), start, :attempt)
  expect done.removals.is_empty() and done.rule == start
}

test "a removal that the solver thinks is fine doesn't stand if a polynomial fails" {
  standard = default_standard(:triangle, 5)
  start = standard.accept(published.radon())
  expect eliminate(standard, Symmetric(:triangle, 2), start, :attempt).rule == start
}

test "each step removes the least useful group that can go" (
  shape: Shape,
  degree: SmallDegree,
  seed: u8,
) {
  margin = each(1e-9, 0.04)
  (standard, basis) = (Standard(shape, degree, margin), Symmetric(shape, degree))
  var rng = random.new(seed)
  start = starting.generous_rule(standard, basis, edit rng) else panic("no starting rule")
  done = eliminate(standard, basis, start, :attempt)
  expect done.rule.points.size < start.points.size

  var rule = start
  for removal in done.removals {
    leverages = solver.leverages(basis, rule.groups, margin)
    less_useful = List.filled_by(rule.groups.size, index => index).filter(index => {
      leverages[index] / F64(rule.groups[index].kind.size) < removal.usefulness
    })

    expect less_useful.size == removal.refused
    expect less_useful.all(index => without(standard, basis, rule, index, :plain) is none)
    removed = rule.groups.find(removal.group) else panic("the rule never had that group")
    expect removal.usefulness == leverages[removed] / F64(removal.group.kind.size)
    rule = without(standard, basis, rule, removed, :plain) else panic("the removal doesn't stand")
    expect rule.points.size == removal.points_left and rule.error() == removal.error
  }

  expect rule == done.rule
  for index in 0..rule.groups.size { expect without(standard, basis, rule, index, :plain) is none }
}

// This asks the polynomials, and not `without` or the standard, whether a group was needed. The
// degrees are the lowest at which the solver often pushes a group to the boundary.
test "the removals end only when no smaller rule solves" (seed: u8) {
  (shape, degree, margin) = each(
    (Shape.triangle, 15, 1e-9),
    (Shape.tetrahedron, 6, 1e-9),
    (Shape.tetrahedron, 6, 0.0),
    (Shape.tetrahedron, 6, 0.04),
  )
  (standard, basis) = (Standard(shape, degree, margin), Symmetric(shape, degree))
  var rng = random.new(seed)
  start = starting.generous_rule(standard, basis, edit rng) else panic("no starting rule")
  groups = eliminate(standard, basis, start, :attempt).rule.groups
  for index in 0..groups.size {
    solved = solver.solve(basis, groups[..index] + groups[index + 1..], margin)
    expect Orthonormal(shape, degree).errors(shapes.points_of(solved))[degree] > 1e-12
  }
}

// Returns a rule of degree 1, whose smallest coordinate is this far inside a margin of 0.05.
fn inside_by(gap: F64) -> List<Group> { [on_medians(0.05 + gap, 1.0 / 3.0)] }

test "whether a removal gets repairs depends on where the rule came from" {
  standard = Standard(:triangle, 1, 0.05)
  (free, stuck, degenerate) = (inside_by(0.1), inside_by(1e-9), inside_by(0.0))

  expect efforts(standard, :attempt, stuck) == [:plain]
  expect efforts(standard, :attempt, degenerate) == [:plain, :repairing]

  // These tables are unchanged.
  expect efforts(standard, :given(stuck), stuck) == [:plain]
  expect efforts(standard, :given(degenerate), degenerate) == [:repairing]

  // These have changed.
  expect efforts(standard, :given(free), stuck) == [:plain]
  expect efforts(standard, :given(stuck), free) == [:repairing]
  expect efforts(standard, :given(free), degenerate) == [:repairing]
}
