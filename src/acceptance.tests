import ./helpers { default_standard, on_medians }
import ./published

fn centroid(weight: F64) -> Group {
  Group { kind: :s3, values: [1.0 / 3.0, 0.0, 0.0, 0.0], weight }
}

test "a published rule is accepted at its degree, and not at the next" {
  (shape, size) = each((Shape.triangle, 7), (Shape.tetrahedron, 14))
  expect default_standard(shape, 5).accept(published.of_degree_5(shape)).points.size == size
  expect default_standard(shape, 6).accept(published.of_degree_5(shape)) fails :inexact
}

test "a weight that's off in its tenth digit is refused" {
  var groups = published.radon()
  groups[1].weight *= 1.0 + 1e-10
  expect default_standard(:triangle, 5).accept(groups) fails :inexact
}

test "an exact rule is refused if a weight isn't positive" {
  strang_and_fix = [centroid(-27.0 / 48.0), on_medians(0.2, 25.0 / 48.0)]
  expect default_standard(:triangle, 3).accept(strang_and_fix) fails :weight_not_positive
  expect default_standard(:triangle, 2)
    .accept([centroid(0.0), on_medians(1.0 / 6.0, 1.0 / 3.0)]) fails :weight_not_positive
}

test "an exact rule is refused if a point is on the boundary, outside it or too near it" {
  a = each(0.5, 0.0, 0.6, -0.1, 1e-10, 0.5 - 1e-10)
  expect default_standard(:triangle, 1).accept([on_medians(a, 1.0 / 3.0)]) fails :not_inside
}

test "a point may be as near a face as the margin, and no nearer" {
  (kind, others) = each((shapes.Kind.s21, 2.0), (shapes.Kind.s31, 3.0))
  near = each(1e-9, 0.999e-9)
  group = Group {
    kind,
    values: [(1.0 - near) / others, near, 0.0, 0.0],
    weight: 1.0 / F64(kind.size),
  }

  standard = default_standard(kind.shape, 1)
  if near == 1e-9 {
    expect standard.accept([group]) succeeds
  } else {
    expect standard.accept([group]) fails :not_inside
  }
}

test "a chosen margin takes the place of the default, and a coordinate may equal it" {
  (kind, others) = each((shapes.Kind.s21, 2.0), (shapes.Kind.s31, 3.0))
  near = each(1e-15, 1e-12, 0.005, 0.125)
  group = Group {
    kind,
    values: [(1.0 - near) / others, near, 0.0, 0.0],
    weight: 1.0 / F64(kind.size),
  }

  expect Standard(kind.shape, 1, each(0.0, near)).accept([group]).clearance() == near
  expect Standard(kind.shape, 1, F64.from_bits(near.bits() + 1)).accept([group]) fails :not_inside
}

test "no margin lets a point lie on a face, or round onto one" {
  (kind, values) = each(
    (shapes.Kind.s21, [0.5, 0.0, 0.0, 0.0]),
    (shapes.Kind.s21, [0.4999999999999999, 0.0, 0.0, 0.0]),
    (shapes.Kind.s21, [0.5, 1e-20, 0.0, 0.0]),
    (shapes.Kind.s21, [1e-20, 1.0, 0.0, 0.0]),
    (shapes.Kind.s211, [0.375, 0.25, 0.0, 0.0]),
    (shapes.Kind.s211, [0.375, 0.25, 1e-20, 0.0]),
  )
  group = Group { kind, values, weight: 1.0 / F64(kind.size) }
  expect Standard(kind.shape, 1, each(0.0, 1e-20)).accept([group]) fails :not_inside
}

test "coordinates have to add up to 1" {
  group = Group { kind: :s3, values: [0.3, 0.0, 0.0, 0.0], weight: 1.0 }
  expect default_standard(:triangle, 0).accept([group]) fails :not_inside
}

test "no point may be counted twice" {
  standard = default_standard(:triangle, 1)
  expect standard.accept([centroid(0.5), centroid(0.5)]) fails :repeated_point
  collapsed = Group { kind: :s111, values: [0.25, 0.25, 0.5, 0.0], weight: 1.0 / 6.0 }
  expect standard.accept([collapsed]) fails :repeated_point
}

test "two points with the same x and y are one point, even if their first coordinates differ" {
  (third, just_above) = (1.0 / 3.0, F64.from_bits((1.0 / 3.0).bits() + 1))
  beside = Group { kind: :s21, values: [third, just_above, 0.0, 0.0], weight: 1.0 / 6.0 }
  expect default_standard(:triangle, 1).accept([beside, centroid(0.5)]) fails :repeated_point
}

test "an empty rule, another shape's rule and numbers that aren't finite are refused" {
  standard = default_standard(:triangle, 1)
  expect standard.accept([]) fails :inexact
  expect standard.accept(published.walkington()) fails :wrong_shape
  expect standard.accept([centroid(F64.nan())]) fails :weight_not_positive
  expect standard.accept([centroid(F64.infinity())]) fails :inexact
  expect standard.accept([on_medians(F64.nan(), 1.0 / 3.0)]) fails :not_inside
}

test "a rule's clearance is its smallest coordinate, whichever of a group's values that is" {
  values =
    each([0.1, 0.2, 0.3, 0.4], [0.2, 0.1, 0.3, 0.4], [0.2, 0.3, 0.1, 0.4], [0.2, 0.3, 0.4, 0.1])
  middle = Group { kind: :s4, values: [0.25, 0.0, 0.0, 0.0], weight: 0.25 }
  outer = Group { kind: :s1111, values, weight: 0.75 / 24.0 }
  expect default_standard(:tetrahedron, 1).accept([middle, outer]).clearance() == 0.1
  expect default_standard(:triangle, 1).accept([on_medians(0.375, 1.0 / 3.0)]).clearance() == 0.25
}

test "a rule's error is the largest of either sort" {
  // A heavy centroid shows most on the orthonormal polynomials, and a heavy group near the corners
  // on a monomial.
  (heavy, is_orthonormal_larger) = each((0, true), (1, false))
  var groups = published.radon()
  groups[heavy].weight += 1e-14
  rule = default_standard(:triangle, 5).accept(groups)
  (monomial, orthonormal) = (rule.monomial_errors.max() else 0.0, rule.orthonormal_errors[5])
  expect (orthonormal > monomial) == is_orthonormal_larger
  expect rule.error() == max(monomial, orthonormal)
}
