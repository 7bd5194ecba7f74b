import ./published

test "exact means match integrals done by hand" {
  expect exact_mean(:triangle, [0, 0, 0, 0]) == 1.0
  expect exact_mean(:triangle, [1, 0, 0, 0]) == 1.0 / 3.0
  expect exact_mean(:triangle, [2, 1, 0, 0]) == 1.0 / 30.0
  expect exact_mean(:tetrahedron, [2, 0, 0, 0]) == 1.0 / 10.0
  expect exact_mean(:tetrahedron, [1, 1, 1, 1]) == 1.0 / 840.0
}

test "the smallest mean at the highest degree doesn't underflow" {
  expect exact_mean(:tetrahedron, [125; 4]) > F64.smallest_normal()
}

test "every monomial is listed once, with its exponents sorted" {
  shape = each(Shape.all)
  degree = each(0..=12)
  var expected = Set<Exponents>()
  for a in 0..=degree {
    for b in 0..=degree - a {
      for c in 0..=degree - a - b {
        var exponents = [a, b, c, degree - a - b - c]
        if shape is :triangle and exponents[3] > 0 { continue }
        exponents.sort_by(exponent => -exponent)
        expected.add(exponents)
      }
    }
  }

  listed = sorted_exponents(shape, degree)
  expect listed.size == expected.size and Set.of(listed) == expected
}

test "a published rule is exact up to its degree, and no further" {
  shape = each(Shape.all)
  errors = Monomials(shape, 6).errors(shapes.points_of(published.of_degree_5(shape)))
  expect errors[..6].all(error => error < 2e-15)
  expect errors[6] > 1e-3
}

test "a point that isn't a number doesn't pass for exact" {
  point = Point { coordinates: [F64.nan(), 0.5, 0.5, 0.0], weight: 1.0 }
  expect Monomials(:triangle, 1).errors([point])[1].is_nan()
}
