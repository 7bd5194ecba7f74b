import random
import ./helpers { factorial, inexact_groups }
import ./published

test "exact means match integrals done by hand" {
  expect exact_mean(:triangle, [0, 0, 0, 0]) == 1.0
  expect exact_mean(:triangle, [1, 0, 0, 0]) == 1.0 / 3.0
  expect exact_mean(:triangle, [2, 1, 0, 0]) == 1.0 / 30.0
  expect exact_mean(:tetrahedron, [2, 0, 0, 0]) == 1.0 / 10.0
  expect exact_mean(:tetrahedron, [1, 1, 1, 1]) == 1.0 / 840.0
}

test "the smallest mean at the highest degree doesn't underflow" {
  expect exact_mean(:tetrahedron, [125; 4]) > F64.smallest_normal()
}

test "every monomial is listed once, with its exponents sorted" {
  shape = each(Shape.all)
  degree = each(0..=12)
  var expected = Set<Exponents>()
  for a in 0..=degree {
    for b in 0..=degree - a {
      for c in 0..=degree - a - b {
        var exponents = [a, b, c, degree - a - b - c]
        if shape is :triangle and exponents[3] > 0 { continue }
        exponents.sort_by(exponent => -exponent)
        expected.add(exponents)
      }
    }
  }

  listed = sorted_exponents(shape, degree)
  expect listed.size == expected.size and Set.of(listed) == expected
}

test "a published rule is exact up to its degree, and no further" {
  shape = each(Shape.all)
  errors = Monomials(shape, 6).errors(shapes.points_of(published.of_degree_5(shape)))
  expect errors[..6].all(error => error < 2e-15)
  expect errors[6] > 1e-3
}

// Tries every monomial of the degree, whatever the order of its exponents.
fn plain_error(shape: Shape, degree: Int, points: [Point]) -> F64 {
  var worst = 0.0
  for a in 0..=degree {
    for b in 0..=degree - a {
      for c in 0..=degree - a - b {
        d = degree - a - b - c
        if shape is :triangle and d > 0 { continue }
        estimate = points
          .map(point => {
            at = point.coordinates
            point.weight * at[0].powi(a) * at[1].powi(b) * at[2].powi(c) * at[3].powi(d)
          })
          .sum()
        mean = factorial(shape.corners - 1) * factorial(a) * factorial(b) * factorial(c)
          * factorial(d) / factorial(shape.corners - 1 + degree)
        worst = max(worst, (estimate / mean - 1.0).abs())
      }
    }
  }

  worst
}

test "the errors of any symmetric rule are the worst of all the monomials" (seed: u8) {
  shape = each(Shape.all)
  var rng = random.new(seed)
  points = shapes.points_of(inexact_groups(shape, edit rng))
  for degree, error in Monomials(shape, 9).errors(points) {
    expect error.is_near(plain_error(shape, degree, points), 1e-12 * (1.0 + error))
  }
}

test "a point that isn't a number doesn't pass for exact" {
  point = Point { coordinates: [F64.nan(), 0.5, 0.5, 0.0], weight: 1.0 }
  expect Monomials(:triangle, 1).errors([point])[1].is_nan()
}
