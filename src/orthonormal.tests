import math
import random
import ./helpers { inexact_groups }
import ./matrix { Cholesky, Matrix }
import ./published

// Returns the nodes and weights of the Gauss-Legendre rule on [0, 1], by Newton's method.
fn gauss(count: Size) -> List<(F64, F64)> {
  List.filled_by(count, index => {
    var x = (math.pi * (F64(index) + 0.75) / (F64(count) + 0.5)).cos(), derivative = 1.0
    for _ in 0..20 {
      var before = 0.0, value = 1.0
      for n in 0..count {
        (before, value) = (value, (F64(2 * n + 1) * x * value - F64(n) * before) / F64(n + 1))
      }

      derivative = F64(count) * (x * value - before) / (x * x - 1.0)
      x -= value / derivative
    }

    ((1.0 + x) / 2.0, 1.0 / ((1.0 - x * x) * derivative * derivative))
  })
}

// Maps a product of Gauss rules onto the shape. It's exact up to degree 2 * count - 3.
fn product_rule(shape: Shape, count: Size) -> List<Point> {
  var points = List<Point>()
  line = gauss(count)
  for (x, x_weight) in line {
    for (v, v_weight) in line {
      (y, rest) = ((1.0 - x) * v, (1.0 - x) * (1.0 - v))
      weight = 2.0 * x_weight * v_weight * (1.0 - x)
      match shape {
        :triangle => points.push(Point { coordinates: [x, y, rest, 0.0], weight })
        :tetrahedron => for (w, w_weight) in line {
          coordinates = [x, y, rest * w, rest * (1.0 - w)]
          points.push(Point { coordinates, weight: 3.0 * weight * w_weight * rest })
        }
      }
    }
  }

  points
}

fn Orthonormal.jets(self, at: Coordinates) -> List<Jet> {
  var jets = List.filled(@size(), [F64.nan(); 4])
  @evaluate(at, (number, jet) => { jets[number] = jet })
  jets
}

test "the polynomials are orthonormal" {
  (shape, degree) = each((Shape.triangle, 14), (Shape.tetrahedron, 7))
  basis = Orthonormal(shape, degree)
  samples = product_rule(shape, degree + 2).map(at => (at.weight, basis.jets(at.coordinates)))
  for a in 0..basis.size() {
    for b in 0..=a {
      mean = math.sum_of(samples, ((weight, jets)) => weight * jets[a][0] * jets[b][0])
      expect mean.is_near(if a == b { 1.0 } else { 0.0 }, 1e-12)
    }
  }
}

test "none is missing but those that are odd in a swap" {
  expect Orthonormal(:triangle, 5).size() == 6 + 4 + 2
  expect Orthonormal(:tetrahedron, 5).size() == 6 + 2 * 4 + 3 * 2
}

test "none is missing at a high degree either" {
  shape = each(Shape.all)
  basis = Orthonormal(shape, 100)
  for degree in 0..=100 {
    // There's one for each even i and j, and k makes up the rest of the degree.
    var count = 0
    for i in 0..=degree by 2 {
      for _ in 0..=(if shape is :triangle { 0 } else { degree - i }) by 2 { count += 1 }
    }

    (start, end) = basis.span(degree)
    expect end - start == count
  }
}

test "the slopes match finite differences" {
  (shape, at) =
    each((Shape.triangle, [0.2, 0.45, 0.35, 0.0]), (Shape.tetrahedron, [0.1, 0.4, 0.2, 0.3]))
  basis = Orthonormal(shape, 6)
  for corner in 1..shape.corners {
    var ahead = copy at, behind = copy at, change = [-1.0, 0.0, 0.0, 0.0]
    change[corner] = 1.0
    (ahead[0], ahead[corner]) = (at[0] - 1e-6, at[corner] + 1e-6)
    (behind[0], behind[corner]) = (at[0] + 1e-6, at[corner] - 1e-6)
    (highs, lows) = (basis.jets(ahead), basis.jets(behind))
    for number, jet in basis.jets(at) {
      difference = (highs[number][0] - lows[number][0]) / 2e-6
      expect difference.is_near(slope(jet, change), 1e-6)
    }
  }
}

test "a published rule is exact up to its degree, and no further" {
  shape = each(Shape.all)
  errors = Orthonormal(shape, 6).errors(shapes.points_of(published.of_degree_5(shape)))
  expect errors[..6].all(error => error < 1e-14)
  expect errors[6] > 0.1
}

fn monomial(at: Coordinates, powers: [Int; 3]) -> F64 {
  at[1].powi(powers[0]) * at[2].powi(powers[1]) * at[3].powi(powers[2])
}

// Finds the largest error on a polynomial whose mean square is 1, with no orthogonal polynomials
// and no symmetry. If e has the errors on each x^a y^b z^c, and G has the means of their products,
// that's the square root of e G^-1 e. G is too near singular for this to work at a high degree.
fn plain_error(shape: Shape, degree: Int, points: [Point]) -> F64 {
  var all_powers = List<[Int; 3]>()
  for a in 0..=degree {
    for b in 0..=degree - a {
      for c in 0..=(if shape is :triangle { 0 } else { degree - a - b }) {
        all_powers.push([a, b, c])
      }
    }
  }

  reference = product_rule(shape, degree + 2)
  var samples = Matrix.zeros(all_powers.size, reference.size)
  for row, powers in all_powers {
    for column, at in reference {
      samples.row(row)[column] = at.weight.sqrt() * monomial(at.coordinates, powers)
    }
  }

  misses = all_powers.map(powers => {
    math.sum_of(points, at => at.weight * monomial(at.coordinates, powers))
      - math.sum_of(reference, at => at.weight * monomial(at.coordinates, powers))
  })

  factors = Cholesky.of(samples.gram(), 0.0) else panic("monomials are independent")
  math.dot(misses, factors.solve(misses)).sqrt()
}

test "the errors of any symmetric rule are the worst of all the polynomials" (seed: u8) {
  (shape, top) = each((Shape.triangle, 5), (Shape.tetrahedron, 4))
  var rng = random.new(seed)
  points = shapes.points_of(inexact_groups(shape, edit rng))
  for degree, error in Orthonormal(shape, top).errors(points) {
    expect error.is_near(plain_error(shape, degree, points), 1e-7 * (1.0 + error))
  }
}

test "a point that isn't a number doesn't pass for exact" {
  point = Point { coordinates: [F64.nan(), 0.5, 0.5, 0.0], weight: 1.0 }
  expect Orthonormal(:triangle, 1).errors([point])[1].is_nan()
}
