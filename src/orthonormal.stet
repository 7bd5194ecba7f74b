// Polynomials that are orthonormal over the shape. At a high degree, monomials are so nearly
// dependent that a rule can get them all right to 12 digits and still be wrong on some sum of them.
// These have no such blind spot.
//
// With coordinates (p, q, r, u), let s = p + q and t = r + u. Each polynomial is the product
//
//     s^i P_i((p - q) / s) * t^j P_j((r - u) / t) * J_k(s - t)
//
// of two Legendre polynomials and a Jacobi polynomial, and on a triangle j is 0. Those with an odd
// i or j are left out: a swap of two corners changes their sign, so every symmetric rule is exact
// on them.
import ./shapes { Coordinates, Degree, Point, Shape }

// A polynomial's value at a point, and then its slopes along p - q, r - u and s - t.
pub type Jet = [F64; 4]

// Returns the slope along a change in the coordinates, which has to add up to 0.
pub inline fn slope(jet: Jet, change: Coordinates) -> F64 {
  (p, q, r, u) = (change[0], change[1], change[2], change[3])
  jet[1] * (p - q) + jet[2] * (r - u) + jet[3] * (p + q - r - u)
}

inline fn times(a: Jet, b: Jet) -> Jet {
  [a[0] * b[0], a[0] * b[1] + a[1] * b[0], a[0] * b[2] + a[2] * b[0], a[0] * b[3] + a[3] * b[0]]
}

// Returns a * x + b * y.
inline fn blend(a: F64, x: Jet, b: F64, y: Jet) -> Jet {
  [a * x[0] + b * y[0], a * x[1] + b * y[1], a * x[2] + b * y[2], a * x[3] + b * y[3]]
}

// Returns scale^n P_n(x / scale) for each n up to the degree, without ever dividing by the scale.
fn scaled_legendre(x: Jet, scale: Jet, degree: Degree) -> List<Jet> {
  square = times(scale, scale)
  var found: List<Jet> = [[1.0, 0.0, 0.0, 0.0], x]
  found.reserve(degree)
  for n in 1..degree {
    share = F64(n) / F64(n + 1)
    found.push(blend(1.0 + share, times(x, found[n]), -share, times(square, found[n - 1])))
  }

  found
}

// One step of the recurrence J_(k+1) = (z - shift) * gain * J_k - carry * J_(k-1).
data Step { shift: F64, gain: F64, carry: F64 }

// Returns the steps for the polynomials that are orthonormal under (1 + z)^alpha (1 - z)^beta.
fn jacobi_steps(alpha: F64, beta: F64, count: Size) -> List<Step> {
  var steps = List<Step>(), last_norm = 0.0
  for index in 1..=count {
    k = F64(index)
    sum = 2.0 * k + alpha + beta
    norm = 2.0 / sum * (k * (k + alpha) * (k + beta) * (sum - k) / (sum * sum - 1.0)).sqrt()
    shift = (alpha * alpha - beta * beta) / (sum * (sum - 2.0))
    steps.push(Step { shift, gain: 1.0 / norm, carry: last_norm / norm })
    last_norm = norm
  }

  steps
}

// The polynomials that share i and j. `scale` gives the first of them a mean square of 1.
data Family { i: Int, j: Int, scale: F64, steps: List<Step> }

fn Family.new(shape: Shape, i: Int, j: Int, degree: Degree) -> Family {
  alpha = 2 * i + 1
  (beta, density) = match shape {
    :triangle => (0, 2.0)
    :tetrahedron => (2 * j + 1, 6.0)
  }

  // The mean square is density * B(alpha + 1, beta + 1) / ((2i + 1)(2j + 1)), where B is Euler's.
  var scale = (F64((2 * i + 1) * (2 * j + 1) * (alpha + beta + 1)) / density).sqrt()
  for n in 1..=beta { scale *= (F64(alpha + n) / F64(n)).sqrt() }
  Family { i, j, scale, steps: jacobi_steps(F64(alpha), F64(beta), degree - i - j + 1) }
}

// The polynomials are numbered by degree, and within a degree by family. The families are in order
// of i + j, so those that reach a degree come first.
pub type Orthonormal { pub readonly degree: Degree, families: List<Family>, starts: List<Size> }

pub fn Orthonormal.new(shape: Shape, degree: Degree) -> Orthonormal {
  claim result.degree == degree

  var families = List<Family>(), starts: List<Size> = [0]
  for total in 0..=degree {
    if total % 2 == 0 {
      for j in 0..=(if shape is :triangle { 0 } else { total }) by 2 {
        families.push(Family(shape, total - j, j, degree))
      }
    }

    starts.push(starts[total] + families.size)
  }

  Orthonormal { degree, families, starts }
}

pub fn Orthonormal.size(self) -> Size { @starts[@degree + 1] }

// Returns where the polynomials of exactly this degree start and end.
pub fn Orthonormal.span(self, degree: Degree) -> (Size, Size) {
  (@starts[degree], @starts[degree + 1])
}

// Calls `visit` with each polynomial's number, and its value and slopes at the point.
pub inline fn Orthonormal.evaluate(self, at: Coordinates, visit: fn(Size, Jet)) {
  (s, t) = (at[0] + at[1], at[2] + at[3])
  firsts = scaled_legendre([at[0] - at[1], 1.0, 0.0, 0.0], [s, 0.0, 0.0, 0.5], @degree)
  seconds = scaled_legendre([at[2] - at[3], 0.0, 1.0, 0.0], [t, 0.0, 0.0, -0.5], @degree)
  for place, family in @families {
    var before: Jet = [0.0; 4]
    var jet = blend(family.scale, times(firsts[family.i], seconds[family.j]), 0.0, before)
    for k, step in family.steps {
      visit(@starts[family.i + family.j + k] + place, jet)
      var next = blend((s - t - step.shift) * step.gain, jet, -step.carry, before)
      next[3] += step.gain * jet[0]
      (before, jet) = (jet, next)
    }
  }
}

// Returns what the rule gives for each polynomial's mean. The truth is 1 for the first, which is
// the constant, and 0 for the rest.
pub fn Orthonormal.estimates(self, points: [Point]) -> List<F64> {
  var sums = List.filled(@size(), 0.0)
  for point in points {
    @evaluate(point.coordinates, (number, jet) => { sums[number] += point.weight * jet[0] })
  }

  sums
}

// For each degree, returns the largest error that a symmetric rule makes on any polynomial of at
// most that degree whose mean square is 1.
pub fn Orthonormal.errors(self, points: [Point]) -> List<F64> {
  claim result.size == @degree + 1

  var misses = @estimates(points), errors = List<F64>(), squares = 0.0
  misses[0] -= 1.0
  for degree in 0..=@degree {
    (start, end) = @span(degree)
    for miss in misses[start..end] { squares += miss * miss }
    errors.push(squares.sqrt())
  }

  errors
}
