// An orthonormal basis of the polynomials that no swap of corners changes. A symmetric rule is
// exact on every polynomial if it's exact on these. There are far fewer of them, and each has the
// same value at all of a group's points, so they make the solver's equations.
import math
import random
import ./monomials
import ./orthonormal { Jet, Orthonormal }
import ./shapes { Coordinates, Degree, Group, Kind, Shape }

// Returns how many independent symmetric polynomials have at most this degree.
fn dimension(shape: Shape, degree: Degree) -> Size {
  monomials.sorted_exponents(shape, degree).size
}

// Returns a group at a random place. Places near the boundary are favored, as they are by the
// points of good rules.
pub fn random_group(kind: Kind, edit rng: random.Rng) -> Group {
  var group = Group { kind, values: [0.0; 4], weight: 1.0 }
  for at in 0..kind.value_count { group.values[at] = rng.normal().powi(2) + 1e-3 }
  group.normalize()
  group
}

// Returns `count` orthonormal vectors in the span of the samples, by Gram-Schmidt with pivoting.
fn orthonormal_span(take samples: List<List<F64>>, count: Size) -> List<List<F64>> {
  var found = List<List<F64>>()
  for _ in 0..count {
    longest = samples.find_max_by(sample => math.dot(sample, sample)) else panic("too few samples")
    var vector = samples.swap_remove(longest)
    for earlier in found { project_out(edit vector, earlier) }  // A second pass removes rounding.
    length = math.dot(vector, vector).sqrt()
    for edit item in vector { item /= length }
    for edit sample in samples { project_out(edit sample, vector) }
    found.push(vector)
  }

  found
}

fn project_out(edit vector: [F64], unit: [F64]) {
  overlap = math.dot(vector, unit)
  for at, item in unit { vector[at] -= overlap * item }
}

// A sum of the orthonormal polynomials of one degree, which are numbered from `start`.
data Combination { start: Size, coefficients: List<F64> }

pub type Symmetric { orthonormal: Orthonormal, combinations: List<Combination> }

// Summing the orthonormal polynomials of one degree over a group's points gives the coefficients of
// a symmetric polynomial, and enough groups give all of them.
pub fn Symmetric.new(shape: Shape, degree: Degree) -> Symmetric {
  orthonormal = Orthonormal(shape, degree)
  counts = List.filled_by(degree + 1, n => {
    dimension(shape, n) - (if n == 0 { 0 } else { dimension(shape, n - 1) })
  })

  var rng = random.new(0), combinations = List<Combination>()
  most = counts.max() else panic("degree 0 is always counted")
  samples = List.filled_by(4 * most + 16, _ => {
    orthonormal.estimates(random_group(shape.general_kind(), edit rng).points())
  })

  for n, count in counts {
    (start, end) = orthonormal.span(n)
    for coefficients in orthonormal_span(samples.map(sums => copy sums[start..end]), count) {
      combinations.push(Combination { start, coefficients })
    }
  }

  Symmetric { orthonormal, combinations }
}

pub fn Symmetric.degree(self) -> Degree { @orthonormal.degree }

pub fn Symmetric.size(self) -> Size { @combinations.size }

// Returns each polynomial's value and slopes at the point. The first is the constant 1.
pub simd fn Symmetric.evaluate(self, at: Coordinates) -> List<Jet> {
  var parts = List.filled(@orthonormal.size(), [0.0; 4])
  @orthonormal.evaluate(at, (number, jet) => { parts[number] = jet })
  @combinations.map(combination => {
    var sum = [0.0; 4]
    terms = parts[combination.start..combination.start + combination.coefficients.size]
    for index, coefficient in combination.coefficients {
      for lane in 0..4 { sum[lane] += coefficient * terms[index][lane] }
    }

    sum
  })
}
