// Products of powers of the barycentric coordinates, whose exact means are known in closed form.
// They include every x^a y^b z^c.
import big
import math
import ./shapes { Degree, Point, Shape }

pub type Exponents = [Int; 4]

// Lists the monomials of exactly this degree whose exponents don't rise. Any other monomial is one
// of these with its corners swapped, so a symmetric rule gives it the same error.
pub fn sorted_exponents(shape: Shape, degree: Degree) -> List<Exponents> {
  var found = List<Exponents>()
  for fourth in 0..=(if shape is :triangle { 0 } else { degree / 4 }) {
    for third in fourth..=(degree - fourth) / 3 {
      for second in third..=(degree - fourth - third) / 2 {
        found.push([degree - second - third - fourth, second, third, fourth])
      }
    }
  }

  found
}

// Returns the monomial's mean over the shape, correctly rounded. With n corners, that's
// (n - 1)! a! b! c! d! / (n - 1 + a + b + c + d)!.
fn exact_mean(shape: Shape, exponents: Exponents) -> F64 {
  var above = big.Integer.from_int(1), below = big.Integer.from_int(1), factor = shape.corners
  for exponent in exponents {
    for step in 1..=exponent {
      above = above.mul_int(step)
      below = below.mul_int(factor)
      factor += 1
    }
  }

  above.divide_to_float(below) else panic("a mean is between 0 and 1")
}

data Monomial { exponents: Exponents, mean: F64 }

pub type Monomials { pub readonly degree: Degree, by_degree: List<List<Monomial>> }
  claim @by_degree.size == @degree + 1

pub fn Monomials.new(shape: Shape, max_degree: Degree) -> Monomials {
  claim result.degree == max_degree

  by_degree = List.filled_by(max_degree + 1, degree => {
    sorted_exponents(shape, degree)
      .map(exponents => Monomial { exponents, mean: exact_mean(shape, exponents) })
  })

  Monomials { degree: max_degree, by_degree }
}

// A point's weight, and its coordinates raised to each exponent.
data Powers { weight: F64, by_exponent: List<[F64; 4]> }

fn Powers.new(point: Point, count: Size) -> Powers {
  var by_exponent = List.filled(count, [1.0; 4])
  for exponent in 1..count {
    for corner in 0..4 {
      by_exponent[exponent][corner] = by_exponent[exponent - 1][corner] * point.coordinates[corner]
    }
  }

  Powers { weight: point.weight, by_exponent }
}

fn Powers.weighted_value(self, exponents: Exponents) -> F64 {
  var product = @weight
  for corner in 0..4 { product *= @by_exponent[exponents[corner]][corner] }
  product
}

// Returns the largest relative error among the monomials of each degree, for a symmetric rule.
pub fn Monomials.errors(self, points: [Point]) -> List<F64> {
  claim result.size == @degree + 1

  powers = points.map(point => Powers(point, @by_degree.size))
  @by_degree.map(monomials => {
    var worst = 0.0
    for monomial in monomials {
      estimate = math.sum_of(powers, point => point.weighted_value(monomial.exponents))
      worst = max(worst, (estimate - monomial.mean).abs() / monomial.mean)
    }

    worst
  })
}
