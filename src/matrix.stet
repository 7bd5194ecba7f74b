// The little linear algebra that the solver needs.
import math

pub type Matrix { pub readonly rows: Size, pub readonly columns: Size, items: List<F64> }

pub fn Matrix.zeros(rows: Size, columns: Size) -> Matrix {
  Matrix { rows, columns, items: List.filled(rows * columns, 0.0) }
}

pub inline fn Matrix.row(self, index: Size) -> edit [F64] {
  @items[index * @columns..(index + 1) * @columns]
}

// Returns the lower triangle of this matrix times its transpose.
pub simd fn Matrix.gram(self) -> Matrix {
  var gram = Matrix.zeros(@rows, @rows)
  for i in 0..@rows {
    for j in 0..=i { gram.row(i)[j] = math.dot(@row(i), @row(j)) }
  }

  gram
}

// Returns the transpose of this matrix times a vector.
pub simd fn Matrix.combine_rows(self, factors: [F64]) -> List<F64> {
  require factors.size == @rows

  var sum = List.filled(@columns, 0.0)
  for i, factor in factors {
    for j, item in @row(i) { sum[j] += factor * item }
  }

  sum
}

// A symmetric matrix, kept as the lower triangular L of its factors L and L transposed.
pub type Cholesky { lower: Matrix }

// Factors a symmetric matrix, of which only the lower triangle is read, after adding `shift` to its
// diagonal. Returns none unless that's positive definite.
pub simd fn Cholesky.of(matrix: Matrix, shift: F64) -> Cholesky? {
  require matrix.rows == matrix.columns

  var lower = matrix
  for j in 0..lower.rows {
    pivot = lower.row(j)[j] + shift - math.dot(lower.row(j)[..j], lower.row(j)[..j])
    if not (pivot > 0.0) { return none }
    root = pivot.sqrt()
    lower.row(j)[j] = root
    for i in j + 1..lower.rows {
      lower.row(i)[j] = (lower.row(i)[j] - math.dot(lower.row(i)[..j], lower.row(j)[..j])) / root
    }
  }

  Cholesky { lower }
}

// Returns the vector that the matrix takes to `target`.
pub simd fn Cholesky.solve(self, target: [F64]) -> List<F64> {
  require target.size == @lower.rows

  var x = copy target
  for i in 0..x.size {
    row = @lower.row(i)
    x[i] = (x[i] - math.dot(row[..i], x[..i])) / row[i]
  }

  for i in reverse 0..x.size {
    row = @lower.row(i)
    known = x[i] / row[i]
    x[i] = known
    for j, item in row[..i] { x[j] -= known * item }
  }

  x
}
