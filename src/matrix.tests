import random

fn matrix_of(rows: [List<F64>]) -> Matrix {
  Matrix { rows: rows.size, columns: rows[0].size, items: rows.flat_map(row => copy row) }
}

test "a small example, done by hand" {
  matrix = matrix_of([[2.0, 0.0, 0.0], [1.0, 2.0, 2.0]])
  expect matrix.gram() == matrix_of([[4.0, 0.0], [2.0, 9.0]])
  expect matrix.combine_rows([1.0, 10.0]) == [12.0, 20.0, 20.0]
  expect Cholesky.of(matrix_of([[3.0, 0.0], [2.0, 9.0]]), 1.0)?.solve([8.0, 22.0]) == [1.0, 2.0]
}

test "a matrix that isn't positive definite has no factors" {
  expect Cholesky.of(matrix_of([[1.0, 0.0], [1.0, 1.0]]), 0.0) is none
  expect Cholesky.of(matrix_of([[F64.nan()]]), 1.0) is none
}

type Count = Int where 1 <= it <= 21

test "the solution meets the shifted normal equations" (seed: u8, rows: Count, columns: Count) {
  var rng = random.new(seed)
  matrix = Matrix { rows, columns, items: List.filled_by(rows * columns, _ => rng.normal()) }
  target = List.filled_by(rows, _ => rng.normal())
  factors = Cholesky.of(matrix.gram(), 0.5) else panic("the shift makes it positive definite")
  x = factors.solve(target)
  step = matrix.combine_rows(x)
  for i in 0..rows {
    expect (math.dot(matrix.row(i), step) + 0.5 * x[i]).is_near(target[i], 1e-11)
  }
}
