// Linear equations whose matrix is symmetric and positive definite, solved by Cholesky's method.

pub type Equations { size: Int, matrix: List<F64>, totals: List<F64> }

pub fn Equations.new(size: Int) -> Equations {
  Equations { size, matrix: List.filled(size * size, 0.0), totals: List.filled(size, 0.0) }
}

// The entries above the diagonal mirror those below it, so they aren't kept.
pub fn Equations.add_entry(edit self, row: Int, column: Int, amount: F64) {
  if column <= row { @matrix[row * @size + column] += amount }
}

pub fn Equations.add_to_total(edit self, row: Int, amount: F64) { @totals[row] += amount }

// Returns none if the matrix isn't positive definite, which rounding can cause.
pub fn Equations.solve(self) -> List<F64>? {
  size = @size
  var lower = copy @matrix, answer = copy @totals
  for row in 0..size {
    for column in 0..=row {
      var rest = lower[row * size + column]
      for i in 0..column { rest -= lower[row * size + i] * lower[column * size + i] }
      if column < row {
        lower[row * size + column] = rest / lower[column * size + column]
      } else if rest > 0.0 {
        lower[row * size + row] = rest.sqrt()
      } else {
        return none
      }
    }
  }

  for row in 0..size {
    for i in 0..row { answer[row] -= lower[row * size + i] * answer[i] }
    answer[row] /= lower[row * size + row]
  }

  for row in reverse 0..size {
    for i in row + 1..size { answer[row] -= lower[i * size + row] * answer[i] }
    answer[row] /= lower[row * size + row]
  }

  answer
}
