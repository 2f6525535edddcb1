// The little linear algebra that the solver needs, on arrays whose sizes are known at build time.

pub type Matrix<rows, columns> = [[F64; columns]; rows]

pub fn all_finite(numbers: [F64]) -> Bool { numbers.all(x => x.is_finite()) }

pub fn dot<n>(a: [F64; n], b: [F64; n]) -> F64 {
  var total = 0.0
  for i in 0..n { total += a[i] * b[i] }
  total
}

// sum += factor v
pub fn add_scaled<n>(edit sum: [F64; n], factor: F64, v: [F64; n]) {
  for i in 0..n { sum[i] += factor * v[i] }
}

// Returns base + aᵀv. Products are taken with a transpose so that the inner loop runs along a row.
pub fn plus_transposed_vector<k, n>(base: [F64; n], a: Matrix<k, n>, v: [F64; k]) -> [F64; n] {
  var sum = base
  for i in 0..k { add_scaled(edit sum, v[i], a[i]) }
  sum
}

// Returns base + aᵀb.
pub fn plus_transposed<k, rows, columns>(
  base: Matrix<rows, columns>,
  a: Matrix<k, rows>,
  b: Matrix<k, columns>,
) -> Matrix<rows, columns> {
  var sum = base
  for row in 0..rows {
    for i in 0..k { add_scaled(edit sum[row], a[i][row], b[i]) }
  }

  sum
}

pub fn joined<n, m>(first: [F64; n], second: [F64; m]) -> [F64; n + m] {
  claim every i in 0..n { identical(result[i], first[i]) }
  claim every i in 0..m { identical(result[n + i], second[i]) }

  var both = [0.0; n + m]
  for i in 0..n { both[i] = first[i] }
  for i in 0..m { both[n + i] = second[i] }
  both
}

// Returns `size` numbers, starting at `from`.
pub fn part<size>(numbers: [F64], from: Size) -> [F64; size] {
  require from + size <= numbers.size

  claim every i in 0..size { identical(result[i], numbers[from + i]) }

  var taken = [0.0; size]
  for i in 0..size { taken[i] = numbers[from + i] }
  taken
}

// The factors L D Lᵀ of a symmetric, positive definite matrix. D is on the diagonal, and L is
// below.
pub type Factors<n> { entries: Matrix<n, n> }

// A pivot that has shrunk to this fraction of its entry is mostly rounding error.
const least_pivot = 1e-12

// Returns none unless the matrix is positive definite.
pub fn factorize<n>(matrix: Matrix<n, n>) -> Factors<n>? {
  var entries = matrix
  for j in 0..n {
    for i in j..n {
      for k in 0..j {
        entries[i][j] -= entries[i][k] * entries[j][k] * entries[k][k]
      }
    }

    pivot = entries[j][j]
    if not (pivot.is_finite() and pivot > least_pivot * matrix[j][j].abs()) { return none }
    for i in j + 1..n { entries[i][j] /= pivot }
  }

  Factors { entries }
}

// Returns the x for which matrix x = b.
pub fn Factors.solve<n>(self, b: [F64; n]) -> [F64; n] {
  var x = b
  for i in 0..n {
    for k in 0..i { x[i] -= @entries[i][k] * x[k] }
  }

  for i in reverse 0..n {
    x[i] /= @entries[i][i]
    for k in i + 1..n { x[i] -= @entries[k][i] * x[k] }
  }

  x
}
