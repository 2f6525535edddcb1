test "factors solve a positive definite system" {
  matrix = [[4.0, 2.0, -2.0], [2.0, 10.0, 2.0], [-2.0, 2.0, 6.0]]
  factors = factorize(matrix) else panic("it's positive definite")
  expect factors.solve([-6.0, -12.0, 12.0]) == [1.0, -2.0, 3.0]
}

test "a matrix that isn't positive definite has no factors" {
  corner = each(-1.0, 0.0, 4.0, F64.nan(), F64.infinity())
  expect factorize([[1.0, 2.0], [2.0, corner]]) is none
}

expect plus_transposed_vector([1.0, 0.0], [[1.0, 2.0], [3.0, 4.0]], [10.0, 1.0]) == [14.0, 24.0]
