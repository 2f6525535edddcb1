// Removes the downward curvature from a cost.
//
// The approximation leaves out how the step function curves, which often makes up for a cost that
// curves downward, as 1 - cos(angle) does. Damping alone would then have to be so heavy that the
// search crawled. Changing the curvature doesn't move a minimum, since the slopes stay the same.

import ./matrices { Matrix, add_scaled, factorize }

// Jacobi's method converges quadratically, and seldom takes more than a few sweeps.
const max_sweeps = 30

// Curvature is only estimated to about this fraction of its size.
const accuracy = 1e-6

// Returns the matrix with its negative eigenvalues set to 0, measured in units of `scale`.
pub fn nearest_convex<k>(curvature: Matrix<k, k>, scale: [F64; k]) -> Matrix<k, k> {
  if is_nearly_convex(curvature) { return curvature }

  var scaled = curvature
  for i in 0..k {
    for j in 0..k { scaled[i][j] = curvature[i][j] * scale[i] * scale[j] }
  }

  axes = diagonalize(edit scaled)
  var convex = [[0.0; k]; k]
  for which, axis in axes {
    eigenvalue = scaled[which][which]
    if eigenvalue <= 0.0 { continue }
    var direction = copy axis
    for i in 0..k { direction[i] /= scale[i] }
    for i in 0..k {
      add_scaled(edit convex[i], eigenvalue * direction[i], direction)
    }
  }

  convex
}

fn is_nearly_convex<k>(curvature: Matrix<k, k>) -> Bool {
  var padded = curvature
  for i in 0..k {
    padded[i][i] += accuracy * curvature[i][i] + F64.smallest_normal()
  }

  factorize(padded) is not none
}

// Rotates a symmetric matrix until its diagonal holds its eigenvalues, by Jacobi's method. Returns
// the eigenvectors as rows.
fn diagonalize<k>(edit matrix: Matrix<k, k>) -> Matrix<k, k> {
  var axes = [[0.0; k]; k]
  for i in 0..k { axes[i][i] = 1.0 }
  for _ in 0..max_sweeps {
    var is_diagonal = true
    for p in 0..k {
      for q in p + 1..k {
        if is_negligible(matrix, p, q) { continue }
        is_diagonal = false
        (cosine, sine) = rotation(matrix[p][p], matrix[q][q], matrix[p][q])
        for i in 0..k {
          (matrix[p][i], matrix[q][i]) = rotated(matrix[p][i], matrix[q][i], cosine, sine)
          (axes[p][i], axes[q][i]) = rotated(axes[p][i], axes[q][i], cosine, sine)
        }

        for edit row in matrix { (row[p], row[q]) = rotated(row[p], row[q], cosine, sine) }
        (matrix[p][q], matrix[q][p]) = (0.0, 0.0)
      }
    }

    if is_diagonal { break }
  }

  axes
}

fn is_negligible<k>(matrix: Matrix<k, k>, p: Int, q: Int) -> Bool {
  require 0 <= p < q < k

  matrix[p][q].abs() <= accuracy * min(matrix[p][p].abs(), matrix[q][q].abs())
}

// Returns the cosine and sine of the smallest rotation that makes [[a, off], [off, b]] diagonal.
fn rotation(a: F64, b: F64, off: F64) -> (F64, F64) {
  ratio = (b - a) / (2.0 * off)
  tangent = 1.0.copysign(ratio) / (ratio.abs() + (ratio * ratio + 1.0).sqrt())
  cosine = 1.0 / (tangent * tangent + 1.0).sqrt()
  (cosine, tangent * cosine)
}

fn rotated(x: F64, y: F64, cosine: F64, sine: F64) -> (F64, F64) {
  (cosine * x - sine * y, sine * x + cosine * y)
}
