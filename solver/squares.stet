// A convex curvature, kept as a sum of weighted squares.
//
// A state that presses against its limit acts like a spring that's 1e25 times as stiff as anything
// beside it. Adding that to a matrix would round the rest away. Here each stiffness keeps a weight
// of its own, and none can turn negative.

import ./matrices { Matrix, add_scaled, dot }

// Stands for the sum of weights[i] × (rows[i]·z)². Row i has a 1 at i, and only zeros after it.
pub type Squares<k> { pub readonly weights: [F64; k], pub readonly rows: Matrix<k, k> }

// A weight that has shrunk to this fraction of its entry is only an error in the derivatives.
const least_weight = 1e-9

// The curvature has to be convex, apart from such errors.
pub fn Squares.of<k>(curvature: Matrix<k, k>) -> Squares<k> {
  var rest = curvature, weights = [0.0; k], rows = [[0.0; k]; k]
  for i in reverse 0..k {
    rows[i][i] = 1.0
    if rest[i][i] <= least_weight * curvature[i][i].abs() { continue }
    weights[i] = rest[i][i]
    for j in 0..i { rows[i][j] = rest[i][j] / weights[i] }
    for j in 0..i { add_scaled(edit rest[j], -rest[i][j], rows[i]) }
  }

  Squares { weights, rows }
}

// Adds weight × (row·z)², by Gentleman's rotations, which take no square roots.
pub fn Squares.add<k>(edit self, weight: F64, row: [F64; k]) {
  var rest = row, rest_weight = weight
  for i in reverse 0..k {
    lead = rest[i]
    total = @weights[i] + rest_weight * lead * lead
    if lead == 0.0 or total == 0.0 { continue }

    (kept, taken) = (@weights[i] / total, rest_weight * lead / total)
    for j in 0..i {
      (@rows[i][j], rest[j]) = (kept * @rows[i][j] + taken * rest[j], rest[j] - lead * @rows[i][j])
    }

    @weights[i] = total
    rest_weight *= kept
    if rest_weight == 0.0 { break }
  }
}

// Adds weight × z[i]².
pub fn Squares.add_spring<k>(edit self, i: Int, weight: F64) {
  require 0 <= i < k

  var row = [0.0; k]
  row[i] = 1.0
  @add(weight, row)
}

// Returns the curvature times z.
pub fn Squares.times<k>(self, z: [F64; k]) -> [F64; k] {
  var product = [0.0; k]
  for i, row in @rows { add_scaled(edit product, @weights[i] * dot(row, z), row) }
  product
}
