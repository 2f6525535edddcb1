// Minimizes slope·x + ½ xᵀ curvature x inside a box, by the active set method.
//
// Clipping the unbounded minimum isn't enough: once one input is stopped by its limit, the best
// values of the others change.

import ./matrices { Factors, Matrix, dot, factorize }

pub type BoxMinimum<m> {
  pub readonly point: [F64; m],
  is_held: [Bool; m],  // True for the coordinates that rest against a side of the box.
  free_factors: Factors<m>,
}

// The box has to hold 0, where the search starts. Returns none if it meets a direction in which
// the function doesn't curve upward. That doesn't matter for a coordinate that stays held.
pub fn minimize<m>(
  curvature: Matrix<m, m>,
  slope: [F64; m],
  low: [F64; m],
  high: [F64; m],
) -> BoxMinimum<m>? {
  var point = [0.0; m], is_held = [false; m]
  for i in 0..m { is_held[i] = is_pinned(0.0, slope[i], low[i], high[i]) }
  var free_factors = try factorize_free(curvature, is_held)

  // Each round holds or frees one coordinate, and a few for each are enough. The count only stops
  // rounding from making a cycle, and the point is then still in the box and no worse than 0.
  for _ in 0..10 * m {
    direction = free_response(free_factors, is_held, slope_at(point, curvature, slope))
    if advance(edit point, direction, low, high) is some(blocked) {
      is_held[blocked] = true
    } else {
      slope_here = slope_at(point, curvature, slope)
      freed = first_to_free(point, slope_here, is_held, low, high) else break
      is_held[freed] = false
    }

    free_factors = try factorize_free(curvature, is_held)
  }

  BoxMinimum { point, is_held, free_factors }
}

// Returns how the minimum moves when `push` is added to the slope. Held coordinates stay put.
pub fn BoxMinimum.response<m>(self, push: [F64; m]) -> [F64; m] {
  free_response(@free_factors, @is_held, push)
}

fn free_response<m>(free_factors: Factors<m>, is_held: [Bool; m], push: [F64; m]) -> [F64; m] {
  var downhill = [0.0; m]
  for i in 0..m {
    if not is_held[i] { downhill[i] = -push[i] }
  }

  free_factors.solve(downhill)
}

// Factorizes the curvature, with the identity's row and column for each held coordinate.
fn factorize_free<m>(curvature: Matrix<m, m>, is_held: [Bool; m]) -> Factors<m>? {
  var free = curvature
  for i in 0..m {
    for j in 0..m {
      if is_held[i] or is_held[j] {
        free[i][j] = if i == j { 1.0 } else { 0.0 }
      }
    }
  }

  factorize(free)
}

fn slope_at<m>(point: [F64; m], curvature: Matrix<m, m>, slope: [F64; m]) -> [F64; m] {
  var slope_here = slope
  for i in 0..m { slope_here[i] += dot(curvature[i], point) }
  slope_here
}

// Returns true if x can't move, or is pressed against a side of the box. One that only touches a
// side stays free, so that it still responds to a push.
fn is_pinned(x: F64, slope: F64, low: F64, high: F64) -> Bool {
  low == high or (x <= low and slope > 0.0) or (x >= high and slope < 0.0)
}

fn first_to_free<m>(
  point: [F64; m],
  slope: [F64; m],
  is_held: [Bool; m],
  low: [F64; m],
  high: [F64; m],
) -> Int? {
  for i in 0..m {
    if is_held[i] and not is_pinned(point[i], slope[i], low[i], high[i]) { return i }
  }

  none
}

// Adds the direction to the point, or as much of it as fits in the box. Returns the coordinate
// that stopped it, if one did.
fn advance<m>(edit point: [F64; m], direction: [F64; m], low: [F64; m], high: [F64; m]) -> Int? {
  var fraction = 1.0, blocked: Int? = none
  for i in 0..m {
    if direction[i] == 0.0 { continue }
    side = if direction[i] > 0.0 { high[i] } else { low[i] }
    reach = (side - point[i]) / direction[i]
    if reach < fraction { (fraction, blocked) = (reach, i) }
  }

  // Rounding mustn't carry the point past a side, or leave it just short of the one that it met.
  for i in 0..m {
    point[i] = (point[i] + fraction * direction[i]).clamp(low[i], high[i])
  }

  if blocked is some(i) {
    point[i] = if direction[i] > 0.0 { high[i] } else { low[i] }
  }

  blocked
}
