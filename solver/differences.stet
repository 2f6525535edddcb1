// Estimates derivatives by finite differences, so that a system needn't supply any.
//
// A function is never tried outside its region. At the edge of that, or where the function stops
// being finite, as a square root does at 0, both probes go to the side that works.
//
// This is a part so that its functions are private. Their proofs can then follow the closures that
// they're given, and show that no probe takes an input outside its limits.

part of approximation

// Where a function may be tried, and how large a typical change in each coordinate is.
pub data Region<k> { low: [F64; k], high: [F64; k], scale: [F64; k] }

spec fn Region.allows<k>(self, i: Int, x: F64) -> Bool {
  0 <= i < k and x.is_finite() and @low[i] <= x <= @high[i]
}

// Stands for slope·d + ½ dᵀ curvature d, where d is the distance from some point.
pub data Quadratic<k> { slope: [F64; k], curvature: Matrix<k, k> }

// Fractions of a coordinate's scale. The first balances rounding against truncation in a second
// difference. The others are for a function that's only finite in a narrow range.
const probe_widths = [1e-4, 1e-6, 1e-8]

// Where the two probes go, in widths: one on each side, both above, or both below.
const probe_patterns = [(1.0, -1.0), (1.0, 2.0), (-1.0, -2.0)]

// One coordinate was moved by `offset`, to `moved_to`, and the function changed by `change`.
data Probe<r> { moved_to: F64, offset: F64, change: [F64; r] }

// Returns the derivative of each result (a row) by each coordinate (a column).
fn jacobian<k, r>(point: [F64; k], region: Region<k>, f: fn([F64; k]) -> [F64; r]) -> Matrix<r, k> {
  center = f(point)
  var slopes = [[0.0; k]; r]
  for i in 0..k {
    // A coordinate that can't move, such as an input whose limits are equal, has no effect.
    [a, b] = probe_pair(point, i, region, center, f) else continue
    for row in 0..r { slopes[row][i] = parabola_slope(a, b, row) }
  }

  slopes
}

fn quadratic<k>(point: [F64; k], region: Region<k>, f: fn([F64; k]) -> F64) -> Quadratic<k> {
  center = f(point)
  var slope = [0.0; k], curvature = [[0.0; k]; k]
  var pairs: [[Probe<1>; 2]?; k] = [none; k]
  for i in 0..k {
    // A corner is made of two probes, so it's in the region too.
    invariant every j in 0..k {
      if pairs[j] is some([a, b]) {
        region.allows(j, a.moved_to) and region.allows(j, b.moved_to)
      }
    }

    pairs[i] = probe_pair(point, i, region, [center], moved => [f(moved)])
    [a, b] = pairs[i] else continue
    slope[i] = parabola_slope(a, b, 0)
    bend = above_rounding(a.change[0] - b.change[0] * (a.offset / b.offset), center, a, b)
    curvature[i][i] = 2.0 * bend / a.offset / (a.offset - b.offset)

    for j in 0..i {
      [other_a, other_b] = pairs[j] else continue

      // Most pairs of coordinates don't interact, which one corner shows. If they do, the errors
      // of two opposite corners cancel.
      first = twist(point, center, i, a, j, other_a, f)
      second = if first == 0.0 { first } else { twist(point, center, i, b, j, other_b, f) }
      curvature[i][j] = mean_of_known(first, second)
      curvature[j][i] = curvature[i][j]
    }
  }

  Quadratic { slope, curvature }
}

fn probe_pair<k, r>(
  point: [F64; k],
  i: Int,
  region: Region<k>,
  center: [F64; r],
  f: fn([F64; k]) -> [F64; r],
) -> [Probe<r>; 2]? {
  require 0 <= i < k

  for fraction in probe_widths {
    // A width that's too small for the coordinate's size would be rounded away.
    width = max(fraction * region.scale[i], 16.0 * F64.epsilon() * point[i].abs())
    for (first, second) in probe_patterns {
      a = probe(point, i, first * width, region, center, f) else continue
      b = probe(point, i, second * width, region, center, f) else continue
      return [a, b]
    }
  }

  none
}

fn probe<k, r>(
  point: [F64; k],
  i: Int,
  distance: F64,
  region: Region<k>,
  center: [F64; r],
  f: fn([F64; k]) -> [F64; r],
) -> Probe<r>? {
  require 0 <= i < k

  moved_to = point[i] + distance
  is_inside = moved_to.is_finite() and region.low[i] <= moved_to <= region.high[i]
  if not is_inside or moved_to == point[i] { return none }

  var moved = point
  moved[i] = moved_to
  var change = f(moved)
  for row in 0..r { change[row] -= center[row] }
  if not all_finite(change) { return none }
  Probe { moved_to, offset: moved_to - point[i], change }
}

// Returns the slope, at the center, of the parabola through the center and both probes.
fn parabola_slope<r>(a: Probe<r>, b: Probe<r>, row: Int) -> F64 {
  require 0 <= row < r

  toward_a = a.change[row] / a.offset
  toward_b = b.change[row] / b.offset
  toward_a - (toward_a - toward_b) * (a.offset / (a.offset - b.offset))
}

// Estimates the mixed derivative from the corner where coordinates i and j have both moved.
// Returns none if the function isn't finite there.
fn twist<k>(
  point: [F64; k],
  center: F64,
  i: Int,
  along_i: Probe<1>,
  j: Int,
  along_j: Probe<1>,
  f: fn([F64; k]) -> F64,
) -> F64? {
  require 0 <= j < i < k

  var corner = point
  corner[i] = along_i.moved_to
  corner[j] = along_j.moved_to
  excess = f(corner) - center - along_i.change[0] - along_j.change[0]
  if not excess.is_finite() { return none }
  above_rounding(excess, center, along_i, along_j) / along_i.offset / along_j.offset
}

// Returns 0 for a second difference that rounding alone could have made. Otherwise a cost that's
// linear, such as a price, would seem to curve up or down at random.
fn above_rounding(difference: F64, center: F64, a: Probe<1>, b: Probe<1>) -> F64 {
  magnitude = center.abs() + a.change[0].abs() + b.change[0].abs()
  if difference.abs() <= 8.0 * F64.epsilon() * magnitude { 0.0 } else { difference }
}

// With no estimate, the term is left out. That can slow the search, but can't move its goal.
fn mean_of_known(first: F64?, second: F64?) -> F64 {
  if first is some(a) and second is some(b) { return (a + b) / 2.0 }
  first else second else 0.0
}
