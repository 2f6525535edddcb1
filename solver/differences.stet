// Estimates derivatives by finite differences, so that a system needn't supply any.
//
// A function is never tried outside its region. At the edge of that, or where the function stops
// being finite, as a square root does at 0, both probes go to the side that works.
//
// This is a part so that its functions are private. Their proofs can then follow the closures that
// they're given, and show that no probe takes an input outside its limits.

part of approximation

// Where a function may be tried, and how large a typical change in each coordinate is. That's its
// scale, but if its reach is more, the function may not show much until it has moved that far.
pub data Region<k> { low: [F64; k], high: [F64; k], scale: [F64; k], reach: [F64; k] }

spec fn Region.allows<k>(self, i: Int, x: F64) -> Bool {
  0 <= i < k and x.is_finite() and @low[i] <= x <= @high[i]
}

// Stands for slope·d + ½ dᵀ curvature d, where d is the distance from some point.
pub data Quadratic<k> { slope: [F64; k], curvature: Matrix<k, k> }

// Fractions of a coordinate's scale. The first balances rounding against truncation in a second
// difference. The others are for a function that's only finite in a narrow range.
const probe_widths = [1e-4, 1e-6, 1e-8]

// Where the two probes go, in widths: one on each side, both above, or both below.
const probe_patterns = [(1.0, -1.0), (1.0, 2.0), (-1.0, -2.0)]

// Probes are widened, by this factor each time, while rounding blurs a function's curvature. Twice
// takes them to a quarter of the scale, at which a pair still fits between an input's limits.
const widening = 50.0
const max_widenings = 16

// They aren't widened again once they're this fraction of the reach.
const wide_enough = 0.1

// An estimate is clear if it's this many times as large as its error.
const clear_margin = 1e4

// One coordinate was moved by `offset`, to `moved_to`, and the function changed by `change`.
data Probe<r> { moved_to: F64, offset: F64, change: [F64; r] }
type Pair<r> = [Probe<r>; 2]

// A coordinate's first probes, and the ones that they were widened to, which may be the same.
data Axis { narrow: Pair<1>, wide: Pair<1> }

spec fn Region.allows_pair<k, r>(self, i: Int, pair: Pair<r>) -> Bool {
  @allows(i, pair[0].moved_to) and @allows(i, pair[1].moved_to)
}

// A derivative, and the most that rounding can have changed it by.
data Estimate { value: F64, error: F64 }

fn Estimate.is_clear(self) -> Bool { @value.abs() >= clear_margin * @error }

// Wider probes suffer less from rounding, but may reach a bend or a penalty that says nothing about
// the center. So they're only believed if the narrower ones agree, as far as those can tell.
fn Estimate.is_refined_by(self, wider: Estimate) -> Bool {
  wider.error.is_finite() and (wider.value - @value).abs() <= @error + wider.error
}

// Returns 0 for a value that rounding alone could have made. Otherwise a cost that's linear, such
// as a price, would seem to curve up or down at random.
fn Estimate.above_rounding(self) -> F64 {
  if @value.is_finite() and @value.abs() <= @error { 0.0 } else { @value }
}

// Returns the derivative of each result (a row) by each coordinate (a column).
fn jacobian<k, r>(point: [F64; k], region: Region<k>, f: fn([F64; k]) -> [F64; r]) -> Matrix<r, k> {
  center = f(point)
  var slopes = [[0.0; k]; r]
  for i in 0..k {
    // A coordinate that can't move, such as an input whose limits are equal, has no effect.
    pair = probe_pair(point, i, region.scale[i], region, center, f) else continue
    for row in 0..r { slopes[row][i] = parabola_slope(pair, center, row).value }
    if region.reach[i] <= region.scale[i] { continue }

    wide = probe_pair(point, i, region.reach[i], region, center, f) else continue
    for row in 0..r {
      wider = parabola_slope(wide, center, row)
      if parabola_slope(pair, center, row).is_refined_by(wider) { slopes[row][i] = wider.value }
    }
  }

  slopes
}

fn quadratic<k>(point: [F64; k], region: Region<k>, f: fn([F64; k]) -> F64) -> Quadratic<k> {
  center = f(point)
  var slope = [0.0; k], curvature = [[0.0; k]; k]
  var axes: [Axis?; k] = [none; k]
  for i in 0..k {
    // A corner is made of two probes, so it's in the region too.
    invariant every j in 0..k {
      if axes[j] is some(axis) {
        region.allows_pair(j, axis.narrow) and region.allows_pair(j, axis.wide)
      }
    }

    axes[i] = probe_axis(point, i, region, center, moved => [f(moved)])
    axis = axes[i] else continue
    prove region.allows_pair(i, axis.narrow) and region.allows_pair(i, axis.wide)
    slope[i] = parabola_slope(axis.wide, [center], 0).value
    curvature[i][i] = parabola_curvature(axis.wide, center).above_rounding()

    for j in 0..i {
      other = axes[j] else continue

      // With no estimate, the term is left out. That can slow the search, but can't move its goal.
      var mixed = mixed_derivative(point, center, i, axis.narrow, j, other.narrow, f) else continue
      if (axis.wide != axis.narrow or other.wide != other.narrow)
          and mixed_derivative(point, center, i, axis.wide, j, other.wide, f) is some(wider)
          and mixed.is_refined_by(wider) {
        mixed = wider
      }

      curvature[i][j] = mixed.above_rounding()
      curvature[j][i] = curvature[i][j]
    }
  }

  Quadratic { slope, curvature }
}

// Probes one coordinate, and then more widely if need be. A cost that's large for other reasons
// rounds away a small term's second difference.
inline fn probe_axis<k>(
  point: [F64; k],
  i: Int,
  region: Region<k>,
  center: F64,
  f: fn([F64; k]) -> [F64; 1],
) -> Axis? {
  require 0 <= i < k

  var scale = region.scale[i]
  narrow = try probe_pair(point, i, scale, region, [center], f)
  prove region.allows_pair(i, narrow)
  var wide = narrow
  for _ in 0..max_widenings {
    invariant region.allows_pair(i, wide)

    (slope, curvature) = (parabola_slope(wide, [center], 0), parabola_curvature(wide, center))

    // Probes that are tiny for the reach may be clear alone, and yet be lost at a corner.
    if curvature.is_clear() and scale >= region.reach[i] { break }
    if probe_widths[0] * scale >= wide_enough * region.reach[i] { break }
    scale *= widening
    wider = probe_pair(point, i, scale, region, [center], f) else break
    prove region.allows_pair(i, wider)
    if not slope.is_refined_by(parabola_slope(wider, [center], 0)) { break }
    if not curvature.is_refined_by(parabola_curvature(wider, center)) { break }
    wide = wider
  }

  Axis { narrow, wide }
}

fn probe_pair<k, r>(
  point: [F64; k],
  i: Int,
  scale: F64,
  region: Region<k>,
  center: [F64; r],
  f: fn([F64; k]) -> [F64; r],
) -> Pair<r>? {
  require 0 <= i < k

  for fraction in probe_widths {
    // A width that's too small for the coordinate's size would be rounded away.
    width = max(fraction * scale, 16.0 * F64.epsilon() * point[i].abs())
    for (first, second) in probe_patterns {
      a = probe(point, i, first * width, region, center, f) else continue
      b = probe(point, i, second * width, region, center, f) else continue
      return [a, b]
    }
  }

  none
}

fn probe<k, r>(
  point: [F64; k],
  i: Int,
  distance: F64,
  region: Region<k>,
  center: [F64; r],
  f: fn([F64; k]) -> [F64; r],
) -> Probe<r>? {
  require 0 <= i < k

  moved_to = point[i] + distance
  is_inside = moved_to.is_finite() and region.low[i] <= moved_to <= region.high[i]
  if not is_inside or moved_to == point[i] { return none }

  var moved = point
  moved[i] = moved_to
  var change = f(moved)
  for row in 0..r { change[row] -= center[row] }
  if not all_finite(change) { return none }
  Probe { moved_to, offset: moved_to - point[i], change }
}

// Returns the slope, at the center, of the parabola through the center and both probes.
fn parabola_slope<r>(pair: Pair<r>, center: [F64; r], row: Int) -> Estimate {
  require 0 <= row < r

  [a, b] = pair
  toward_a = a.change[row] / a.offset
  toward_b = b.change[row] / b.offset
  Estimate {
    value: toward_a - (toward_a - toward_b) * (a.offset / (a.offset - b.offset)),
    error: rounding(center[row], a.change[row], b.change[row]) / a.offset.abs(),
  }
}

fn parabola_curvature(pair: Pair<1>, center: F64) -> Estimate {
  [a, b] = pair
  bend = a.change[0] - b.change[0] * (a.offset / b.offset)
  error = rounding(center, a.change[0], b.change[0])
  per_offsets(2.0 * bend, 2.0 * error, a.offset, a.offset - b.offset)
}

// Most pairs of coordinates don't interact, which one corner shows. If they do, the errors of two
// opposite corners cancel. Returns none if the function isn't finite at either.
fn mixed_derivative<k>(
  point: [F64; k],
  center: F64,
  i: Int,
  along_i: Pair<1>,
  j: Int,
  along_j: Pair<1>,
  f: fn([F64; k]) -> F64,
) -> Estimate? {
  require 0 <= j < i < k

  first = twist(point, center, i, along_i[0], j, along_j[0], f)
  if first?.above_rounding() == 0.0 { return first }
  second = twist(point, center, i, along_i[1], j, along_j[1], f)
  if first is some(a) and second is some(b) {
    return Estimate { value: (a.value + b.value) / 2.0, error: (a.error + b.error) / 2.0 }
  }

  first else second
}

// Estimates the mixed derivative from the corner where coordinates i and j have both moved.
// Returns none if the function isn't finite there.
fn twist<k>(
  point: [F64; k],
  center: F64,
  i: Int,
  along_i: Probe<1>,
  j: Int,
  along_j: Probe<1>,
  f: fn([F64; k]) -> F64,
) -> Estimate? {
  require 0 <= j < i < k

  var corner = point
  corner[i] = along_i.moved_to
  corner[j] = along_j.moved_to
  excess = f(corner) - center - along_i.change[0] - along_j.change[0]
  if not excess.is_finite() { return none }
  error = rounding(center, along_i.change[0], along_j.change[0])
  per_offsets(excess, error, along_i.offset, along_j.offset)
}

// Turns a second difference into a derivative.
fn per_offsets(difference: F64, error: F64, first: F64, second: F64) -> Estimate {
  Estimate { value: difference / first / second, error: error / first.abs() / second.abs() }
}

// Returns the most that rounding can add to a difference between these changes from the center.
fn rounding(center: F64, first: F64, second: F64) -> F64 {
  8.0 * F64.epsilon() * (center.abs() + first.abs() + second.abs())
}
