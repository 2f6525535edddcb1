// Works out the gains that a plan is returned with, if its states have limits.
//
// A proposal holds a state to its limit with a stiff spring, so its gains steer straight back there
// whatever that does to the rest of the system. That suits a tank. But a cart that's held to its
// speed can't catch its pole, and an oven's element has to swing further at each step. So this
// works out how far drift would spread, and weakens the springs where that's too far.

import ./approximation { Approximation }
import ./changes { are_gains_for }
import ./confined { holding_spring }
import ./matrices { Matrix, add_scaled, dot, part, plus_transposed }
import ./regulator { Link, Regulator }
import ./scaled { Scaled }
import ./simulation { Trajectory }

// Steering straight back to a limit may move a state this many times as far as the calmest gains
// do. A cart has to change its speed briskly to be back at a wall in two steps.
const straight_allowance = 15.0

// Gains that can't steer straight back anyway are allowed less.
const gentle_allowance = 3.0

// This cap leaves the springs as stiff as the proposal made them, so its gains steer straight back.
const stiffest_cap = 1e100

// Gentler caps are the powers of 100 up to this one, and down to its inverse. That's 1e-30 to 1e30,
// which spans the springs from a wall that's far away to one that's pressed hard.
const largest_cap_power = 15

// Errors in the derivatives stay well below this fraction of an input's curvature.
const doubt = 1e-5

// The springs and the damping are those of a proposal that heeds the limits on the states. Returns
// none if the numbers overflow.
pub fn steady_gains<n, m>(
  path: Trajectory<n, m>,
  model: Approximation<n, m>,
  solved_springs: [[F64; n + m]],
  damping: F64,
) -> List<Matrix<m, n>>? {
  claim if result is some(gains) { are_gains_for(gains, path) }

  scaled = Scaled.new(model, try model.corridor)
  links = scaled.links_with_costs(damping)
  springs = with_doubt(path, model, links, solved_springs)
  scaled.unscaled_gains(path, stiffest_steady(links, springs).gains)
}

// Two inputs that do the same job can pull against each other for nothing, and the errors in their
// derivatives make that seem to do some good. So each gets a spring that outweighs those errors.
// It's stiffer for an input that's near its limit, which leaves the job to one that has room.
fn with_doubt<n, m>(
  path: Trajectory<n, m>,
  model: Approximation<n, m>,
  links: [Link<n, m>],
  take springs: List<[F64; n + m]>,
) -> List<[F64; n + m]> {
  loose = Regulator.new(links, capped(springs, [0.0; n]))
  for k, input in path.inputs {
    for i, x in input {
      room = min(x - path.limits.low[i], path.limits.high[i] - x) / model.input_scale[i]
      springs[k][n + i] += doubt * loose.curvature(k, n + i) / room.clamp(0.01, 1.0)
    }
  }

  springs
}

// Weakens each spring on part j of the state to caps[j], if it's stiffer.
fn capped<n, k>(springs: [[F64; k]], caps: [F64; n]) -> List<[F64; k]> {
  var weakened = copy springs
  for edit spring in weakened {
    for j in 0..n { spring[j] = min(spring[j], caps[j]) }
  }

  weakened
}

// Gains, and the variance of each part of the state after each step, if every part drifts by its
// scale at every step. So no variance is below 1.
data Feedback<n, m> { gains: List<Matrix<m, n>>, variances: List<[F64; n]> }

fn stiffest_steady<n, m>(links: [Link<n, m>], springs: [[F64; n + m]]) -> Feedback<n, m> {
  stiff = Feedback.new(links, springs, [stiffest_cap; n])
  if stiff.variances.all(parts => parts.all(x => x <= straight_allowance.powi(2))) { return stiff }

  // The calmest cap is the one that keeps the system nearest to its plan, all told.
  caps = caps_for<n, m>(springs)
  calm_cap = caps.min_by(cap => Feedback.new(links, springs, [cap; n]).total()) else return stiff
  calmest = Feedback.new(links, springs, [calm_cap; n])
  if stiff.is_within(straight_allowance, calmest) { return stiff }

  gentle_cap = caps.last_where(
    cap => Feedback.new(links, springs, [cap; n]).is_within(gentle_allowance, calmest)
  )
  var part_caps = [gentle_cap else calm_cap; n]

  // One part's trouble needn't keep another from steering straight back.
  for j in 0..n {
    if springs.all(spring => spring[j] <= part_caps[j]) { continue }
    var stiffer = part_caps
    stiffer[j] = stiffest_cap
    if Feedback.new(links, springs, stiffer).is_within(straight_allowance, calmest) {
      part_caps = stiffer
    }
  }

  Feedback.new(links, springs, part_caps)
}

// Returns the powers of 100 from the weakest of the states' springs to the stiffest, in order.
fn caps_for<n, m>(springs: [[F64; n + m]]) -> List<F64> {
  var weakest = stiffest_cap, stiffest = 0.0
  for spring in springs {
    for j in 0..n {
      (weakest, stiffest) = (min(weakest, spring[j]), max(stiffest, spring[j]))
    }
  }

  caps = List.filled_by(2 * largest_cap_power + 1, rung => 100.0.powi(rung - largest_cap_power))
  caps.filter(cap => weakest <= cap < stiffest)
}

fn Feedback.new<n, m>(
  links: [Link<n, m>],
  springs: [[F64; n + m]],
  caps: [F64; n],
) -> Feedback<n, m> {
  regulator = Regulator.new(links, capped(springs, caps))
  var gains = List.filled_by(links.size - 1, k => regulator.gain(k))
  for k, spring in springs[..gains.size] {
    for i in 0..m {
      if spring[n + i] >= holding_spring { gains[k][i] = [0.0; n] }
    }
  }

  variances = variances_under(links, gains)
  Feedback { gains, variances }
}

fn Feedback.total<n, m>(self) -> F64 { @variances.sum(parts => parts.sum()) }

// Says that no part, at any step, strays more than this many times as far as with the other gains.
fn Feedback.is_within<n, m>(self, factor: F64, other: Feedback<n, m>) -> Bool {
  for k, parts in @variances {
    for j in 0..n {
      if parts[j] > factor * factor * other.variances[k][j] { return false }
    }
  }

  true
}

fn variances_under<n, m>(links: [Link<n, m>], gains: [Matrix<m, n>]) -> List<[F64; n]> {
  zero = [[0.0; n]; n]
  var covariance = copy zero, variances = List.filled(gains.size, [0.0; n])
  for j in 0..n { covariance[j][j] = 1.0 }
  for k, gain in gains {
    // Row j is where a drift in part j leads, once it's corrected.
    var carried = copy zero
    for i, motion in links[k].motion {
      var row = part<n>(motion, 0)
      for input in 0..m { add_scaled(edit row, motion[n + input], gain[input]) }
      for j in 0..n { carried[j][i] = row[j] }
    }

    // Each correction counts as a drift too, since it's one as soon as a limit cuts it short. That
    // shows two inputs that pull hard against each other.
    for input, row in gain {
      var variance = 0.0
      for j in 0..n { variance += row[j] * dot(covariance[j], row) }
      for j in 0..n {
        variances[k][j] += links[k].motion[j][n + input].powi(2) * variance
      }
    }

    covariance = plus_transposed(zero, carried, plus_transposed(zero, covariance, carried))
    for j in 0..n {
      covariance[j][j] += 1.0
      variances[k][j] += covariance[j][j]

      // Only a runaway leaves so few digits that it's negative or NaN.
      if not (variances[k][j] > 0.0) { variances[k][j] = F64.infinity() }
    }
  }

  variances
}
