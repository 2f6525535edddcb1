// Works backward through an approximation, to find the change in each input that would be best if
// the approximation were exact.

import ./approximation { Approximation, Quadratic, Stage }
import ./box_minimum { BoxMinimum, minimize }
import ./changes { Change, are_gains_for }
import ./matrices { Matrix, all_finite, dot, part, plus_transposed, plus_transposed_vector }
import ./simulation { Trajectory }

// A change, and how much the approximation expects it to lower the cost.
pub data Proposal<n, m> { change: Change<n, m>, saving: F64 }

// Damping charges for changing the inputs, which makes the nudges smaller and safer. Returns none
// if it takes more damping for the cost to have a minimum, or if the numbers overflow.
pub fn propose<n, m>(
  path: Trajectory<n, m>,
  model: Approximation<n, m>,
  damping: F64,
) -> Proposal<n, m>? {
  require model.stages.size == path.inputs.size

  claim if result is some(proposal) { proposal.change.nudges.size == path.inputs.size }
  claim if result is some(proposal) { are_gains_for(proposal.change.gains, path) }

  steps = path.inputs.size
  var nudges = List.filled(steps, [0.0; m]), gains = List.filled(steps, [[0.0; n]; m])
  var saving = 0.0, cost_to_go = model.final_cost
  for k in reverse 0..steps {
    var choice = split<n, m>(cost_from(model.stages[k], cost_to_go))
    var low = path.limits.low, high = path.limits.high
    for i, size in model.input_scale {
      choice.input.curvature[i][i] += damping_term(damping * model.cost_scale, size)
      low[i] -= path.inputs[k][i]
      high[i] -= path.inputs[k][i]
    }

    best = try minimize(choice.input.curvature, choice.input.slope, low, high)
    gain = gain_of(best, choice.coupling)
    if not (all_finite(best.point) and gain.all(row => all_finite(row))) { return none }
    nudges[k] = best.point
    gains[k] = gain
    saving -= value_at(choice.input, nudges[k])
    cost_to_go = cost_after_choosing(choice, nudges[k], gains[k])
  }

  if not saving.is_finite() { return none }
  Proposal { change: Change { nudges, gains }, saving }
}

// Returns the curvature that charges this much for a change of this size. An input whose range is
// tiny would make it overflow, and then no amount of damping would give a proposal. So it's capped,
// unless the charge itself has overflowed.
fn damping_term(charge: F64, size: F64) -> F64 { min(charge / size / size, max(charge, 1e300)) }

// Returns the cost of this step and all the later ones, by this step's state and input.
fn cost_from<n, m>(stage: Stage<n, m>, cost_to_go: Quadratic<n>) -> Quadratic<n + m> {
  carried = plus_transposed([[0.0; n + m]; n], cost_to_go.curvature, stage.motion)
  Quadratic {
    slope: plus_transposed_vector(stage.cost.slope, stage.motion, cost_to_go.slope),
    curvature: plus_transposed(stage.cost.curvature, stage.motion, carried),
  }
}

// A quadratic in a state and an input, as the terms in each alone and the terms in both.
data Choice<n, m> { state: Quadratic<n>, input: Quadratic<m>, coupling: Matrix<m, n> }

fn split<n, m>(cost: Quadratic<n + m>) -> Choice<n, m> {
  var by_state = [[0.0; n]; n], by_input = [[0.0; m]; m], coupling = [[0.0; n]; m]
  for i in 0..n { by_state[i] = part<n>(cost.curvature[i], 0) }
  for i in 0..m {
    coupling[i] = part<n>(cost.curvature[n + i], 0)
    by_input[i] = part<m>(cost.curvature[n + i], n)
  }

  Choice {
    state: Quadratic { slope: part<n>(cost.slope, 0), curvature: by_state },
    input: Quadratic { slope: part<m>(cost.slope, n), curvature: by_input },
    coupling,
  }
}

// Returns the cost by the state alone, once the input follows the nudge and the gain. The general
// formula has more terms, which cancel because each input is either at its best or held.
fn cost_after_choosing<n, m>(
  choice: Choice<n, m>,
  nudge: [F64; m],
  gain: Matrix<m, n>,
) -> Quadratic<n> {
  var curvature = plus_transposed(choice.state.curvature, choice.coupling, gain)

  // Rounding makes it slightly asymmetric, and that would grow from step to step.
  for i in 0..n {
    for j in 0..i {
      curvature[i][j] = (curvature[i][j] + curvature[j][i]) / 2.0
      curvature[j][i] = curvature[i][j]
    }
  }

  Quadratic { slope: plus_transposed_vector(choice.state.slope, choice.coupling, nudge), curvature }
}

// Drift in state j adds column j of the coupling to the input's slope.
fn gain_of<n, m>(best: BoxMinimum<m>, coupling: Matrix<m, n>) -> Matrix<m, n> {
  var gain = [[0.0; n]; m]
  for j in 0..n {
    var push = [0.0; m]
    for i in 0..m { push[i] = coupling[i][j] }
    for i, response in best.response(push) { gain[i][j] = response }
  }

  gain
}

fn value_at<m>(cost: Quadratic<m>, point: [F64; m]) -> F64 {
  var value = 0.0
  for i in 0..m {
    value += point[i] * (cost.slope[i] + dot(cost.curvature[i], point) / 2.0)
  }

  value
}
