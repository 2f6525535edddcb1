// Divides each number in an approximation by its scale, and puts an answer back in the user's
// units.
//
// A limit on one state bears on every input before it, so unlike a limit on an input, it can't be
// dealt with a step at a time. The whole problem is solved at once, in these scaled numbers.

import ./approximation { Approximation, Quadratic }
import ./changes { Change, are_gains_for }
import ./corridor { Corridor }
import ./interior { Solution, Wall }
import ./matrices { Matrix, all_finite, dot, joined, part }
import ./regulator { Link }
import ./simulation { Trajectory }
import ./squares { Squares }

pub type Scaled<n, m> {
  model: read Approximation<n, m>,
  pub readonly corridor: read Corridor<n>,
  pub readonly scale: [F64; n + m],  // This has the n of the state, and then the m of the input.
}

pub fn Scaled.new<n, m>(model: Approximation<n, m>, corridor: Corridor<n>) -> Scaled<n, m> {
  Scaled.with_input_scale(model, corridor, model.input_scale)
}

pub fn Scaled.with_input_scale<n, m>(
  model: Approximation<n, m>,
  corridor: Corridor<n>,
  input_scale: [F64; m],
) -> Scaled<n, m> {
  Scaled { model, corridor, scale: joined(corridor.scale, input_scale) }
}

// Returns a link that costs nothing for each step, and one more to hold the last state.
pub fn Scaled.free_links<n, m>(self) -> List<Link<n, m>> {
  var links = List.filled(@model.stages.size + 1, Link<n, m>.blank())
  for k, stage in @model.stages {
    for j in 0..n {
      for i in 0..n + m {
        links[k].motion[j][i] = stage.motion[j][i] * @scale[i] / @scale[j]
      }
    }
  }

  links
}

// Like `free_links`, with the model's costs and the damping.
pub fn Scaled.links_with_costs<n, m>(self, damping: F64) -> List<Link<n, m>> {
  var links = @free_links()
  for k, stage in @model.stages {
    set_cost(edit links[k], stage.cost, @scale, @model.cost_scale)
    for i in n..n + m { links[k].curvature.add_spring(i, damping) }
  }

  set_cost(edit links[@model.stages.size], @model.final_cost, @scale, @model.cost_scale)
  links
}

fn set_cost<n, m, k>(edit link: Link<n, m>, cost: Quadratic<k>, scale: [F64; n + m], unit: F64) {
  var curvature = [[0.0; n + m]; n + m]
  for i in 0..k {
    link.slope[i] = cost.slope[i] * scale[i] / unit
    for j in 0..k {
      curvature[i][j] = cost.curvature[i][j] * scale[i] * scale[j] / unit
    }
  }

  link.curvature = Squares.of(curvature)
}

// Returns the change that a solution stands for, or none if it overflows. `held` are the walls that
// its inputs are pressed against.
pub fn Scaled.change_from<n, m>(
  self,
  path: Trajectory<n, m>,
  found: Solution<n, m>,
  held: [Wall],
) -> Change<n, m>? {
  require every wall in held { n <= wall.index < n + m }

  claim if result is some(change) { change.nudges.size == path.inputs.size }
  claim if result is some(change) { are_gains_for(change.gains, path) }

  steps = path.inputs.size
  var nudges = List.filled(steps, [0.0; m])
  var gains = List.filled_by(steps, k => found.regulator.gain(k))
  for k in 0..steps {
    move = found.moves[k]
    for i, row in gains[k] {
      // The gain will add its own share of the move, once the state has moved.
      nudges[k][i] = (move[n + i] - dot(row, part<n>(move, 0))) * @scale[n + i]
    }
  }

  // A wall only brings an input close to its limit. One that's held goes right there, and stays.
  for wall in held {
    (k, i) = (wall.step, wall.index - n)
    limit = if wall.sign > 0.0 { path.limits.low[i] } else { path.limits.high[i] }
    nudges[k][i] = (limit - path.inputs[k][i]) * (1.0 + 4.0 * F64.epsilon())
    gains[k][i] = [0.0; n]
  }

  if not nudges.all(nudge => all_finite(nudge)) { return none }
  Change { nudges, gains: try @unscaled_gains(path, gains) }
}

// Returns the gains in the user's units, or none if they overflow.
pub fn Scaled.unscaled_gains<n, m>(
  self,
  path: Trajectory<n, m>,
  take gains: List<Matrix<m, n>>,
) -> List<Matrix<m, n>>? {
  require gains.size == path.inputs.size

  claim if result is some(unscaled) { are_gains_for(unscaled, path) }

  for edit gain in gains {
    for i in 0..m {
      for j in 0..n { gain[i][j] = gain[i][j] * @scale[n + i] / @scale[j] }
    }
  }

  if gains.all(gain => gain.all(row => all_finite(row))) { gains } else { none }
}
