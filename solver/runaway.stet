// Revises a trajectory that has run away, as an unstable system's does from a guess of zeros.
//
// Near such a path the inputs seem too weak to matter, and what they should be is lost in the
// rounding of the states. So this approximates the system as if it had stayed at its first state,
// and solves that problem whole. For a linear system with a quadratic cost, that's exact.

import ./approximation { approximate_about }
import ./changes { Change, are_gains_for }
import ./corridor { Corridor }
import ./interior { Solution, Wall, minimize_between }
import ./matrices { add_scaled, dot, part }
import ./regulator { Link, Regulator }
import ./scaled { Scaled }
import ./simulation { Trajectory, steer }
import ./systems { StateLimits, System, step_within }
import ./trials { Revision }
import ./walls { Aim, accuracy, held_inputs, walls_of }

// A path has run away once a state is this many times its scale from where it began. An ordinary
// revision copes with some thousands of times as much.
const far = 1e6

// Returns none unless the path has run away. A repair or a search tries this before anything else,
// and counts it as its first revision if it's better.
pub fn revise_afresh<S: System<n, m>, n, m>(system: S, path: Trajectory<n, m>) -> Revision<n, m>? {
  claim if result is some(revised) {
    revised.path.replays_on(system)
      and revised.path.is_alternative_to(path)
      and are_gains_for(revised.gains, path)
  }

  start = path.states[0]
  scale = system.state_scale(start)
  if path.states.all(state => is_near(state, start, scale)) { return none }

  change = try propose_afresh(system, path)
  trial = steer(system, path.limits, start, path.start_time, path.inputs.size, (k, state) => {
    var input = path.inputs[k], drift = state
    add_scaled(edit drift, -1.0, start)
    for i in 0..m {
      input[i] += change.nudges[k][i] + dot(change.gains[k][i], drift)
    }

    input
  }) catch _ {
    return none
  }

  Revision { path: trial, gains: change.gains }
}

fn is_near<n>(state: [F64; n], start: [F64; n], scale: [F64; n]) -> Bool {
  every j in 0..n { (state[j] - start[j]).abs() < far * scale[j] }
}

// Its gains go by how far the state is from the first one.
fn propose_afresh<S: System<n, m>, n, m>(system: S, path: Trajectory<n, m>) -> Change<n, m>? {
  claim if result is some(change) { are_gains_for(change.gains, path) }

  start = path.states[0]
  still = List.filled(path.states.size, start)
  model = approximate_about(system, path, still) catch _ { return none }
  corridor = model.corridor else Corridor {
    limits: List.filled(path.inputs.size, StateLimits<n> {}),
    scale: system.state_scale(start),
    unit: 1.0,
  }

  var slips = List<[F64; n]>()
  for k, input in path.inputs {
    var slip = step_within(system, path.limits, path.start_time + k, start, input)
    for j in 0..n { slip[j] = (slip[j] - start[j]) / corridor.scale[j] }
    slips.push(slip)
  }

  scaled = Scaled.new(model, corridor)
  walls = walls_of(scaled, path, still, Aim { demand: :inside })
  found = try minimize_with_slips(scaled.links_with_costs(0.0), walls, slips)
  scaled.change_from(path, found, held_inputs(walls, found, accuracy))
}

// Like `minimize_between`, but each step takes the state slips[k] further than its link says.
fn minimize_with_slips<n, m>(
  take links: List<Link<n, m>>,
  take walls: List<Wall>,
  slips: [[F64; n]],
) -> Solution<n, m>? {
  require every wall in walls { 0 <= wall.index < n + m }

  // There are no slips if the costs and the walls are measured from moves that include them.
  moves = holding_moves(links, slips)
  for k, move in moves {
    add_scaled(edit links[k].slope, 1.0, links[k].curvature.times(move))
  }

  for edit wall in walls { wall.room += wall.sign * moves[wall.step][wall.index] }

  var found = try minimize_between(links, walls, 1.0, accuracy)
  for k, move in moves { add_scaled(edit found.moves[k], 1.0, move) }
  found
}

// Returns moves that keep the state near to where it began, whatever the limits are.
fn holding_moves<n, m>(links: [Link<n, m>], slips: [[F64; n]]) -> List<[F64; n + m]> {
  regulator = Regulator.new(links, List.filled(links.size, [1.0; n + m]))
  var moves = List.filled(links.size, [0.0; n + m])
  for k, slip in slips {
    state = part<n>(moves[k], 0)
    for i, row in regulator.gain(k) { moves[k][n + i] = dot(row, state) }
    for j in 0..n {
      moves[k + 1][j] = dot(links[k].motion[j], moves[k]) + slip[j]
    }
  }

  moves
}
