// Describes a system near one trajectory, with linear steps and convex quadratic costs.

part differences

import ./convexity { nearest_convex }
import ./corridor { Corridor, corridor_of }
import ./errors { Error }
import ./input_scales { input_scales_of }
import ./matrices { Matrix, all_finite, joined, part }
import ./simulation { Trajectory }
import ./systems { System, cost_within, step_within }

// One step. Its coordinates are the n of the state, and then the m of the input.
pub data Stage<n, m> { motion: Matrix<n, n + m>, cost: Quadratic<n + m> }

pub data Approximation<n, m> {
  stages: List<Stage<n, m>>,
  final_cost: Quadratic<n>,

  // Typical changes in each input and in one step's cost. They keep the search's own constants
  // independent of the user's units.
  input_scale: [F64; m],
  cost_scale: F64,

  corridor: Corridor<n>?,  // This is none if the states have no limits.
}

// Says that the system's scale is finite and above 0 at each of the path's states.
pub spec fn has_scales<S: System<n, m>, n, m>(system: S, path: Trajectory<n, m>) -> Bool {
  every state in path.states {
    every size in system.state_scale(state) { 0.0 < size < F64.infinity() }
  }
}

pub fn approximate<S: System<n, m>, n, m>(system: S, path: Trajectory<n, m>) -> Approximation<n, m>
    fails Error {
  claim succeeds == has_scales(system, path)
  claim if fails { fails :bad_scale(_) }
  claim if succeeds { result.stages.size == path.inputs.size }

  approximate_about(system, path, path.states)
}

// Takes the path's inputs and times, but other states, which needn't follow from each other.
pub fn approximate_about<S: System<n, m>, n, m>(
  system: S,
  path: Trajectory<n, m>,
  about: [[F64; n]],
) -> Approximation<n, m> fails Error {
  require about.size == path.states.size

  claim succeeds == every state in about {
    every size in system.state_scale(state) { 0.0 < size < F64.infinity() }
  }

  claim if fails { fails :bad_scale(_) }
  claim if succeeds { result.stages.size == path.inputs.size }

  input_scales = input_scales_of(system, path)
  var stages = List<Stage<n, m>>(), cost_scale = 0.0
  for k, input in path.inputs {
    time = path.start_time + k
    states = state_region(system.state_scale(about[k]), time)
    region = Region {
      low: joined(states.low, path.limits.low),
      high: joined(states.high, path.limits.high),
      scale: joined(states.scale, input_scales.finest),
      reach: joined(states.reach, input_scales.widest),
    }

    point = joined(about[k], input)
    prove every i in 0..m { region.allows(n + i, point[n + i]) }
    prove every i in 0..m {
      identical(region.low[n + i], path.limits.low[i])
        and identical(region.high[n + i], path.limits.high[i])
    }

    motion = jacobian(
      point,
      region,
      at => step_within(system, path.limits, time, part<n>(at, 0), part<m>(at, n)),
    )
    cost = quadratic(
      point,
      region,
      at => cost_within(system, path.limits, time, part<n>(at, 0), part<m>(at, n)),
    )
    cost_scale = max(cost_scale, typical_change(cost, region))
    stages.push(Stage { motion, cost: convex(cost, region) })
  }

  end_time = path.start_time + path.inputs.size
  end = about[path.inputs.size]
  region = state_region(system.state_scale(end), end_time)
  final_cost = quadratic(end, region, state => system.final_cost(end_time, state))
  cost_scale = max(cost_scale, typical_change(final_cost, region))

  // A cost that's flat here has no scale, so any will do.
  if cost_scale == 0.0 { cost_scale = 1.0 }
  Approximation {
    stages,
    final_cost: convex(final_cost, region),
    input_scale: input_scales.typical,
    cost_scale,
    corridor: corridor_of<S, n, m>(system, path.start_time, about),
  }
}

fn state_region<n>(scale: [F64; n], time: Int) -> Region<n> fails Error {
  if not scale.all(size => size.is_finite() and size > 0.0) { fail :bad_scale(time) }
  Region { low: [-F64.infinity(); n], high: [F64.infinity(); n], scale, reach: scale }
}

fn convex<k>(cost: Quadratic<k>, region: Region<k>) -> Quadratic<k> {
  Quadratic { ..cost, curvature: nearest_convex(cost.curvature, region.scale) }
}

fn typical_change<k>(cost: Quadratic<k>, region: Region<k>) -> F64 {
  var change = 0.0
  for i, size in region.scale {
    change += (cost.slope[i].abs() + cost.curvature[i][i].abs() * size) * size
  }

  change
}
