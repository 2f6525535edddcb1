// Runs a system forward. This is the only module that can make a Trajectory.

import ./bounds { Limits }
import ./errors { Error }
import ./matrices { Matrix, dot }
import ./report {
  Excursion, excursions, has_limits, is_in_order, is_inside, is_report_of, sum_of_distances,
  total_distance,
}
import ./systems { System, cost_within, step_within }

// inputs[k] is applied to states[k] at the time start_time + k, and leads to states[k + 1].
pub type Trajectory<n, m> {
  pub readonly start_time: Size,
  pub readonly states: List<[F64; n]>,
  pub readonly inputs: List<[F64; m]>,
  pub readonly spent: List<F64>,  // spent[k] is the cost of the first k steps.
  pub readonly cost: F64,         // The cost of all the steps, and of the last state.
  pub readonly limits: Limits<m>,

  // Each place where a state is outside its limits, in order of time and then part.
  pub readonly outside: List<Excursion>,
  pub readonly breach: F64,  // The sum of their distances.
}
  claim @states.size == @inputs.size + 1 and @spent.size == @states.size
  claim every input in @inputs { @limits.allows(input) }
  claim every state in @states { state.all(x => x.is_finite()) }
  claim @cost.is_finite() and every cost in @spent { cost.is_finite() }
  claim is_in_order(@outside) and identical(@breach, sum_of_distances(@outside))
  claim @breach >= 0.0 and (@breach == 0.0) == @outside.is_empty()

pub spec fn Trajectory.starts_from<n, m>(
  self,
  start: [F64; n],
  time: Int,
  limits: Limits<m>,
) -> Bool {
  identical(@states[0], start) and @start_time == time and identical(@limits, limits)
}

// Says that both trajectories answer the same question.
pub spec fn Trajectory.is_alternative_to<n, m>(self, other: Trajectory<n, m>) -> Bool {
  @inputs.size == other.inputs.size
    and @starts_from(other.states[0], other.start_time, other.limits)
}

// Keeping the limits on the states comes before any saving.
pub fn Trajectory.is_worse_than<n, m>(self, other: Trajectory<n, m>) -> Bool {
  @breach > other.breach or (@breach == other.breach and @cost > other.cost)
}

// The claims' own wording of the opposite, which a slip in `is_worse_than` wouldn't change.
pub spec fn Trajectory.is_as_good_as<n, m>(self, other: Trajectory<n, m>) -> Bool {
  @breach < other.breach or (@breach == other.breach and @cost <= other.cost)
}

// Adds up weights[j] × (state[j] - planned[j]), for the first `count` parts of the state.
pub spec fn weighted_drift<n>(
  weights: [F64; n],
  state: [F64; n],
  planned: [F64; n],
  count: Int,
) -> F64 {
  require 0 <= count <= n

  claim if every j in 0..count {
    weights[j].is_finite() and state[j].is_finite() and state[j] == planned[j]
  } {
    result == 0.0
  }

  claim if every j in 0..count { weights[j] == 0.0 } { result == 0.0 or result.is_nan() }

  if count == 0 { return 0.0 }
  j = count - 1
  weighted_drift(weights, state, planned, j) + weights[j] * (state[j] - planned[j])
}

// Returns the input for step k, plus the gain times the state's distance from the planned one. The
// limits haven't been applied to it.
pub fn Trajectory.corrected<n, m>(self, k: Size, gain: Matrix<m, n>, state: [F64; n]) -> [F64; m] {
  require k < @inputs.size

  claim every i in 0..m {
    identical(result[i], @inputs[k][i] + weighted_drift(gain[i], state, @states[k], n))
  }

  var drift = state, input = @inputs[k]
  for j in 0..n { drift[j] -= @states[k][j] }
  for i in 0..m { input[i] += dot(gain[i], drift) }
  input
}

// Says that the system's limits are sound at the path's times, and that the report is exact.
pub spec fn Trajectory.reports_on<n, m, S: System<n, m>>(self, system: S) -> Bool {
  opaque

  claim if result { @outside.is_empty() == @keeps_limits_of(system) }

  is_exact = is_report_of<S, n, m>(system, @start_time, @states, @outside)
  prove if is_exact and not @outside.is_empty() {
    k = @outside[0].time - @start_time
    not is_inside(system.state_limits(@start_time + k), @states[k], @outside[0].part)
  }

  is_exact and has_limits<S, n, m>(system, @start_time, @inputs.size)
}

// Says that every state after the first is within its limits, without looking at the report.
pub spec fn Trajectory.keeps_limits_of<n, m, S: System<n, m>>(self, system: S) -> Bool {
  every k in 1..@states.size {
    every j in 0..n {
      is_inside(system.state_limits(@start_time + k), @states[k], j)
    }
  }
}

// Says that replaying the inputs on this system gives the same states, cost and report, bit for
// bit.
pub spec fn Trajectory.replays_on<n, m, S: System<n, m>>(self, system: S) -> Bool {
  steps = @inputs.size
  total = @spent[steps] + system.final_cost(@start_time + steps, @states[steps])
  @reports_on(system)
    and identical(@cost, total)
    and identical(@spent[0], 0.0)
    and every k in 0..steps {
      time = @start_time + k
      identical(@states[k + 1], system.step(time, @states[k], @inputs[k]))
        and identical(@spent[k + 1], @spent[k] + system.cost(time, @states[k], @inputs[k]))
    }
}

// Asks for each input, given the step's position and the state that it's in, and applies the
// nearest one that the limits allow.
pub fn steer<S: System<n, m>, n, m>(
  system: S,
  limits: Limits<m>,
  start: [F64; n],
  start_time: Size,
  steps: Size,
  wanted_input: fn(Int, [F64; n]) -> [F64; m],
) -> Trajectory<n, m> fails Error {
  claim if succeeds { result.replays_on(system) and result.inputs.size == steps }
  claim if succeeds { result.starts_from(start, start_time, limits) }
  claim if succeeds {
    every k in 0..steps {
      identical(some(result.inputs[k]), limits.nearest(wanted_input(k, result.states[k])))
    }
  }

  // It only fails if no finite trajectory would do.
  claim every other: Trajectory<n, m> {
    if other.inputs.size == steps
        and other.starts_from(start, start_time, limits)
        and other.replays_on(system)
        and every j in 0..steps {
          identical(some(other.inputs[j]), limits.nearest(wanted_input(j, other.states[j])))
        } {
      succeeds
    }
  }

  check_state(start, start_time)
  var states: List<[F64; n]> = [start], inputs = List<[F64; m]>(), spent: List<F64> = [0.0]
  for k in 0..steps {
    // Such a trajectory has come the same way so far, so this step will be finite as its own is.
    invariant every other: Trajectory<n, m> {
      if other.inputs.size == steps
          and other.starts_from(start, start_time, limits)
          and other.replays_on(system)
          and every j in 0..steps {
            identical(some(other.inputs[j]), limits.nearest(wanted_input(j, other.states[j])))
          } {
        identical(other.states[k], states[k]) and identical(other.spent[k], spent[k])
      }
    }

    time = start_time + k
    input = limits.nearest(wanted_input(k, states[k])) else fail :input_not_finite(time)
    total = spent[k] + cost_within(system, limits, time, states[k], input)
    if not total.is_finite() { fail :cost_not_finite(time) }
    next = step_within(system, limits, time, states[k], input)
    check_state(next, time + 1)
    inputs.push(input)
    states.push(next)
    spent.push(total)
  }

  cost = spent[steps] + system.final_cost(start_time + steps, states[steps])
  if not cost.is_finite() { fail :cost_not_finite(start_time + steps) }
  outside = excursions<S, n, m>(system, start_time, states)
  breach = total_distance(outside)
  Trajectory { start_time, states, inputs, spent, cost, limits, outside, breach }
}

pub fn check_state<n>(state: [F64; n], time: Int) fails Error {
  if not state.all(x => x.is_finite()) { fail :state_not_finite(time) }
}
