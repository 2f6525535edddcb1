// Systems that change with time, where a function that's asked about the wrong time gives a
// different plan.

import ilqr { Limits, Options, System, solve }

// It grows, and responds to its input, by amounts that change with time. It should end at 0.
data Seasonal { growth: List<F64>, response: List<F64> }

Seasonal is System<1, 1> {
  fn step(self, time: Int, state: [F64; 1], input: [F64; 1]) -> [F64; 1] {
    [@growth[time] * state[0] + @response[time] * input[0]]
  }

  fn cost(self, _time: Int, _state: [F64; 1], input: [F64; 1]) -> F64 { input[0].powi(2) }
  fn final_cost(self, _time: Int, state: [F64; 1]) -> F64 { state[0].powi(2) }
}

test "each step's input and gain suit how the system responds at that time" {
  // At time 2 the gain is -2 × 1 / (1 + 1), and leaves 2 x² to pay. At time 1 it's then
  // -2 × 3 × -2 / (1 + 2 × 4), and leaves 2 x² again.
  system = Seasonal { growth: [5.0, 3.0, 2.0], response: [7.0, -2.0, 1.0] }
  plan = solve(system, Limits.unlimited(), [3.0], [[0.0], [0.0]], start_time: 1)
  expect plan.outcome == :converged and plan.path.cost.is_near(18.0, 1e-6)
  expect plan.path.inputs[0][0].is_near(4.0, 1e-4) and plan.path.inputs[1][0].is_near(-1.0, 1e-4)
  expect plan.gains[0][0][0].is_near(4.0 / 3.0, 1e-5) and plan.gains[1][0][0].is_near(-1.0, 1e-5)
}

// It should end at a target that moves by one unit at each step. Only its final cost knows that.
data Chaser {}

Chaser is System<1, 1> {
  fn step(self, _time: Int, state: [F64; 1], input: [F64; 1]) -> [F64; 1] { [state[0] + input[0]] }
  fn cost(self, _time: Int, _state: [F64; 1], input: [F64; 1]) -> F64 { input[0].powi(2) }
  fn final_cost(self, time: Int, state: [F64; 1]) -> F64 { (state[0] - F64(time)).powi(2) }
}

// Over three steps, each best input is a quarter of the distance to where the target will be.
test "a plan that starts later aims at where the target will be when it ends" {
  (start_time, options) = (each(0, 1, 50), Options { tolerance: 1e-12 })
  plan = solve(Chaser {}, Limits.unlimited(), [0.0], List.filled(3, [0.0]), start_time, options)
  expect plan.outcome == :converged
  for [input] in plan.path.inputs { expect input.is_near(F64(start_time + 3) / 4.0, 1e-4) }
}

test "after a shift, replanning aims at where the target has moved to" {
  steps = each(0..=3)
  plan = solve(Chaser {}, Limits.unlimited(), [0.0], List.filled(3, [0.0]), start_time: 10)
  again = plan.shifted(Chaser {}, steps).replanned(Chaser {}, [5.0])
  expect again.outcome == :converged
  for [input] in again.path.inputs { expect input.is_near(F64(13 + steps - 5) / 4.0, 1e-4) }
}
