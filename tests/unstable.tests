// Long plans for unstable linear systems, from a guess that lets them run away.

import ilqr { Limits, System, solve }
import ./plants { expect_rules }
import ./stores { zeros }

data Growing {}

Growing is System<1, 1> {
  fn step(self, _time: Int, state: [F64; 1], input: [F64; 1]) -> [F64; 1] {
    [1.2 * state[0] + input[0]]
  }

  fn cost(self, _time: Int, state: [F64; 1], input: [F64; 1]) -> F64 {
    state[0].powi(2) + input[0].powi(2)
  }

  fn final_cost(self, _time: Int, state: [F64; 1]) -> F64 { state[0].powi(2) }
}

test "a growing system gets its one minimum, however long its plan is" {
  set_time_limit(120s)
  limits = Limits.new([-1.0], [1.0])
  for steps in List.filled_by(61, i => 100 + 5 * i) + [500, 1000] {
    plan = solve(Growing {}, limits, [1.0], zeros(steps))
    expect plan.path.cost.is_near(1.952, 0.01) and plan.outcome == :converged
    expect_rules(Growing {}, limits, [1.0], plan)
  }
}

// Its state is a tilt and a spin.
data Balancer {}

Balancer is System<2, 1> {
  fn step(self, _time: Int, state: [F64; 2], input: [F64; 1]) -> [F64; 2] {
    [tilt, spin] = state
    [tilt + 0.02 * spin, spin + 0.4 * tilt + 0.02 * input[0]]
  }

  fn cost(self, _time: Int, state: [F64; 2], input: [F64; 1]) -> F64 {
    state[0].powi(2) + 0.1 * input[0].powi(2)
  }

  fn final_cost(self, _time: Int, state: [F64; 2]) -> F64 {
    10.0 * (state[0].powi(2) + state[1].powi(2))
  }
}

test "a balancer gets its one minimum, over thousands of steps" {
  set_time_limit(120s)
  plan = solve(Balancer {}, Limits.new([-10.0], [10.0]), [0.1, 0.0], zeros(each(1500, 3000, 4000)))
  expect plan.path.cost.is_near(9.494, 0.01) and plan.outcome == :converged
}
