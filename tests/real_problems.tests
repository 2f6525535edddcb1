// Problems of the size and the kind that users bring.

import ilqr { Limits, System, solve }
import math { pi }
import ./support/checks { expect_rules }

// The parking problem from Tassa, Mansard and Todorov, "Control-Limited Differential Dynamic
// Programming" (2014). Its state is x, y, a heading and a speed, and it steers and accelerates.
data Car {}

fn smooth_abs(x: F64, rounding: F64) -> F64 { x.hypot(rounding) - rounding }

Car is System<4, 2> {
  fn step(self, _time: Int, state: [F64; 4], input: [F64; 2]) -> [F64; 4] {
    [x, y, heading, speed] = state
    [steering, acceleration] = input
    front = 0.03 * speed
    sideways = front * steering.sin()
    back = 2.0 + front * steering.cos() - (4.0 - sideways * sideways).sqrt()
    turn = (sideways / 2.0).asin()
    [
      x + back * heading.cos(),
      y + back * heading.sin(),
      heading + turn,
      speed + 0.03 * acceleration,
    ]
  }

  fn cost(self, _time: Int, state: [F64; 4], input: [F64; 2]) -> F64 {
    distance = smooth_abs(state[0], 0.1) + smooth_abs(state[1], 0.1)
    0.01 * input[0].powi(2) + 0.0001 * input[1].powi(2) + 0.001 * distance
  }

  fn final_cost(self, _time: Int, state: [F64; 4]) -> F64 {
    [x, y, heading, speed] = state
    distance = smooth_abs(x, 0.01) + smooth_abs(y, 0.01)
    0.1 * distance + smooth_abs(heading, 0.01) + 0.3 * smooth_abs(speed, 1.0)
  }
}

test "a car parks in 500 steps" {
  set_time_limit(120s)
  (limits, start) = (Limits.new([-0.5, -2.0], [0.5, 2.0]), [1.0, 1.0, 1.5 * pi, 0.0])
  plan = solve(Car {}, limits, start, List.filled(500, [0.0, 0.0]))
  expect plan.outcome == :converged and plan.path.cost < 1.91
  expect plan.path.states[500].all(x => x.abs() < 0.03)
  expect_rules(Car {}, limits, start, plan)
}

// It holds millions of liters, and is pumped full at a price that rises and falls each day. Steep
// penalties keep it between 1 and 5 million.
data PenalizedReservoir {}

fn price(hour: Int) -> F64 { 0.01 * (2.0 + (F64(hour) / 3.8).sin()) }

PenalizedReservoir is System<1, 1> {
  fn step(self, _time: Int, state: [F64; 1], input: [F64; 1]) -> [F64; 1] {
    [0.999 * state[0] + input[0] - 2e4]
  }

  fn cost(self, time: Int, state: [F64; 1], input: [F64; 1]) -> F64 {
    price(time) * input[0] + 1e-4 * (state[0] - state[0].clamp(1e6, 5e6)).powi(2)
  }

  fn final_cost(self, _time: Int, state: [F64; 1]) -> F64 { 1e-5 * (state[0] - 4.9e6).powi(2) }
}

test "a reservoir is refilled over a week in the cheap hours, without crawling along a penalty" {
  limits = Limits.new([0.0], [1e5])
  plan = solve(PenalizedReservoir {}, limits, [1.1e6], List.filled(168, [0.0]))
  expect plan.costs.size < 150 and plan.path.cost < 100_330.0
  expect plan.path.states.all(level => 0.999e6 < level[0] < 5e6)
  expect plan.path.states[168][0].is_near(4.9e6, 2000.0)
  for hour in 24..168 {
    if price(hour) > 0.025 { expect plan.path.inputs[hour][0] < 1.0 }
  }

  expect_rules(PenalizedReservoir {}, limits, [1.1e6], plan)
}
