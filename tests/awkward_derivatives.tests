// Problems that are awkward for derivatives: flat, kinked, bottomless or undefined nearby.

import ilqr { Limits, System, solve }
import ./support/checks { expect_local_minimum, expect_rules }

// Buys at a price that changes with time, and sells all that it has at the end for 2.5.
data Market { prices: List<F64> }

Market is System<1, 1> {
  fn step(self, _time: Int, state: [F64; 1], input: [F64; 1]) -> [F64; 1] { [state[0] + input[0]] }
  fn cost(self, time: Int, _state: [F64; 1], input: [F64; 1]) -> F64 { @prices[time] * input[0] }
  fn final_cost(self, _time: Int, state: [F64; 1]) -> F64 { -2.5 * state[0] }
}

test "a linear cost sends each input to a limit, by the price at its own time" {
  most = each(1e-6, 0.3, 1e6, 1e9)
  market = Market { prices: [9.0, 1.0, 4.0, 2.0, 3.0] }
  plan =
    solve(market, Limits.new([0.0], [most]), [0.0], List.filled(4, [each(0.0, 0.1)]), start_time: 1)
  expect plan.outcome == :converged and plan.path.inputs == [[most], [0.0], [most], [0.0]]
}

test "a cost with no minimum still ends in a valid plan" {
  market = Market { prices: [1.0, 4.0] }
  plan = solve(market, Limits.unlimited(), [0.0], [[0.0], [0.0]])
  expect plan.outcome != :converged and plan.path.cost < -1e100
  expect_rules(market, Limits.unlimited(), [0.0], plan)
}

// It's paid more and more steeply for moving away from 0.
data Escape { is_exponential: Bool }

Escape is System<1, 1> {
  fn step(self, _time: Int, state: [F64; 1], input: [F64; 1]) -> [F64; 1] {
    [0.5 * state[0] + input[0]]
  }

  fn cost(self, time: Int, state: [F64; 1], _input: [F64; 1]) -> F64 { @final_cost(time, state) }

  fn final_cost(self, _time: Int, state: [F64; 1]) -> F64 {
    if @is_exponential { -state[0].exp() } else { -state[0].powi(2) }
  }
}

test "a cost that falls until its derivatives overflow still ends in a valid plan" {
  system = Escape { is_exponential: each(false, true) }
  plan = solve(system, Limits.unlimited(), [1.0], List.filled(4, [0.0]))
  expect plan.outcome == :stalled and plan.path.cost < -1e300
  expect_rules(system, Limits.unlimited(), [1.0], plan)
}

// It drains by a power of its level: 1.5 over a weir, or 0.5 through a hole. Neither a negative
// level nor a negative pump rate gives a number.
data Cistern { rate: F64, power: F64 }

const weir = Cistern { rate: 0.05, power: 1.5 }
const hole = Cistern { rate: 0.2, power: 0.5 }

Cistern is System<1, 1> {
  fn step(self, _time: Int, state: [F64; 1], input: [F64; 1]) -> [F64; 1] {
    [state[0] + input[0] - @rate * state[0].pow(@power)]
  }

  fn cost(self, _time: Int, _state: [F64; 1], input: [F64; 1]) -> F64 { input[0].pow(1.5) }
  fn final_cost(self, _time: Int, state: [F64; 1]) -> F64 { 50.0 * (state[0] - 4.0).powi(2) }
}

test "a system can start at the edge of where it's defined" {
  (cistern, guess) = (each(weir, hole), each(0.0, 0.5))
  limits = Limits.new([0.0], [1.0])
  plan = solve(cistern, limits, [0.0], List.filled(10, [guess]))
  expect plan.outcome == :converged and plan.path.states[10][0].is_near(4.0, 0.05)
  expect_rules(cistern, limits, [0.0], plan)
  expect_local_minimum(cistern, plan)
}

// Its two inputs do the same job and cost nothing, so many plans are equally good.
data Twins { power: F64 }

Twins is System<1, 2> {
  fn step(self, _time: Int, state: [F64; 1], input: [F64; 2]) -> [F64; 1] {
    [state[0] + input[0] + input[1]]
  }

  fn cost(self, _time: Int, _state: [F64; 1], _input: [F64; 2]) -> F64 { 0.0 }
  fn final_cost(self, _time: Int, state: [F64; 1]) -> F64 { (state[0] - 3.0).abs().pow(@power) }
}

test "inputs that are free and redundant reach a cost of 0" {
  limits = each(
    Limits<2>.unlimited(),
    Limits.new([-1.0, -1.0], [1.0, 1.0]),
    Limits.new([0.1, -9.0], [0.1, 9.0]),
  )
  plan = solve(Twins { power: 2.0 }, limits, [0.0], List.filled(4, [0.0, 0.0]))
  expect plan.outcome == :converged and plan.path.cost < 1e-15
  expect_rules(Twins { power: 2.0 }, limits, [0.0], plan)
}

test "a cost with a kink is brought to the kink" {
  plan = solve(Twins { power: 1.0 }, Limits.unlimited(), [0.0], List.filled(4, [0.0, 0.0]))
  expect plan.path.cost < 1e-6
}
