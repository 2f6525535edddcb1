import ilqr { Limits, Options, System, solve }
import math { pi }
import ./support/checks { expect_local_minimum, expect_rules, replay }
import ./support/drawn { Linear, Small, StartTime, Steps, Width, limits_from }
import ./support/plants { Cart, Pendulum }
import ./support/slow_descent { slow_best_inputs }

test "with no limits, a linear system is solved in one revision" {
  plan = solve(Cart {}, Limits.unlimited(), [1.0, 0.0], List.filled(40, [0.0]))
  expect plan.outcome == :converged and plan.costs.size == 2
  expect_rules(Cart {}, Limits.unlimited(), [1.0, 0.0], plan)
  expect_local_minimum(Cart {}, plan)
}

test "a cart with a weak motor uses all of its power" {
  limits = Limits.new([-0.5], [0.8])
  plan = solve(Cart {}, limits, [2.0, 0.0], List.filled(50, [0.0]))
  expect plan.outcome == :converged
    and plan.path.inputs[0] == [-0.5]
    and plan.path.inputs.has([0.8])
  expect_rules(Cart {}, limits, [2.0, 0.0], plan)
  expect_local_minimum(Cart {}, plan)
}

test "a pendulum that's too heavy to lift is swung up" {
  limits = Limits.new([-3.0], [3.0])
  plan = solve(Pendulum {}, limits, [pi, 0.0], List.filled(120, [each(0.0, 0.1, -1.0, 3.0)]))
  [angle, spin] = plan.path.states[120]
  expect plan.outcome == :converged and angle.cos() > 0.999 and spin.abs() < 0.01
  expect_rules(Pendulum {}, limits, [pi, 0.0], plan)
  expect_local_minimum(Pendulum {}, plan)
}

test "a search that's cut short says so, and its plan is still valid" {
  (limits, guess) = (Limits.new([-3.0], [3.0]), List.filled(60, [0.1]))
  max_revisions = each(0, 1, 3)
  plan = solve(Pendulum {}, limits, [2.0, 0.0], guess, options: Options { max_revisions })
  expect plan.outcome == :out_of_revisions and plan.costs.size == max_revisions + 1
  expect plan.costs[0] == replay(Pendulum {}, [2.0, 0.0], guess, 0).1
  expect_rules(Pendulum {}, limits, [2.0, 0.0], plan)
}

test "a looser tolerance ends the search sooner" {
  (limits, guess) = (Limits.new([-3.0], [3.0]), List.filled(120, [0.1]))
  rough = solve(Pendulum {}, limits, [2.0, 0.0], guess, options: Options { tolerance: 1e-2 })
  fine = solve(Pendulum {}, limits, [2.0, 0.0], guess)
  expect rough.costs.size < fine.costs.size and rough.path.cost > fine.path.cost
  expect rough.outcome == :converged and fine.outcome == :converged
}

// A pendulum that earns a fixed amount at the end, so that its costs are below 0.
data Rewarded {}

Rewarded is System<2, 1> {
  fn step(self, time: Int, state: [F64; 2], input: [F64; 1]) -> [F64; 2] {
    Pendulum {}.step(time, state, input)
  }

  fn cost(self, time: Int, state: [F64; 2], input: [F64; 1]) -> F64 {
    Pendulum {}.cost(time, state, input)
  }

  fn final_cost(self, time: Int, state: [F64; 2]) -> F64 {
    Pendulum {}.final_cost(time, state) - 1000.0
  }
}

test "the tolerance also applies to a cost that's below 0" {
  (limits, guess) = (Limits.new([-3.0], [3.0]), List.filled(120, [0.1]))
  rough = solve(Rewarded {}, limits, [2.0, 0.0], guess, options: Options { tolerance: 1e-3 })
  fine = solve(Rewarded {}, limits, [2.0, 0.0], guess)
  expect rough.outcome == :converged and fine.outcome == :converged
  expect fine.path.cost < rough.path.cost < 0.0
}

test "a guess that's already the best is left alone" {
  plan = solve(Cart {}, Limits.new([-1.0], [1.0]), [0.0, 0.0], List.filled(5, [0.0]))
  expect plan.outcome == :converged and plan.costs == [0.0]
}

test "a plan can have no steps" {
  plan = solve(Cart {}, Limits.new([-1.0], [1.0]), [1.0, 2.0], [])
  expect plan.outcome == :converged and plan.path.states == [[1.0, 2.0]] and plan.path.cost == 50.0
}

// Its state is x, y and a heading, and its inputs are a speed and a rate of turn. It should end up
// one unit to its left, where neither input takes it by itself.
data Rover {}

Rover is System<3, 2> {
  fn step(self, _time: Int, state: [F64; 3], input: [F64; 2]) -> [F64; 3] {
    [x, y, heading] = state
    [speed, turn] = input
    [x + 0.1 * speed * heading.cos(), y + 0.1 * speed * heading.sin(), heading + 0.1 * turn]
  }

  fn cost(self, _time: Int, _state: [F64; 3], input: [F64; 2]) -> F64 {
    0.01 * (input[0].powi(2) + input[1].powi(2))
  }

  fn final_cost(self, _time: Int, state: [F64; 3]) -> F64 {
    100.0 * (state[0].powi(2) + (state[1] - 1.0).powi(2) + state[2].powi(2))
  }
}

test "a rover parks sideways, though every slope is 0 at its guess" {
  limits = Limits.new([-1.0, -1.0], [1.0, 1.0])
  plan = solve(Rover {}, limits, [0.0; 3], List.filled(40, [0.0, 0.0]))
  expect plan.outcome == :converged and plan.costs[0] == 100.0
  expect plan.path.states[40][1].is_near(1.0, 0.01)
  expect_rules(Rover {}, limits, [0.0; 3], plan)
  expect_local_minimum(Rover {}, plan)
}

test "a plan that was found by shaking the guess has the gains of its own path" {
  limits = Limits.new([-1.0, -1.0], [1.0, 1.0])
  plan = solve(Rover {}, limits, [0.0; 3], List.filled(40, [0.0, 0.0]))
  unrevised =
    solve(Rover {}, limits, [0.0; 3], plan.path.inputs, options: Options { max_revisions: 0 })
  expect plan.gains == unrevised.gains
}

test "the search after a shake keeps to the caller's allowance of revisions" {
  (limits, guess) = (Limits.new([-1.0, -1.0], [1.0, 1.0]), List.filled(40, [0.0, 0.0]))
  unrevised = solve(Rover {}, limits, [0.0; 3], guess, options: Options { max_revisions: 0 })
  expect unrevised.path.inputs == guess
  brief = solve(Rover {}, limits, [0.0; 3], guess, options: Options { max_revisions: 1 })
  expect brief.outcome == :out_of_revisions and brief.costs.size == 2
}

// It moves as much air as the square of its speed, and should move a given amount in all.
data Fan { amount: F64 }

Fan is System<1, 1> {
  fn step(self, _time: Int, state: [F64; 1], input: [F64; 1]) -> [F64; 1] {
    [state[0] + input[0].powi(2)]
  }

  fn cost(self, _time: Int, _state: [F64; 1], input: [F64; 1]) -> F64 { 0.1 * input[0].powi(2) }
  fn final_cost(self, _time: Int, state: [F64; 1]) -> F64 { (state[0] - @amount).powi(2) }
}

test "a fan that's off in the guess is turned on for as many steps as it takes" {
  plan = solve(Fan { amount: 18.0 }, Limits.new([0.0], [1.0]), [0.0], List.filled(20, [0.0]))
  expect plan.path.states[20][0].is_near(17.95, 1e-3)
}

test "a linear problem with limits gets the cost that slow descent finds" (
  system: Linear,
  low: [Small; 2],
  width: [Width; 2],
  from: [Small; 2],
  start_time: StartTime,
  steps: Steps,
  shake: Bool,
) {
  (limits, start) = (limits_from(low, width, [0.0, 0.0]), [F64(from[0]), F64(from[1])])
  plan = solve(system, limits, start, List.filled(steps, [0.0, 0.0]), start_time, Options { shake })
  best_inputs = slow_best_inputs(system, List.filled(steps, limits), start, start_time)
  (_, best) = replay(system, start, best_inputs, start_time)
  expect plan.outcome == :converged and plan.path.cost.is_near(best, 1e-7 * (1.0 + best))
  expect_rules(system, limits, start, plan)
}
