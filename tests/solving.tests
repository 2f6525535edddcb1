import ilqr { Limits, Options, System, solve }
import math { pi }
import ./support/checks { expect_local_minimum, expect_rules, replay }
import ./support/drawn { Linear, Small, StartTime, Steps, Width, limits_from }
import ./support/plants { Cart, Pendulum }
import ./support/shorthand { inf }
import ./support/slow_descent { slow_best_inputs }
import ./support/stores { Tank, tank_inputs }

test "with no limits, a linear system is solved in one revision" {
  plan = solve(Cart {}, Limits.unlimited(), [1.0, 0.0], List.filled(40, [0.0]))
  expect plan.outcome == :converged and plan.costs.size == 2
  expect_rules(Cart {}, Limits.unlimited(), [1.0, 0.0], plan)
  expect_local_minimum(Cart {}, plan)
}

test "a cart with a weak motor uses all of its power" {
  limits = Limits.new([-0.5], [0.8])
  plan = solve(Cart {}, limits, [2.0, 0.0], List.filled(50, [0.0]))
  expect plan.outcome == :converged
    and plan.path.inputs[0] == [-0.5]
    and plan.path.inputs.has([0.8])
  expect_rules(Cart {}, limits, [2.0, 0.0], plan)
  expect_local_minimum(Cart {}, plan)
}

test "a pendulum that's too heavy to lift is swung up" {
  limits = Limits.new([-3.0], [3.0])
  plan = solve(Pendulum {}, limits, [pi, 0.0], List.filled(120, [each(0.0, 0.1, -1.0, 3.0)]))
  [angle, spin] = plan.path.states[120]
  expect plan.outcome == :converged and angle.cos() > 0.999 and spin.abs() < 0.01
  expect_rules(Pendulum {}, limits, [pi, 0.0], plan)
  expect_local_minimum(Pendulum {}, plan)
}

test "a search that's cut short says so, and its plan is still valid" {
  (limits, guess) = (Limits.new([-3.0], [3.0]), List.filled(60, [0.1]))
  max_revisions = each(0, 1, 3)
  plan = solve(Pendulum {}, limits, [2.0, 0.0], guess, options: Options { max_revisions })
  expect plan.outcome == :out_of_revisions and plan.costs.size == max_revisions + 1
  expect plan.costs[0] == replay(Pendulum {}, [2.0, 0.0], guess, 0).1
  expect_rules(Pendulum {}, limits, [2.0, 0.0], plan)
}

test "a looser tolerance ends the search sooner" {
  (limits, guess) = (Limits.new([-3.0], [3.0]), List.filled(120, [0.1]))
  rough = solve(Pendulum {}, limits, [2.0, 0.0], guess, options: Options { tolerance: 1e-2 })
  fine = solve(Pendulum {}, limits, [2.0, 0.0], guess)
  expect rough.costs.size < fine.costs.size and rough.path.cost > fine.path.cost
  expect rough.outcome == :converged and fine.outcome == :converged
}

// A pendulum that earns a fixed amount at the end, so that its costs are below 0.
data Rewarded {}

Rewarded is System<2, 1> {
  fn step(self, time: Int, state: [F64; 2], input: [F64; 1]) -> [F64; 2] {
    Pendulum {}.step(time, state, input)
  }

  fn cost(self, time: Int, state: [F64; 2], input: [F64; 1]) -> F64 {
    Pendulum {}.cost(time, state, input)
  }

  fn final_cost(self, time: Int, state: [F64; 2]) -> F64 {
    Pendulum {}.final_cost(time, state) - 1000.0
  }
}

test "the tolerance also applies to a cost that's below 0" {
  (limits, guess) = (Limits.new([-3.0], [3.0]), List.filled(120, [0.1]))
  rough = solve(Rewarded {}, limits, [2.0, 0.0], guess, options: Options { tolerance: 1e-3 })
  fine = solve(Rewarded {}, limits, [2.0, 0.0], guess)
  expect rough.outcome == :converged and fine.outcome == :converged
  expect fine.path.cost < rough.path.cost < 0.0
}

test "a guess that's already the best is left alone" {
  plan = solve(Cart {}, Limits.new([-1.0], [1.0]), [0.0, 0.0], List.filled(5, [0.0]))
  expect plan.outcome == :converged and plan.costs == [0.0]
}

test "a plan can have no steps" {
  plan = solve(Cart {}, Limits.new([-1.0], [1.0]), [1.0, 2.0], [])
  expect plan.outcome == :converged and plan.path.states == [[1.0, 2.0]] and plan.path.cost == 50.0
}

test "an infinite guess is moved to its limits, but a NaN is refused" {
  guess = [[inf], [-inf], [2.0]]
  moved = solve(Tank {}, tank_inputs(), [0.0], guess, options: Options { max_revisions: 0 }).path
  expect moved.inputs == [[3.0], [0.0], [2.0]] and moved.states == [[0.0], [2.0], [1.0], [2.0]]
  expect moved.cost == 11.0 and moved.breach == 0.0
  expect solve(Tank {}, tank_inputs(), [0.0], guess).path.cost.is_near(7.5, 1e-6)

  expect solve(Tank {}, tank_inputs(), [0.0], [[1.0], [F64.nan()], [2.0]]) fails :input_not_finite(
    1
  )
}

test "a linear problem with limits gets the cost that slow descent finds" (
  system: Linear,
  low: [Small; 2],
  width: [Width; 2],
  from: [Small; 2],
  start_time: StartTime,
  steps: Steps,
  shake: Bool,
) {
  (limits, start) = (limits_from(low, width, [0.0, 0.0]), [F64(from[0]), F64(from[1])])
  plan = solve(system, limits, start, List.filled(steps, [0.0, 0.0]), start_time, Options { shake })
  best_inputs = slow_best_inputs(system, List.filled(steps, limits), start, start_time)
  (_, best) = replay(system, start, best_inputs, start_time)
  expect plan.outcome == :converged and plan.path.cost.is_near(best, 1e-7 * (1.0 + best))
  expect_rules(system, limits, start, plan)
}
