// Finding the cheapest plan that keeps the limits on the states.

import ilqr { Excursion, Limits, Options, Plan, StateLimits, System, solve }
import ./support/checks { expect_outside_at, expect_rules }
import ./support/plants { Pendulum, slow_cart, with_state_limits }
import ./support/shorthand { inf, zeros }
import ./support/stores { Reservoir, Tank, pump, tank_inputs }

test "a guess that keeps the limits is made as cheap as they allow" {
  plan = solve(Tank {}, tank_inputs(), [0.0], [[2.0], [1.0], [2.0]])
  expect plan.outcome == :converged and plan.path.outside == [] and plan.costs.size == 2
  expect plan.path.cost.is_near(7.5, 1e-6)
}

fn expect_inputs(plan: Plan<1, 1>, wanted: [F64]) {
  expect plan.path.inputs.size == wanted.size
  for k, [input] in plan.path.inputs { expect input.is_near(wanted[k], 1e-6) }
}

test "a tank is filled as late as its floor allows, and its correction keeps to that floor" {
  plan =
    solve(Tank {}, tank_inputs(), [0.0], zeros(3), options: Options { shake: each(true, false) })
  expect_inputs(plan, [1.0, 1.0, 2.5])
  expect plan.outcome == :converged
    and plan.path.cost.is_near(7.5, 1e-6)
    and plan.path.breach == 0.0
  expect plan.input_at(1, [-0.2])[0].is_near(1.2, 1e-6)
  expect_rules(Tank {}, tank_inputs(), [0.0], plan)
}

test "a repair isn't a revision, and has an allowance of its own" {
  plan = solve(Tank {}, tank_inputs(), [0.0], zeros(3), options: Options { max_revisions: 1 })
  expect plan.costs.size == 2 and plan.costs[0] > 7.5 and plan.path.outside == []
}

test "a shifted tank overflows, until it's replanned" {
  later = solve(Tank {}, tank_inputs(), [0.0], zeros(3)).shifted(Tank {})
  expect_inputs(later, [1.0, 2.5, 2.5])
  expect_outside_at(later.path, [(4, 1.0)])

  plan = later.replanned(Tank {}, [0.0])
  expect_inputs(plan, [1.0, 2.5, 0.0])
  expect plan.path.cost.is_near(4.5, 1e-6) and plan.path.outside == []
}

test "a tank that can't be brought within its limits is filled flat out, and says so" {
  plan = solve(Tank {}, tank_inputs(), [-5.0], zeros(3))
  expect plan.path.inputs == [[3.0], [3.0], [3.0]] and plan.path.cost == 18.0
  expect plan.outcome == :outside_limits
  expect_outside_at(plan.path, [(1, 3.0), (2, 1.0), (3, 0.5)])
}

test "a tank that's measured far too full is replanned to drain, and says where it's outside" {
  plan = solve(Tank {}, tank_inputs(), [0.0], zeros(3)).replanned(Tank {}, [5.0])
  expect plan.path.inputs == zeros(3) and plan.path.cost == 0.0
  expect plan.outcome == :outside_limits and plan.path.breach == 3.0
  expect plan.path.outside == [
    Excursion { time: 1, part: 0, distance: 2.0 },
    Excursion { time: 2, part: 0, distance: 1.0 },
  ]
}

test "a reservoir is kept within its limits for a week, in the cheapest hours" {
  (low_after_a_week, cost) = each((1.0, 91.771), (1.2, 94.882))
  plan = solve(Reservoir { low_after_a_week }, pump(), [1.2], zeros(168))
  expect plan.outcome == :converged and plan.path.outside == []
  expect plan.path.cost.is_near(cost, 1e-3)
  expect_rules(Reservoir { low_after_a_week }, pump(), [1.2], plan)
}

test "a reservoir that starts too low is pumped flat out, and then as cheaply as it can be" {
  plan = solve(Reservoir {}, pump(), [0.7], zeros(168))
  expect plan.path.inputs[..3] == [[0.1], [0.1], [0.1]] and plan.path.cost.is_near(96.522, 1e-3)
  expect plan.outcome == :outside_limits
  expect_outside_at(plan.path, [(1, 0.223), (2, 0.143), (3, 0.063)])
  expect_rules(Reservoir {}, pump(), [0.7], plan)
}

test "a reservoir is replanned each hour, though the demand is above the forecast" {
  var level = [1.2], plan = solve(Reservoir {}, pump(), [1.2], zeros(24))
  for hour in 0..72 {
    level = Reservoir { demand: 1.1 }.step(hour, level, plan.input_at(0, level))
    plan = plan.shifted(Reservoir {}).replanned(Reservoir {}, level)
    expect plan.path.outside == [] and level[0] >= 0.993
    expect_rules(Reservoir {}, pump(), level, plan)
  }
}

test "a cart keeps to its speed limit, in its first plan and as it's replanned" {
  (limits, options) = (Limits.new([-1.0], [1.0]), Options { max_revisions: 3 })
  var state = [2.0, 0.0], plan = solve(slow_cart, limits, [2.0, 0.0], zeros(40))
  expect plan.outcome == :converged and plan.path.outside == []
  expect plan.path.cost.is_near(68.540, 1e-3)
  for time in 0..80 {
    state = slow_cart.step(time, state, plan.input_at(0, state))
    expect -0.5 <= state[1] <= 0.5
    plan = plan.shifted(slow_cart).replanned(slow_cart, state, options)
    expect_rules(slow_cart, limits, state, plan)
  }

  expect state[0].abs() < 0.1
}

test "a pendulum is swung up with a limit on its spin, though that curves away from each trial" {
  spin = StateLimits { low: [-inf, -2.0], high: [inf, 2.0] }
  (fenced, limits) = (with_state_limits(Pendulum {}, spin), Limits.new([-8.0], [8.0]))
  plan = solve(fenced, limits, [3.0, 0.0], zeros(100))
  expect plan.outcome == :converged and plan.path.outside == []
  expect plan.path.states[100][0].cos() > 0.999
  expect plan.path.states.any(state => state[1].abs().is_near(2.0, 1e-6))
  expect_rules(fenced, limits, [3.0, 0.0], plan)
}

// Its pump does the most at a rate of 2, and less on either side. It leaks 0.3 at each step.
data Churn {}

Churn is System<1, 1> {
  fn step(self, _time: Int, state: [F64; 1], input: [F64; 1]) -> [F64; 1] {
    [state[0] + input[0] - 0.25 * input[0].powi(2) - 0.3]
  }

  fn cost(self, _time: Int, _state: [F64; 1], input: [F64; 1]) -> F64 { input[0] }
  fn final_cost(self, _time: Int, _state: [F64; 1]) -> F64 { 0.0 }
  fn state_limits(self, _time: Int) -> StateLimits<1> { StateLimits { low: [0.0] } }
}

test "a breach that any change would add to doesn't keep the later steps from being made cheap" {
  (limits, options) = (Limits.new([0.0], [4.0]), Options { shake: false })
  plan = solve(Churn {}, limits, [-2.0], List.filled(10, [each(2.0, 0.0)]), options: options)
  expect_outside_at(plan.path, [(1, 1.3), (2, 0.6)])

  // It pumps its most twice, then 0.9 to reach the floor, and then just what leaks.
  best = 2.0 * 2.0 + (2.0 - 2.0 * 0.1.sqrt()) + 7.0 * (2.0 - 2.0 * 0.7.sqrt())
  expect plan.outcome == :outside_limits and plan.path.cost.is_near(best, 1e-4)
}

test "three revisions at each step keep a pendulum that's being jostled within its limits" {
  set_time_limit(120s)
  spin = StateLimits { low: [-inf, -2.0], high: [inf, 2.0] }
  (fenced, limits) = (with_state_limits(Pendulum {}, spin), Limits.new([-8.0], [8.0]))
  var state = [3.0, 0.0], plan = solve(fenced, limits, [3.0, 0.0], zeros(100))
  for time in 0..100 {
    state = fenced.step(time, state, plan.input_at(0, state))
    expect state[1].abs() <= 2.0
    state[1] += 0.01 * F64(time).sin()
    plan = plan.shifted(fenced).replanned(fenced, state, Options { max_revisions: 3 })
    expect plan.path.outside == []
  }

  expect state[0].cos() > 0.999
}
