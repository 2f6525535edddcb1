// Finding the cheapest plan that keeps the limits on the states.

import ilqr { Limits, Options, StateLimits, System, solve }
import ./plants { Cart, Pendulum, expect_rules }
import ./stores { Fenced, Tank, inf, slow_cart, tank_inputs, zeros }

test "a guess that keeps the limits is made as cheap as they allow" {
  plan = solve(Tank {}, tank_inputs(), [0.0], [[2.0], [1.0], [2.0]])
  expect plan.outcome == :converged and plan.path.outside == [] and plan.costs.size == 2
  expect plan.path.cost.is_near(7.5, 1e-6)
}

test "a cart keeps to its speed limit, in its first plan and as it's replanned" {
  (limits, options) = (Limits.new([-1.0], [1.0]), Options { max_revisions: 3 })
  var state = [2.0, 0.0], plan = solve(slow_cart, limits, [2.0, 0.0], zeros(40))
  expect plan.outcome == :converged and plan.path.outside == []
  expect plan.path.cost.is_near(68.540, 1e-3)
  for time in 0..80 {
    state = slow_cart.step(time, state, plan.input_at(0, state))
    expect -0.5 <= state[1] <= 0.5
    plan = plan.shifted(slow_cart).replanned(slow_cart, state, options)
    expect_rules(slow_cart, limits, state, plan)
  }

  expect state[0].abs() < 0.1
}

test "gains steer back to a limit that the plan presses against, but don't move a held input" {
  plan = solve(slow_cart, Limits.new([-1.0], [1.0]), [2.0, 0.0], zeros(40))
  expect plan.path.inputs[0] == [-1.0] and plan.gains[0] == [[0.0, 0.0]]

  [position, speed] = plan.path.states[15]
  drifted = [position + each(0.0, 0.05), speed + each(-0.03, 0.03)]
  expect slow_cart.step(15, drifted, plan.input_at(15, drifted))[1].is_near(-0.5, 1e-7)
}

test "gains steer back to a limit on a position, which an input takes two steps to reach" {
  walled = Fenced { inner: Cart {}, limits: StateLimits { low: [1.0, -inf] } }
  plan = solve(walled, Limits.unlimited(), [2.0, 0.0], zeros(60))
  expect plan.path.states[32][0].is_near(1.0, 1e-7)
  var state = [plan.path.states[30][0] - 0.01, plan.path.states[30][1] + 0.02]
  for k in 30..32 { state = walled.step(k, state, plan.input_at(k, state)) }
  expect state[0].is_near(1.0, 1e-7)
}

test "limits that are never reached change neither the cost nor the gains" {
  most = each(10.0, 1e9, 1e90, F64.max_value())
  fenced = Fenced { inner: Pendulum {}, limits: StateLimits { low: [-most; 2], high: [most; 2] } }
  limits = each(Limits.new([-3.0], [3.0]), Limits<1>.unlimited())
  free = solve(Pendulum {}, limits, [0.28, 0.0], zeros(40))
  plan = solve(fenced, limits, [0.28, 0.0], zeros(40))
  expect plan.outcome == :converged and plan.path.cost.is_near(free.path.cost, 1e-7)
  for k, [gain] in plan.gains {
    for j in 0..2 { expect gain[j].is_near(free.gains[k][0][j], 1e-2) }
  }
}
