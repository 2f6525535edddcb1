// The gains of a plan that has limits on its states. They steer back to a limit that it presses
// against, and ignore one that it doesn't.

import ilqr { Limits, StateLimits, System, solve }
import ./support/plants { Cart, Pendulum, slow_cart, with_state_limits }
import ./support/shorthand { inf, zeros }
import ./support/stores { Reservoir, pump }

test "gains steer back to a limit that the plan presses against, but don't move a held input" {
  plan = solve(slow_cart, Limits.new([-1.0], [1.0]), [2.0, 0.0], zeros(40))
  expect plan.path.inputs[0] == [-1.0] and plan.gains[0] == [[0.0, 0.0]]

  [position, speed] = plan.path.states[15]
  drifted = [position + each(0.0, 0.05), speed + each(-0.03, 0.03)]
  expect slow_cart.step(15, drifted, plan.input_at(15, drifted))[1].is_near(-0.5, 1e-7)
}

test "gains steer back to a limit on a position, which an input takes two steps to reach" {
  walled = with_state_limits(Cart {}, StateLimits { low: [1.0, -inf] })
  plan = solve(walled, Limits.unlimited(), [2.0, 0.0], zeros(60))
  expect plan.path.states[32][0].is_near(1.0, 1e-7)
  var state = [plan.path.states[30][0] - 0.01, plan.path.states[30][1] + 0.02]
  for k in 30..32 { state = walled.step(k, state, plan.input_at(k, state)) }
  expect state[0].is_near(1.0, 1e-7)
}

test "a reservoir's gains make up all of a drift wherever a free pump holds it at a limit" {
  plan = solve(Reservoir {}, pump(), [1.2], zeros(168))
  var pressed = 0
  for k, [rate] in plan.path.inputs {
    [[gain]] = plan.gains[k]
    [level] = plan.path.states[k + 1]
    if rate == 0.0 or rate == 0.1 {
      expect gain == 0.0
    } else if min(level - 1.0, 1.3 - level) < 1e-7 {
      expect gain.is_near(-1.0, 1e-6)
      pressed += 1
    }
  }

  expect pressed > 0
}

test "limits that are never reached change neither the cost nor the gains" {
  most = each(10.0, 1e9, 1e90, F64.max_value())
  fenced = with_state_limits(Pendulum {}, StateLimits { low: [-most; 2], high: [most; 2] })
  limits = each(Limits.new([-3.0], [3.0]), Limits<1>.unlimited())
  free = solve(Pendulum {}, limits, [0.28, 0.0], zeros(40))
  plan = solve(fenced, limits, [0.28, 0.0], zeros(40))
  expect plan.outcome == :converged and plan.path.cost.is_near(free.path.cost, 1e-7)
  for k, [gain] in plan.gains {
    for j in 0..2 { expect gain[j].is_near(free.gains[k][0][j], 1e-2) }
  }
}
