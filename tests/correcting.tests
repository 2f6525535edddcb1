import ilqr { Limits, System, solve }
import ./support/checks { is_within, replay }
import ./support/plants { Cart, Pendulum }

test "with no drift, the correction is the planned input" {
  plan = solve(Pendulum {}, Limits.new([-3.0], [3.0]), [2.0, 0.0], List.filled(60, [0.0]))
  for k, input in plan.path.inputs { expect plan.input_at(k, plan.path.states[k]) == input }
}

test "for a linear system, following the corrections is as good as solving again" {
  guess = List.filled(30, [0.0])
  plan = solve(Cart {}, Limits.unlimited(), [1.0, 0.0], guess)
  var states: List<[F64; 2]> = [[-2.0, 0.7]]
  best = solve(Cart {}, Limits.unlimited(), states[0], guess)
  for k, best_input in best.path.inputs {
    input = plan.input_at(k, states[k])
    expect input[0].is_near(best_input[0], 1e-4)
    states.push(Cart {}.step(k, states[k], input))
  }
}

test "corrections keep up a pendulum that the bare inputs would drop" {
  plan = solve(Pendulum {}, Limits.new([-3.0], [3.0]), [0.0, 0.0], List.filled(80, [0.0]))
  expect plan.path.states[80][0].abs() < 0.001
  var state = [0.15, 0.0]
  (uncorrected, _) = replay(Pendulum {}, state, plan.path.inputs, 0)
  for k in 0..80 { state = Pendulum {}.step(k, state, plan.input_at(k, state)) }
  expect state[0].abs() < 0.001 and uncorrected.any(fallen => fallen[0].abs() > 1.0)
}

test "a large drift gets the limit, and no more" {
  plan = solve(Cart {}, Limits.new([-0.5], [0.8]), [0.01, 0.0], List.filled(20, [0.0]))
  drift = each(100.0, F64.max_value())
  expect plan.input_at(3, [drift, 0.0]) == [-0.5] and plan.input_at(3, [-drift, 0.0]) == [0.8]
}

test "a measurement or a correction that isn't a number is refused" {
  plan = solve(Cart {}, Limits.new([-0.5], [0.8]), [0.01, 0.0], List.filled(20, [0.0]), 10)
  expect plan.input_at(3, [0.0, each(F64.nan(), F64.infinity())]) fails :state_not_finite(13)
  expect plan.input_at(3, [F64.max_value(), -F64.max_value()]) fails :input_not_finite(13)
}

test "no measurement takes an input past its limits" (position: F64, speed: F64, step: u8) {
  limits = Limits.new([-0.5], [0.8])
  plan = solve(Cart {}, limits, [0.2, 0.0], List.filled(16, [0.0]))
  input = plan.input_at(step % 16, [position, speed]) catch _ {
    expect not (position.abs() < 1e300 and speed.abs() < 1e300)
    return
  }

  expect is_within(limits, input)
}
