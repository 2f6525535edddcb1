// How plans are chosen when a breach is at stake. Less of one comes before any saving.

import ilqr { Limits, Options, StateLimits, System, solve }
import ./support/checks { expect_outside_at, expect_rules }
import ./support/shorthand { zeros }
import ./support/stores { Tank, tank_inputs }

test "a guess that keeps the limits isn't given up for a cheaper plan that doesn't" {
  plan = solve(Tank {}, tank_inputs(), [0.0], [[2.0], [1.0], [2.0]])
  expect plan.path.outside == [] and plan.costs[0] == 10.0
  expect_rules(Tank {}, tank_inputs(), [0.0], plan)
}

test "with no revisions allowed, a guess with a breach is returned as it is" {
  plan = solve(Tank {}, tank_inputs(), [0.0], zeros(3), options: Options { max_revisions: 0 })
  expect plan.path.inputs == zeros(3) and plan.costs == [0.0] and plan.path.breach == 7.5
  expect_outside_at(plan.path, [(1, 1.0), (2, 2.0), (3, 4.5)])
}

// It's drawn to 0, and its floor may be above that.
data Floored { floor: F64 }

Floored is System<1, 1> {
  fn step(self, _time: Int, state: [F64; 1], input: [F64; 1]) -> [F64; 1] { [state[0] + input[0]] }
  fn cost(self, _time: Int, _state: [F64; 1], input: [F64; 1]) -> F64 { input[0].powi(2) }
  fn final_cost(self, _time: Int, state: [F64; 1]) -> F64 { state[0].powi(2) }
  fn state_limits(self, _time: Int) -> StateLimits<1> { StateLimits { low: [@floor] } }
}

test "replanning starts from the smaller breach, and from the lower cost if there's no difference" {
  plan = solve(Floored { floor: -F64.infinity() }, Limits.unlimited(), [0.0], zeros(1))

  // The correction takes it halfway to 0, which is always cheaper.
  (measured, floor, input) = each((4.0, 1.0, -2.0), (4.0, 3.0, 0.0), (-4.0, -1.0, 2.0))
  again = plan.replanned(Floored { floor }, [measured], Options { max_revisions: 0 })
  expect again.path.inputs[0][0].is_near(input, 1e-6)
}
