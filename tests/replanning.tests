import ilqr { Limits, Options, System, solve }
import ./support/checks { expect_rules, is_within }
import ./support/plants { Cart, Growing, Pendulum }

test "a shift drops the first steps, and repeats the last" {
  limits = Limits.new([-0.5], [0.8])
  plan = solve(Cart {}, limits, [0.1, 0.0], List.filled(6, [0.0]), start_time: 20)
  steps = each(0..=6)
  later = plan.shifted(Cart {}, steps)
  expect later.outcome == :shifted and later.path.start_time == 20 + steps
  expect later.path.inputs == plan.path.inputs[steps..] + List.filled(steps, plan.path.inputs[5])
  expect later.gains == plan.gains[steps..] + List.filled(steps, plan.gains[5])
  expect later.path.states[..7 - steps] == plan.path.states[steps..]
  expect_rules(Cart {}, limits, plan.path.states[steps], later)
}

test "a plan of no steps can be shifted by none, and replanned" {
  plan = solve(Growing {}, Limits.new([-1.0], [1.0]), [3.0], [], start_time: 5)
  later = plan.shifted(Growing {}, 0)
  expect later.outcome == :shifted and later.costs == [9.0]

  again = later.replanned(Growing {}, [2.0])
  expect again.outcome == :converged and again.path.start_time == 5
  expect again.path.states == [[2.0]] and again.costs == [4.0]
}

test "replanning finds what solving afresh would" {
  (limits, guess) = (Limits.new([-0.5], [0.8]), List.filled(40, [0.0]))
  plan = solve(Cart {}, limits, [1.0, 0.0], guess).shifted(Cart {}).replanned(Cart {}, [0.7, 0.3])
  expect plan.outcome == :converged and plan.path.start_time == 1
  expect plan.path.cost.is_near(solve(Cart {}, limits, [0.7, 0.3], guess).path.cost, 1e-6)
  expect_rules(Cart {}, limits, [0.7, 0.3], plan)
}

test "replanning starts from the cheaper of the bare inputs and the corrected ones" {
  plan = solve(Pendulum {}, Limits.new([-3.0], [3.0]), [0.0, 0.0], List.filled(40, [0.0]))
  (angle, is_bare_cheaper) = each((0.1, false), (6.283185, true))
  var state = [angle, 0.0], corrected = List<[F64; 1]>()
  for k in 0..40 {
    corrected.push(plan.input_at(k, state))
    state = Pendulum {}.step(k, state, corrected[k])
  }

  again = plan.replanned(Pendulum {}, [angle, 0.0], Options { max_revisions: 0 })
  expect again.path.inputs == if is_bare_cheaper { plan.path.inputs } else { corrected }
}

// It should follow a target that rises with time. Left alone, its state is multiplied by `growth`.
data Follower { growth: F64, rise: F64 }

Follower is System<1, 1> {
  fn step(self, _time: Int, state: [F64; 1], input: [F64; 1]) -> [F64; 1] {
    [@growth * state[0] + input[0]]
  }

  fn cost(self, time: Int, state: [F64; 1], input: [F64; 1]) -> F64 {
    (state[0] - @rise * F64(time)).powi(2) + 1e-6 * input[0].powi(2)
  }

  fn final_cost(self, time: Int, state: [F64; 1]) -> F64 { (state[0] - @rise * F64(time)).powi(2) }
}

test "replanning works as long as one way to carry on stays finite" {
  (runaway, calm) = (Follower { growth: 10.0, rise: 0.0 }, Follower { growth: 0.0, rise: 0.0 })
  plan = solve(runaway, Limits.unlimited(), [0.0], List.filled(400, [0.0]))

  // The bare inputs overflow on the first system, and the gains make the second one overflow.
  expect plan.replanned(each(runaway, calm), [1.0]).path.cost.is_near(1.0, 1e-3)
  expect plan.replanned(runaway, [F64.nan()]) fails :state_not_finite(0)
}

test "time moves on with each shift" {
  follower = Follower { growth: 1.0, rise: 0.5 }
  var state = [0.0], plan = solve(follower, Limits.new([-1.0], [1.0]), [0.0], List.filled(5, [0.0]))
  for time in 0..20 {
    state = follower.step(time, state, plan.input_at(0, state))
    plan = plan.shifted(follower).replanned(follower, state)
  }

  expect plan.path.start_time == 20 and state[0].is_near(10.0, 1e-3)
}

test "two revisions at each step are enough to swing up a pendulum that's being jostled" {
  limits = Limits.new([-3.0], [3.0])
  var state = [3.0, 0.0], plan = solve(Pendulum {}, limits, [3.0, 0.0], List.filled(100, [0.0]))
  for time in 0..150 {
    input = plan.input_at(0, state)
    expect is_within(limits, input)
    state = Pendulum {}.step(time, state, input)
    state[1] += 0.01 * F64(time).sin()
    plan = plan.shifted(Pendulum {}).replanned(Pendulum {}, state, Options { max_revisions: 2 })
    expect_rules(Pendulum {}, limits, state, plan)
  }

  expect state[0].cos() > 0.999
}
