// Unstable systems: guesses that let them run away, and gains that overflow.

import ilqr { Limits, Options, StateLimits, System, solve }
import ./support/checks { expect_rules }
import ./support/drawn { Small }
import ./support/plants { Growing }
import ./support/shorthand { inf, zeros }

test "a growing system gets its one minimum, however long its plan is" {
  set_time_limit(120s)
  limits = Limits.new([-1.0], [1.0])
  for steps in List.filled_by(61, i => 100 + 5 * i) + [500, 1000] {
    plan = solve(Growing {}, limits, [1.0], zeros(steps))
    expect plan.path.cost.is_near(1.952, 0.01) and plan.outcome == :converged
    expect_rules(Growing {}, limits, [1.0], plan)
  }
}

test "a growing system is held back flat out, with no gains, until its input is free" {
  plan = solve(Growing {}, Limits.new([-1.0], [1.0]), [3.0], zeros(200))
  expect plan.outcome == :converged and plan.path.cost.is_near(28.058, 1e-3)
  for k in 0..4 {
    expect plan.path.inputs[k] == [-1.0] and plan.gains[k] == [[0.0]]
  }

  expect plan.path.inputs[4][0].is_near(-0.677, 1e-3) and plan.gains[4][0][0].is_near(-0.794, 1e-3)
}

// Its state is a tilt and a spin.
data Balancer {}

Balancer is System<2, 1> {
  fn step(self, _time: Int, state: [F64; 2], input: [F64; 1]) -> [F64; 2] {
    [tilt, spin] = state
    [tilt + 0.02 * spin, spin + 0.4 * tilt + 0.02 * input[0]]
  }

  fn cost(self, _time: Int, state: [F64; 2], input: [F64; 1]) -> F64 {
    state[0].powi(2) + 0.1 * input[0].powi(2)
  }

  fn final_cost(self, _time: Int, state: [F64; 2]) -> F64 {
    10.0 * (state[0].powi(2) + state[1].powi(2))
  }
}

test "a balancer gets its one minimum, over thousands of steps" {
  set_time_limit(120s)
  plan = solve(Balancer {}, Limits.new([-10.0], [10.0]), [0.1, 0.0], zeros(each(1500, 3000, 4000)))
  expect plan.path.cost.is_near(9.494, 0.01) and plan.outcome == :converged
}

type Length = Int where 2 <= it <= 300
type Spare = Int where 1 <= it <= 8
type Fence = nowhere | below | all_round

// A linear system that's often unstable, with a load that comes and goes. Its cost is convex, so it
// has just one minimum.
data Lagged { weights: [Small; 2], load: Small, goal: Small, fence: Fence }

// Where the second part would go with no input.
fn Lagged.pull(self, time: Int, state: [F64; 2]) -> F64 {
  (F64(@weights[0]) * state[0] + F64(@weights[1]) * state[1] + F64(@load * (time % 3))) / 2.0
}

Lagged is System<2, 1> {
  fn step(self, time: Int, state: [F64; 2], input: [F64; 1]) -> [F64; 2] {
    [state[1], @pull(time, state) + input[0]]
  }

  fn cost(self, time: Int, state: [F64; 2], input: [F64; 1]) -> F64 {
    @final_cost(time, state) + input[0].powi(2)
  }

  fn final_cost(self, _time: Int, state: [F64; 2]) -> F64 { (state[0] - F64(@goal) / 16.0).powi(2) }

  fn state_limits(self, _time: Int) -> StateLimits<2> {
    match @fence {
      :nowhere => StateLimits {}
      :below => StateLimits { low: [-inf, -0.1] }
      :all_round => StateLimits { low: [-100.0; 2], high: [100.0; 2] }
    }
  }
}

test "a linear system gets the same plan from a guess that runs away as from one that holds it" (
  system: Lagged,
  from: [Small; 2],
  steps: Length,
  spare: Spare,
  is_idle: Bool,
) {
  set_time_limit(120s)
  start = [F64(from[0]), F64(from[1])]
  var state = start, holding = List<[F64; 1]>(), most = 1.0
  for time in 0..steps {
    holding.push([-system.pull(time, state)])
    most = max(most, holding[time][0].abs() * (1.0 + F64(spare) / 8.0))
    state = system.step(time, state, holding[time])
  }

  limits = Limits.new([-most], [most])
  best = solve(system, limits, start, holding).path
  plan = solve(system, limits, start, List.filled(steps, [if is_idle { 0.0 } else { most }]))
  expect plan.path.breach == 0.0 and plan.path.cost.is_near(best.cost, 1e-5 * (1.0 + best.cost))
  expect_rules(system, limits, start, plan)
}

test "a guess that runs far outside the limits on its states is repaired in one revision" {
  system = Lagged { weights: [2, 3], load: 1, goal: 0, fence: :all_round }
  options = Options { max_revisions: 1 }
  plan = solve(system, Limits.new([-9.0], [9.0]), [1.0, 1.0], zeros(300), options: options)
  expect plan.path.breach == 0.0 and plan.outcome == :converged
}

test "a system that can't be held still gets a valid plan" {
  limits = Limits.new([-1.0], [1.0])
  plan = solve(Growing {}, limits, [6.0], zeros(200))
  expect plan.path.inputs[..100].all(input => input[0].is_near(-1.0, 1e-6))
  expect_rules(Growing {}, limits, [6.0], plan)
}

test "a guess that runs away until it isn't finite is still refused" {
  expect solve(Growing {}, Limits.new([-1.0], [1.0]), [1.0], zeros(2000)) fails :cost_not_finite(_)
}

const tenfold = Growing { growth: 10.0 }

test "an unstable system is tamed, though the guess lets it run away" {
  plan = solve(tenfold, Limits.unlimited(), [1.0], List.filled(each(5, 12, 40), [0.0]))
  expect plan.outcome == :converged and plan.path.cost.is_near(100.01, 1e-3)
}

test "a guess that overflows is refused" {
  guess = List.filled(400, [0.0])
  expect solve(tenfold, Limits.unlimited(), [1.0], guess) fails :cost_not_finite(155)
}

test "an input that only touches its limit still corrects drift" {
  plan = solve(tenfold, Limits.new([0.0], [1.0]), [0.0], List.filled(400, [0.0]))
  expect plan.path.cost == 0.0 and plan.gains[0][0][0].is_near(-9.9, 0.01)
}

test "a runaway that no input can correct is refused once its sensitivity overflows" {
  fixed = Limits.new([0.0], [0.0])
  expect solve(tenfold, fixed, [0.0], List.filled(100, [0.0])).outcome == :converged
  expect solve(tenfold, fixed, [0.0], List.filled(400, [0.0])) fails :no_gains
}

// Its first state should go to 0. Its second stays at 0, but once the first is below 7, any drift
// in it would be multiplied by 1e200.
data Brittle {}

Brittle is System<2, 1> {
  fn step(self, _time: Int, state: [F64; 2], input: [F64; 1]) -> [F64; 2] {
    [state[0] + input[0], if state[0] < 7.0 { 1e200 * state[1] } else { 0.0 }]
  }

  fn cost(self, time: Int, state: [F64; 2], input: [F64; 1]) -> F64 {
    @final_cost(time, state) + input[0].powi(2)
  }

  fn final_cost(self, _time: Int, state: [F64; 2]) -> F64 { state[0].powi(2) + state[1].powi(2) }
}

test "a revised path whose gains overflow keeps the gains that led to it" {
  plan = solve(Brittle {}, Limits.unlimited(), [10.0, 0.0], [[0.0], [0.0]])
  expect plan.outcome == :stalled and plan.path.cost.is_near(160.0, 1e-6)
  expect plan.gains[0][0][0].is_near(-0.6, 1e-5) and plan.gains[1][0][0].is_near(-0.5, 1e-5)

  // As a guess, the same path has no earlier gains to keep.
  expect solve(Brittle {}, Limits.unlimited(), [10.0, 0.0], plan.path.inputs) fails :no_gains
}
