// States that are far from 0, and the scale that says how finely to probe them.

import ilqr { Limits, Options, System, solve }
import ./support/drawn { Digits, Linear, Small, Steps }
import ./support/plants { Cart }

// It should reach a spot that's a million units from the origin, and only a few units wide.
data FarAway { scale: F64 }

FarAway is System<1, 1> {
  fn step(self, _time: Int, state: [F64; 1], input: [F64; 1]) -> [F64; 1] { [state[0] + input[0]] }
  fn cost(self, _time: Int, _state: [F64; 1], input: [F64; 1]) -> F64 { 0.01 * input[0].powi(2) }
  fn final_cost(self, _time: Int, state: [F64; 1]) -> F64 { -(-(state[0] - 1e6).powi(2)).exp() }
  fn state_scale(self, _state: [F64; 1]) -> [F64; 1] { [@scale] }
}

test "a system can say how finely its state has to be probed" {
  plan = solve(FarAway { scale: 1.0 }, Limits.unlimited(), [1e6 - 1.0], [[0.0], [0.0]])
  expect plan.outcome == :converged and plan.path.states[2][0].is_near(1e6, 0.01)
}

test "a scale that isn't above 0 is refused" {
  system = FarAway { scale: each(0.0, -1.0, F64.nan(), F64.infinity()) }
  expect solve(system, Limits.unlimited(), [0.0], [[0.0]], start_time: 7) fails :bad_scale(7)
}

// It counts upward, and has no scale at one count.
data Counter { unscaled: F64 }

Counter is System<1, 1> {
  fn step(self, _time: Int, state: [F64; 1], _input: [F64; 1]) -> [F64; 1] { [state[0] + 1.0] }
  fn cost(self, _time: Int, _state: [F64; 1], input: [F64; 1]) -> F64 { input[0].powi(2) }
  fn final_cost(self, _time: Int, _state: [F64; 1]) -> F64 { 0.0 }
  fn state_scale(self, state: [F64; 1]) -> [F64; 1] { [(state[0] - @unscaled).abs()] }
}

test "the scale is asked for at each state, and a bad one is reported with its time" {
  (k, guess) = (each(0..=2), [[0.0], [0.0]])
  counter = Counter { unscaled: F64(k) }
  expect solve(counter, Limits.unlimited(), [0.0], guess, start_time: 7) fails :bad_scale(time)
    and time == 7 + k
}

// A cart whose goal isn't at 0, and whose final cost is weighted so as to make it get there.
data Docking { goal: F64, weight: F64 }

Docking is System<2, 1> {
  fn step(self, time: Int, state: [F64; 2], input: [F64; 1]) -> [F64; 2] {
    Cart {}.step(time, state, input)
  }

  fn cost(self, time: Int, state: [F64; 2], input: [F64; 1]) -> F64 {
    Cart {}.cost(time, [state[0] - @goal, state[1]], input)
  }

  fn final_cost(self, time: Int, state: [F64; 2]) -> F64 {
    @weight * Cart {}.final_cost(time, [state[0] - @goal, state[1]])
  }
}

test "a steep final cost doesn't end the search early" {
  (goal, weight) = each((1e3, 1e11), (1e6, 1e5), (1e9, 1.0))
  (limits, guess) = (Limits.new([-1.0], [1.0]), List.filled(40, [0.0]))
  best = solve(Docking { goal: 0.0, weight }, limits, [2.0, 0.0], guess)
  options = Options { shake: each(true, false) }
  plan = solve(Docking { goal, weight }, limits, [goal + 2.0, 0.0], guess, options: options)
  expect plan.path.cost.is_near(best.path.cost, 1e-4)
}

// A linear system whose states are measured from somewhere else.
data Moved { inner: Linear, origin: F64 }

fn Moved.plain(self, state: [F64; 2]) -> [F64; 2] { [state[0] - @origin, state[1] - @origin] }
fn Moved.moved(self, state: [F64; 2]) -> [F64; 2] { [state[0] + @origin, state[1] + @origin] }

Moved is System<2, 2> {
  fn step(self, time: Int, state: [F64; 2], input: [F64; 2]) -> [F64; 2] {
    @moved(@inner.step(time, @plain(state), input))
  }

  fn cost(self, time: Int, state: [F64; 2], input: [F64; 2]) -> F64 {
    @inner.cost(time, @plain(state), input)
  }

  fn final_cost(self, time: Int, state: [F64; 2]) -> F64 { @inner.final_cost(time, @plain(state)) }
}

test "wherever the origin is, a search only stops short if it says that it ran out" (
  inner: Linear,
  digits: Digits,
  from: [Small; 2],
  steps: Steps,
  is_revised: Bool,
  shake: Bool,
) {
  (start, guess) = ([F64(from[0]), F64(from[1])], List.filled(steps, [0.0, 0.0]))
  best = solve(inner, Limits.unlimited(), start, guess).path.cost
  system = Moved { inner, origin: 10.0.powi(digits + 1) }
  options = if is_revised { Options { shake } } else { Options { max_revisions: 0, shake } }
  plan = solve(system, Limits.unlimited(), system.moved(start), guess, options: options)
  if is_revised or plan.outcome != :out_of_revisions {
    expect plan.path.cost.is_near(best, 1e-6 * (1.0 + best))
  }
}
