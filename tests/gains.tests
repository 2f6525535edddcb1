// Checks the gains that a plan is returned with, against hand calculations and slow descent.

import ilqr { Limits, Options, System, solve }
import ./support/checks { replay }
import ./support/drawn { Digits, Linear, Small, StartTime, Steps, Width, limits_from }
import ./support/plants { Cart }
import ./support/slow_descent { slow_best_inputs }

// Its first input moves x, and its second moves both x and y. It should end at (0, 0).
data Coupled {}

Coupled is System<2, 2> {
  fn step(self, _time: Int, state: [F64; 2], input: [F64; 2]) -> [F64; 2] {
    [state[0] + input[0] + input[1], state[1] + input[1]]
  }

  fn cost(self, _time: Int, _state: [F64; 2], input: [F64; 2]) -> F64 {
    input[0].powi(2) + input[1].powi(2)
  }

  fn final_cost(self, _time: Int, state: [F64; 2]) -> F64 { state[0].powi(2) + state[1].powi(2) }
}

fn is_close(found: [F64; 2], exact: [F64; 2]) -> Bool {
  found[0].is_near(exact[0], 1e-5) and found[1].is_near(exact[1], 1e-5)
}

// With both free, the best inputs are -(2x - y) / 5 and -(x + 2y) / 5.
test "each of two free inputs has its own gains, even if the guess isn't revised" {
  options = Options { max_revisions: each(0, 500) }
  plan = solve(Coupled {}, Limits.unlimited(), [5.0, 0.0], [[0.0, 0.0]], options: options)
  expect is_close(plan.gains[0][0], [-0.4, 0.2]) and is_close(plan.gains[0][1], [-0.2, -0.4])
}

test "a correction moves each of two free inputs to its best value" {
  plan = solve(Coupled {}, Limits.unlimited(), [5.0, 0.0], [[0.0, 0.0]])
  expect is_close(plan.input_at(0, [5.0, 5.0]), [-1.0, -3.0])
}

// With the first held at u, the best second input is -(x + y + u) / 3.
test "the second input makes up for a first that's held at its limit" {
  side = each(-1.0, 1.0)
  plan = solve(Coupled {}, Limits.new([-1.0, -9.0], [1.0, 9.0]), [-5.0 * side, 0.0], [[0.0, 0.0]])
  expect plan.path.inputs[0][0] == side and plan.gains[0][0] == [0.0, 0.0]
  expect is_close(plan.gains[0][1], [-1.0 / 3.0, -1.0 / 3.0])
  expect is_close(plan.input_at(0, [-4.0 * side, -3.0 * side]), [side, 2.0 * side])
}

// With the second held at u, the best first input is -(x + u) / 2.
test "the first input makes up for a second that's held at its limit" {
  side = each(-1.0, 1.0)
  plan = solve(Coupled {}, Limits.new([-9.0, -0.5], [9.0, 0.5]), [-5.0 * side, 0.0], [[0.0, 0.0]])
  expect plan.path.inputs[0][1] == 0.5 * side and plan.gains[0][1] == [0.0, 0.0]
  expect is_close(plan.gains[0][0], [-0.5, 0.0])
  expect is_close(plan.input_at(0, [-4.5 * side, -side]), [2.0 * side, 0.5 * side])
}

test "a correction that takes one input to its limit leaves the other's as it is" {
  plan = solve(Coupled {}, Limits.new([-9.0, -2.0], [9.0, 2.0]), [5.0, 0.0], [[0.0, 0.0]])
  expect is_close(plan.input_at(0, [5.0, 5.0]), [-1.0, -2.0])
}

test "large inputs get the same gains as small ones, whatever their sign" {
  size = each(1e9, -1e9)
  plan = solve(Coupled {}, Limits.unlimited(), [5.0 * size, 5.0 * size], [[-size, -3.0 * size]])
  expect is_close(plan.gains[0][0], [-0.4, 0.2]) and is_close(plan.gains[0][1], [-0.2, -0.4])
}

// It spirals outward, so any rounding error in its cost to go grows at each step.
data Spiral {}

Spiral is System<2, 1> {
  fn step(self, _time: Int, state: [F64; 2], input: [F64; 1]) -> [F64; 2] {
    [1.1 * state[0] + 0.7 * state[1], 1.3 * state[1] - 0.9 * state[0] + input[0]]
  }

  fn cost(self, time: Int, state: [F64; 2], input: [F64; 1]) -> F64 {
    @final_cost(time, state) + input[0].powi(2)
  }

  fn final_cost(self, _time: Int, state: [F64; 2]) -> F64 { state[0].powi(2) + state[1].powi(2) }
}

test "an unstable system's gains settle over a long plan, and rounding doesn't build up" {
  plan = solve(Spiral {}, Limits.unlimited(), [0.0, 0.0], List.filled(300, [0.0]))
  expect plan.outcome == :converged and plan.gains[0][0][1] < -1.0
  for gain in plan.gains[..250] { expect is_close(gain[0], plan.gains[0][0]) }
}

// Two carts that have nothing to do with each other. Its state is each one's position and speed.
data TwoCarts {}

TwoCarts is System<4, 2> {
  fn step(self, time: Int, state: [F64; 4], input: [F64; 2]) -> [F64; 4] {
    [position, speed] = Cart {}.step(time, [state[0], state[1]], [input[0]])
    [other_position, other_speed] = Cart {}.step(time, [state[2], state[3]], [input[1]])
    [position, speed, other_position, other_speed]
  }

  fn cost(self, time: Int, state: [F64; 4], input: [F64; 2]) -> F64 {
    Cart {}.cost(time, [state[0], state[1]], [input[0]])
      + Cart {}.cost(time, [state[2], state[3]], [input[1]])
  }

  fn final_cost(self, time: Int, state: [F64; 4]) -> F64 {
    Cart {}.final_cost(time, [state[0], state[1]]) + Cart {}.final_cost(time, [state[2], state[3]])
  }
}

test "a cart's gains don't depend on how far another cart has to go" {
  (distance, most) = (each(1e3, 1e4, 1e5), each(5.0, F64.infinity()))
  alone = solve(Cart {}, Limits.new([-most], [most]), [0.0, 0.0], List.filled(50, [0.0]))
  limits = Limits.new([-most, -most], [most, most])
  plan = solve(TwoCarts {}, limits, [distance, 0.0, 0.0, 0.0], List.filled(50, [0.0, 0.0]))
  for k, gain in plan.gains {
    for j in 0..2 { expect gain[1][2 + j].is_near(alone.gains[k][0][j], 1e-2) }
  }
}

// Returns limits that fix the inputs which are at a limit, and free the others.
fn holding(limits: Limits<2>, input: [F64; 2]) -> Limits<2> {
  var low = [-F64.infinity(); 2], high = [F64.infinity(); 2]
  for i, x in input {
    if x == limits.low[i] or x == limits.high[i] { (low[i], high[i]) = (x, x) }
  }

  Limits.new(low, high) catch _ { panic("the input is finite") }
}

test "a gain is how far slow descent moves the best input, for a unit of drift" (
  system: Linear,
  low: [Small; 2],
  width: [Width; 2],
  from: [Small; 2],
  start_time: StartTime,
  steps: Steps,
) {
  // A best input that only just touches a limit has a different gain on each side. Two unrelated
  // offsets keep the limits off the round numbers where that happens.
  limits = limits_from(low, width, [0.5.sqrt(), 0.3.sqrt()])
  (start, guess) = ([F64(from[0]), F64(from[1])], List.filled(steps, [0.0, 0.0]))
  plan = solve(system, limits, start, guess, start_time, Options { tolerance: 0.0 })

  best = slow_best_inputs(system, List.filled(steps, limits), start, start_time)
  (states, _) = replay(system, start, best, start_time)
  held = best.map(input => holding(limits, input))
  for k, gain in plan.gains {
    for j in 0..2 {
      var drifted = copy states[k]
      drifted[j] += 1.0
      moved = slow_best_inputs(system, held[k..], drifted, start_time + k)[0]
      for i in 0..2 { expect gain[i][j].is_near(moved[i] - best[k][i], 1e-4) }
    }
  }
}

// A linear system that also pays a fixed fee at each step, and at the end.
data WithFee { inner: Linear, fee: F64 }

WithFee is System<2, 2> {
  fn step(self, time: Int, state: [F64; 2], input: [F64; 2]) -> [F64; 2] {
    @inner.step(time, state, input)
  }

  fn cost(self, time: Int, state: [F64; 2], input: [F64; 2]) -> F64 {
    @fee + @inner.cost(time, state, input)
  }

  fn final_cost(self, time: Int, state: [F64; 2]) -> F64 { @fee + @inner.final_cost(time, state) }
}

// With no limits, a linear system has the same gains along every path.
test "a cost that no input can change doesn't change the gains, however large it is" (
  system: Linear,
  from: [Small; 2],
  fee: Small,
  digits: Digits,
  steps: Steps,
) {
  (start, guess) = ([F64(from[0]), F64(from[1])], List.filled(steps, [0.0, 0.0]))
  plain = solve(system, Limits.unlimited(), start, guess)
  charged = WithFee { inner: system, fee: F64(fee) * 10.0.powi(digits) }
  for k, gain in solve(charged, Limits.unlimited(), start, guess).gains {
    for i in 0..2 {
      for j in 0..2 { expect gain[i][j].is_near(plain.gains[k][i][j], 1e-3) }
    }
  }
}
