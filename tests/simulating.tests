import ilqr { Limits, System, simulate }

// Each function uses all of its arguments, so that a mix-up of steps or times shows.
data Tally {}

Tally is System<1, 1> {
  fn step(self, time: Int, state: [F64; 1], input: [F64; 1]) -> [F64; 1] {
    [2.0 * state[0] + input[0] + F64(time)]
  }

  fn cost(self, time: Int, state: [F64; 1], input: [F64; 1]) -> F64 {
    state[0] / input[0] + F64(time)
  }

  fn final_cost(self, time: Int, state: [F64; 1]) -> F64 { F64(100 * time) / state[0] }
}

test "a simulation gives the states and the cost that were worked out by hand" {
  path = simulate(Tally {}, Limits.unlimited(), [1.0], [[2.0], [-7.0]], start_time: 3)
  expect path.states == [[1.0], [7.0], [11.0]] and path.inputs == [[2.0], [-7.0]]
  expect path.spent == [0.0, 3.5, 6.5]
  expect path.cost == (0.5 + 3.0) + (-1.0 + 4.0) + 500.0 / 11.0
}

test "an input outside its limits is applied at the nearest limit" {
  path = simulate(Tally {}, Limits.new([-1.0], [2.0]), [0.0], [[9.0], [-9.0]])
  expect path.inputs == [[2.0], [-1.0]] and path.states == [[0.0], [2.0], [4.0]]
}

test "with no inputs there is one state, and only the final cost" {
  path = simulate(Tally {}, Limits<1>.unlimited(), [4.0], [], start_time: 1)
  expect path.states == [[4.0]] and path.cost == 25.0
}

test "a number that isn't finite is reported with its time" {
  limits = Limits<1>.unlimited()
  expect simulate(Tally {}, limits, [F64.nan()], [[1.0]], 5) fails :state_not_finite(5)
  expect simulate(Tally {}, limits, [1e308], [[1.0]], 5) fails :state_not_finite(6)
  expect simulate(Tally {}, limits, [1.0], [[1.0], [F64.nan()]], 5) fails :input_not_finite(6)
  expect simulate(Tally {}, limits, [1.0], [[1.0], [0.0]], 5) fails :cost_not_finite(6)
  expect simulate(Tally {}, limits, [1.0], [[-7.0]], 5) fails :cost_not_finite(6)
}
