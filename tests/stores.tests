// Systems with limits on their states, which several files of tests share.

import ilqr { Limits, StateLimits, System, Trajectory }

// It loses one unit at each step, and is filled at a price. It has to be nearly full at time 3.
pub data Tank { deadline_low: F64 = 1.5 }

pub Tank is System<1, 1> {
  fn step(self, _time: Int, state: [F64; 1], input: [F64; 1]) -> [F64; 1] {
    [state[0] + input[0] - 1.0]
  }

  fn cost(self, time: Int, _state: [F64; 1], input: [F64; 1]) -> F64 {
    [3.0, 2.0, 1.0, 1.0][time] * input[0]
  }

  fn final_cost(self, _time: Int, _state: [F64; 1]) -> F64 { 0.0 }

  fn state_limits(self, time: Int) -> StateLimits<1> {
    StateLimits { low: [if time == 3 { @deadline_low } else { 0.0 }], high: [2.0] }
  }
}

pub fn tank_inputs() -> Limits<1> { Limits.new([0.0], [3.0]) }

pub fn zeros(steps: Size) -> List<[F64; 1]> { List.filled(steps, [0.0]) }

// Expects just these times and distances in the report of a path that has one part.
pub fn expect_report(path: Trajectory<1, 1>, wanted: [(Int, F64)]) {
  expect path.outside.size == wanted.size
  for i, (time, distance) in wanted {
    expect path.outside[i].time == time and path.outside[i].part == 0
    expect path.outside[i].distance.is_near(distance, 1e-3)
  }
}
