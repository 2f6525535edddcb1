// A tank and a reservoir, whose levels have limits. Several files of tests share them.

import ilqr { Limits, StateLimits, System }
import math { tau }

// It loses one unit at each step, and is filled at a price. It has to be nearly full at time 3.
pub data Tank { deadline_low: F64 = 1.5 }

pub Tank is System<1, 1> {
  fn step(self, _time: Int, state: [F64; 1], input: [F64; 1]) -> [F64; 1] {
    [state[0] + input[0] - 1.0]
  }

  fn cost(self, time: Int, _state: [F64; 1], input: [F64; 1]) -> F64 {
    [3.0, 2.0, 1.0, 1.0][time] * input[0]
  }

  fn final_cost(self, _time: Int, _state: [F64; 1]) -> F64 { 0.0 }

  fn state_limits(self, time: Int) -> StateLimits<1> {
    StateLimits { low: [if time == 3 { @deadline_low } else { 0.0 }], high: [2.0] }
  }
}

pub fn tank_inputs() -> Limits<1> { Limits.new([0.0], [3.0]) }

// It's pumped at a price that goes by the hour, to meet a demand that rises and falls each day.
pub data Reservoir { demand: F64 = 1.0, low_after_a_week: F64 = 1.0 }

pub Reservoir is System<1, 1> {
  fn step(self, time: Int, state: [F64; 1], input: [F64; 1]) -> [F64; 1] {
    forecast = 0.04 + 0.02 * (tau * F64(time % 24 - 8) / 24.0).sin()
    [state[0] + input[0] - @demand * forecast]
  }

  fn cost(self, time: Int, _state: [F64; 1], input: [F64; 1]) -> F64 {
    price = match time % 24 {
      0..=6 | 23 => 8.0
      16..=19 => 35.0
      else => 20.0
    }

    price * input[0]
  }

  fn final_cost(self, _time: Int, _state: [F64; 1]) -> F64 { 0.0 }

  fn state_limits(self, time: Int) -> StateLimits<1> {
    StateLimits { low: [if time == 168 { @low_after_a_week } else { 1.0 }], high: [1.3] }
  }
}

pub fn pump() -> Limits<1> { Limits.new([0.0], [0.1]) }
