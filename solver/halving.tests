// A small system that the tests of the search share.

import ./bounds { Limits }
import ./simulation { Trajectory, steer }
import ./systems { System }

// Its best input is the one that takes it halfway to 0.
pub data Halving {}

pub Halving is System<1, 1> {
  fn step(self, _time: Int, state: [F64; 1], input: [F64; 1]) -> [F64; 1] { [state[0] + input[0]] }
  fn cost(self, _time: Int, _state: [F64; 1], input: [F64; 1]) -> F64 { input[0].powi(2) }
  fn final_cost(self, _time: Int, state: [F64; 1]) -> F64 { state[0].powi(2) }
}

pub fn at_rest(start: F64) -> Trajectory<1, 1> {
  steer(Halving {}, Limits.unlimited(), [start], 0, 1, (_, _) => [0.0])
}
