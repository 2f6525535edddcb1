// Small systems that several files of tests share.

import ilqr { StateLimits, System }
import ./shorthand { inf }

// Its state is a position and a speed, and it should stop at 0.
pub data Cart {}

pub Cart is System<2, 1> {
  fn step(self, _time: Int, state: [F64; 2], input: [F64; 1]) -> [F64; 2] {
    [position, speed] = state
    [position + 0.1 * speed, speed + 0.1 * input[0]]
  }

  fn cost(self, _time: Int, state: [F64; 2], input: [F64; 1]) -> F64 {
    state[0].powi(2) + 0.1 * input[0].powi(2)
  }

  fn final_cost(self, _time: Int, state: [F64; 2]) -> F64 {
    10.0 * (state[0].powi(2) + state[1].powi(2))
  }
}

// Its state is an angle from upright and a spin, and it should end up balanced.
pub data Pendulum {}

pub Pendulum is System<2, 1> {
  fn step(self, _time: Int, state: [F64; 2], input: [F64; 1]) -> [F64; 2] {
    spin = state[1] + 0.05 * (9.8 * state[0].sin() + input[0])
    [state[0] + 0.05 * spin, spin]
  }

  fn cost(self, _time: Int, state: [F64; 2], input: [F64; 1]) -> F64 {
    1.0 - state[0].cos() + 0.01 * input[0].powi(2)
  }

  fn final_cost(self, _time: Int, state: [F64; 2]) -> F64 {
    200.0 * (1.0 - state[0].cos()) + 10.0 * state[1].powi(2)
  }
}

// Left alone, its state is multiplied by `growth` at each step.
pub data Growing { growth: F64 = 1.2 }

pub Growing is System<1, 1> {
  fn step(self, _time: Int, state: [F64; 1], input: [F64; 1]) -> [F64; 1] {
    [@growth * state[0] + input[0]]
  }

  fn cost(self, _time: Int, state: [F64; 1], input: [F64; 1]) -> F64 {
    state[0].powi(2) + input[0].powi(2)
  }

  fn final_cost(self, _time: Int, state: [F64; 1]) -> F64 { state[0].powi(2) }
}

// Its state is its last input, and it costs nothing. It has limits for each time after its start.
pub data Echo<n> { limits: List<StateLimits<n>>, start_time: Int = 0 }

pub Echo<n> is System<n, n> {
  fn step(self, _time: Int, _state: [F64; n], input: [F64; n]) -> [F64; n] { input }
  fn cost(self, _time: Int, _state: [F64; n], _input: [F64; n]) -> F64 { 0.0 }
  fn final_cost(self, _time: Int, _state: [F64; n]) -> F64 { 0.0 }
  fn state_limits(self, time: Int) -> StateLimits<n> { @limits[time - @start_time - 1] }
}

// Another system, which has m inputs, with limits on its state for the even times and the odd ones.
pub data Fenced<S, m> { inner: S, turns: [StateLimits<2>; 2] }

pub fn with_state_limits<S: System<2, 1>>(take inner: S, limits: StateLimits<2>) -> Fenced<S, 1> {
  Fenced { inner, turns: [limits; 2] }
}

pub fn with_limits_by_turns<S: System<2, 2>>(
  take inner: S,
  turns: [StateLimits<2>; 2],
) -> Fenced<S, 2> {
  Fenced { inner, turns }
}

pub Fenced<S: System<2, m>, m> is System<2, m> {
  fn step(self, time: Int, state: [F64; 2], input: [F64; m]) -> [F64; 2] {
    @inner.step(time, state, input)
  }

  fn cost(self, time: Int, state: [F64; 2], input: [F64; m]) -> F64 {
    @inner.cost(time, state, input)
  }

  fn final_cost(self, time: Int, state: [F64; 2]) -> F64 { @inner.final_cost(time, state) }
  fn state_limits(self, time: Int) -> StateLimits<2> { @turns[time % 2] }
}

pub const slow_cart =
  with_state_limits(Cart {}, StateLimits { low: [-inf, -0.5], high: [inf, 0.5] })
