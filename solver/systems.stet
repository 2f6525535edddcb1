// What the solver needs to know about the thing that's being controlled.

import ./bounds { Limits }

// The range that each part of a state should stay in. Both ends are included, and the low one has
// to be below the high one. An infinite end means no limit.
pub data StateLimits<n> {
  low: [F64; n] = [-F64.infinity(); n],
  high: [F64; n] = [F64.infinity(); n],
}

// A system whose state is n numbers, and which takes m inputs at each step. `time` counts steps,
// so that a system can look up a forecast or a moving target.
pub trait System<n, m> {
  // Returns the state one step later.
  step(self, time: Int, state: [F64; n], input: [F64; m]) -> [F64; n] uses nothing

  // Returns the cost of being in this state and applying this input.
  cost(self, time: Int, state: [F64; n], input: [F64; m]) -> F64 uses nothing

  // Returns the cost of ending in this state.
  final_cost(self, time: Int, state: [F64; n]) -> F64 uses nothing

  // Returns the size of a typical change in each part of the state, which has to be above 0.
  // Derivatives are estimated over a ten-thousandth of it. Replace this if a state is tiny, or is
  // far from 0 compared with its changes, as a map coordinate is.
  state_scale(self, state: [F64; n]) -> [F64; n] uses nothing {
    var scale = state
    for i in 0..n { scale[i] = max(state[i].abs(), 1.0) }
    scale
  }

  // Returns the limits on the state at this time. They don't apply to a path's first state. The
  // other functions may still be given a state that's outside them.
  state_limits(self, _time: Int) -> StateLimits<n> uses nothing { StateLimits {} }
}

// The solver only gives a system an input through these two, so that each caller has to prove that
// the input is within its limits. test/only_way_in.sh checks that there's no other way.
internal fn step_within<S: System<n, m>, n, m>(
  system: S,
  limits: Limits<m>,
  time: Int,
  state: [F64; n],
  input: [F64; m],
) -> [F64; n] {
  proved require limits.allows(input)

  system.step(time, state, input)
}

internal fn cost_within<S: System<n, m>, n, m>(
  system: S,
  limits: Limits<m>,
  time: Int,
  state: [F64; n],
  input: [F64; m],
) -> F64 {
  proved require limits.allows(input)

  system.cost(time, state, input)
}
