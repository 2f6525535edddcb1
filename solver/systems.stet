// What the solver needs to know about the thing that's being controlled.

// A system whose state is n numbers, and which takes m inputs at each step. `time` counts steps,
// so that a system can look up a forecast or a moving target.
pub trait System<n, m> {
  // Returns the state one step later.
  step(self, time: Int, state: [F64; n], input: [F64; m]) -> [F64; n] uses nothing

  // Returns the cost of being in this state and applying this input.
  cost(self, time: Int, state: [F64; n], input: [F64; m]) -> F64 uses nothing

  // Returns the cost of ending in this state.
  final_cost(self, time: Int, state: [F64; n]) -> F64 uses nothing
}
