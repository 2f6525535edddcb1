// Works out how large a typical change in each input is, whatever units the user chose.

import ./simulation { Trajectory }
import ./systems { System, cost_within, step_within }

// A change makes a difference if it moves a state by this fraction of its scale in one step.
const noticeable = 1e-3

// A change that doesn't is made this many times as large, for up to this many rounds.
const growth = 100.0
const max_rounds = 12

// Goes by the largest value in use, or by 1 if that's more, since wide limits may only stand for
// having none. Narrow limits do show that an input is small.
pub fn sizes_in_use<n, m>(path: Trajectory<n, m>) -> [F64; m] {
  var sizes = [1.0; m]
  for i in 0..m {
    for input in path.inputs { sizes[i] = max(sizes[i], input[i].abs()) }
    range = path.limits.high[i] - path.limits.low[i]
    if range > 0.0 { sizes[i] = min(sizes[i], range) }
  }

  sizes
}

// Returns each input's size in use, or more if the system would hardly notice that. A guess of 0
// doesn't show that a heater's joules come in billions.
pub fn input_scale_of<S: System<n, m>, n, m>(system: S, path: Trajectory<n, m>) -> [F64; m] {
  var scale = sizes_in_use(path)
  for i in 0..m {
    range = path.limits.high[i] - path.limits.low[i]
    scale[i] = grown(scale[i], range, size => effect_on_states(system, path, i, size))
      else grown(scale[i], range, size => effect_on_cost(system, path, i, size))
      else scale[i]
  }

  scale
}

// Grows a size until its effect is noticeable or levels off, as an angle's does, or until it fills
// the range. Returns none if it never has any effect.
fn grown(first: F64, range: F64, effect_of: fn(F64) -> F64) -> F64? {
  var size = first, effect = effect_of(size)
  for _ in 0..max_rounds {
    if effect >= noticeable or size >= range { break }
    larger = min(size * growth, range)
    larger_effect = effect_of(larger)
    if larger_effect < effect * (larger / size).sqrt() { break }
    (size, effect) = (larger, larger_effect)
  }

  if effect > 0.0 { size } else { none }
}

// Returns the furthest that a change of this size in input i moves a state, for that state's scale.
// It stops looking once that's noticeable.
fn effect_on_states<S: System<n, m>, n, m>(
  system: S,
  path: Trajectory<n, m>,
  i: Int,
  size: F64,
) -> F64 {
  var effect = 0.0
  for k in 0..path.inputs.size {
    planned = path.states[k + 1]
    scale = system.state_scale(planned)
    for change in [size, -size] {
      input = changed_input(path, k, i, change) else continue
      next = step_within(system, path.limits, path.start_time + k, path.states[k], input)
      for j in 0..n {
        effect = larger_if_finite(effect, (next[j] - planned[j]) / scale[j])
      }

      if effect >= noticeable { return effect }
    }
  }

  effect
}

// Returns the most that it changes one step's cost, as a fraction of the whole cost.
fn effect_on_cost<S: System<n, m>, n, m>(
  system: S,
  path: Trajectory<n, m>,
  i: Int,
  size: F64,
) -> F64 {
  var effect = 0.0
  for k, planned_input in path.inputs {
    time = path.start_time + k
    planned = cost_within(system, path.limits, time, path.states[k], planned_input)
    for change in [size, -size] {
      input = changed_input(path, k, i, change) else continue
      cost = cost_within(system, path.limits, time, path.states[k], input)
      effect = larger_if_finite(effect, (cost - planned) / path.cost)
    }
  }

  effect
}

fn changed_input<n, m>(path: Trajectory<n, m>, k: Int, i: Int, change: F64) -> [F64; m]? {
  var input = path.inputs[k]
  input[i] += change
  path.limits.nearest(input)
}

fn larger_if_finite(effect: F64, other: F64) -> F64 {
  if other.is_finite() { max(effect, other.abs()) } else { effect }
}
